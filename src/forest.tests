import ./samples { Small, Step, chain_of_copies, delta_of, every_byte, pieces_of, plain_apply }

// Says what a tree means, a byte at a time.
fn Forest.byte_at(self, tree: Tree, at: Size, source: [u8]) -> u8 {
  match @nodes[tree].shape {
    :source(offset) => source[offset + at]
    :run(byte) => byte
    :literal(offset) => @literals[offset + at]
    :pair(left, _) if at < @size(left) => @byte_at(left, at, source)
    :pair(left, right) => @byte_at(right, at - @size(left), source)
    :repeat(pattern) => @byte_at(pattern, at % @size(pattern), source)
  }
}

// The bounds on time, memory and the depth of recursion all come from these two rules.
fn Forest.check_balance(self) {
  for node in @nodes {
    match node.shape {
      :pair(left, right) => {
        expect (@height(left) - @height(right)).abs() <= 1
        expect node.height == 1 + max(@height(left), @height(right))
      }
      :repeat(pattern) => expect node.size >= 2 * @size(pattern)
      :source(_) | :run(_) | :literal(_) => {}
    }
  }
}

fn check_trees(source: [u8], chain: [List<Step>]) {
  var forest = Forest(source.size), version = copy source
  var tree = forest.source()
  for steps in chain {
    pieces = pieces_of(steps, version.size)
    tree = forest.apply(delta_of(version.size, pieces), tree)
    version = plain_apply(pieces, version)
    expect List.filled_by(forest.size(tree), at => forest.byte_at(tree, at, source)) == version
  }

  forest.check_balance()
}

test "each version's tree has its bytes, and is balanced" (chain: List<List<Step>>, size: Small) {
  check_trees(every_byte[..size], chain)
}

test "so does each in a long chain of copies" (seed: u32) {
  check_trees(every_byte[..100], chain_of_copies(seed))
}

test "a copy that overlaps its output takes as many nodes whatever its size" {
  counts = [1 << 10, 1 << 50].map(size => {
    var forest = Forest(5)
    source = forest.source()
    _ = forest.apply(
      delta_of(5, [:source_copy(1, 4), :literal("ab"), :output_copy(5, size)]),
      source,
    )
    forest.nodes.size
  })

  expect counts[0] == counts[1]
}
