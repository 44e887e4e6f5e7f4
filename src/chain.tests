import sim
import ../test/fixtures { unnamed }
import ./delta { Piece }
import ./patch { Version }
import ./samples {
  Small, Step, Tangle, chain_of_copies, delta_of, every_byte, patch_of, pieces_of, plain_apply,
  tangled_chain,
}

// Folds a chain, and checks the spec's rules against the versions that the plain model makes.
fn check_fold(source: [u8], chain: [List<Step>]) {
  var version = copy source, patches = List<Patch>()
  for steps in chain {
    pieces = pieces_of(steps, version.size)
    patches.push(patch_of(version, pieces))
    version = plain_apply(pieces, version)
  }

  folded = fold(patches)
  pieces = folded.delta.pieces()
  expect plain_apply(pieces, source) == version
  expect folded.apply(source) == version

  // Few of these chains swell, so the way that's taken when they do is tried too.
  expect plain_apply(compose_as_trees(patches).pieces(), source) == version

  for index, piece in pieces {
    if piece is :literal(bytes) { expect version.contains(bytes) }
    if piece is :source_copy(offset, size)
        and pieces.get(index + 1) is some(:source_copy(next, _)) {
      expect next != offset + size
    }
  }
}

test "folding matches applying the chain" (first: List<Step>, rest: List<List<Step>>, size: Small) {
  check_fold(every_byte[..size], [first] + rest)
}

test "folding matches applying a long chain of copies" (seed: u32) {
  check_fold(every_byte[..100], chain_of_copies(seed))
}

fn three_patches() -> List<Patch> {
  [
    patch_of("one", [:literal("two")]),
    patch_of("two", [:literal("six")]),
    patch_of("six", [:literal("ten")]),
  ]
}

test "a chain with a patch missing, repeated or out of order is refused" {
  [a, b, c] = three_patches() else panic("there are three")
  expect fold([a, b, c]).apply("one") == "ten".bytes
  expect fold([a, c]) fails :broken(1)
  expect fold([a, b, b, c]) fails :broken(2)
  expect fold([b, a]) fails :broken(1)
  expect fold([]) fails :empty
}

test "a patch that names the right digest with the wrong size is refused" {
  var chain = three_patches()
  chain[1].delta = delta_of(9, [:source_copy(6, 3)])
  expect fold(chain) fails :broken(1)
}

test "folding believes a patch that names a target that it doesn't make" {
  forged = Patch { ..patch_of("one", [:literal("twx")]), target_digest: Version.of("two").digest }
  expect forged.apply("one") fails :wrong_target

  replacing = fold([forged, patch_of("two", [:literal("six")])])
  expect replacing.apply("one") == "six".bytes

  copying = fold([forged, patch_of("two", [:source_copy(0, 3), :literal("!")])])
  expect copying.apply("one") fails :wrong_target
}

test "a patch that's folded alone is tidied, and names the same versions" {
  patch = patch_of("", [:literal("a"), :output_copy(1, 99)])
  folded = fold([patch])
  expect folded.delta.pieces() == [:run('a', 100)]
  expect folded.source() == patch.source() and folded.target() == patch.target()
}

test "a source copy stays however short it is" {
  first = patch_of("a cat", [:literal("xy"), :source_copy(2, 3), :literal("zw")])
  second = patch_of("xycatzw", [:source_copy(0, 3), :source_copy(5, 2)])
  folded = fold([first, second])
  expect folded.delta.pieces() == [:literal("xy"), :source_copy(2, 1), :literal("zw")]
  expect folded.apply("a cat") == "xyczw".bytes
}

// Makes a chain between versions that are too large to have real digests.
fn chain_of(source_size: Size, count: Size, pieces_for: fn(Size) -> List<Piece>) -> List<Patch> {
  var size = source_size
  List.filled_by(count, _ => {
    delta = delta_of(size, pieces_for(size))
    size = delta.target_size
    unnamed(delta)
  })
}

test "forty patches to a petabyte fold without making any version" {
  size = 1 << 50
  chain = chain_of(size, 40, n => [:source_copy(1, n - 1), :literal("ab")])
  expect fold(chain).delta.pieces() == [:source_copy(40, size - 40), :literal("ab".repeat(40))]
}

test "folding takes the same memory whatever the size of the versions" {
  allocated = [1 << 10, 1 << 50].map(size => {
    chain = chain_of(size, 40, n => [:source_copy(1, n - 1), :literal("ab"), :output_copy(3, size)])
    sim.bytes_allocated(() => { _ = fold(chain) })
  })

  expect allocated[0] == allocated[1]
}

test "forty doublings fold to a few pieces for each" {
  chain = chain_of(10, 40, n => [:source_copy(0, n), :literal("+"), :source_copy(0, n)])
  folded = fold(chain).delta
  expect folded.target_size > 10 << 40 and folded.piece_count() <= 3 * 40
}

test "forty rounds of overlapping copies fold to a few pieces for each" {
  chain = chain_of(1000, 40, n => [:source_copy(n / 3, n - n / 3), :source_copy(0, n - n / 5)])
  folded = fold(chain).delta
  expect folded.target_size > 1 << 30 and folded.piece_count() <= 10 * 40
}

test "a patch whose copies double its own output is traced once" {
  var pieces: List<Piece> = [:literal("ab")], size = 2
  for _ in 0..50 {
    pieces.append([:run('-', 1), :output_copy(size + 1, size)])
    size = 2 * size + 1
  }

  chain = chain_of(0, 2, n => if n == 0 { pieces } else { [:source_copy(n / 2 + 7, n / 2 - 9)] })
  expect fold(chain).delta.piece_count() <= 4 * 50
}

test "a byte added by each of forty patches folds to one run" {
  chain = chain_of(10, 40, n => [:source_copy(0, n), :literal("!")])
  expect fold(chain).delta.pieces() == [:source_copy(0, 10), :run('!', 40)]
}

// There can be a few more, since the end of a copy cuts an earlier piece in two.
test "no partial result of a tangled chain has many more pieces than its patches" {
  chain = tangled_chain(each(Tangle.all), each(0..3), count: 32, pieces: 100, size: 1 << 40)
  for size in [2, 4, 8, 16, 32] {
    for part in chain.chunks(size) {
      expect 4 * compose_all(part).piece_count() <= 5 * piece_count(part)
    }
  }
}

test "versions of the largest size fold" {
  largest = Size.largest()
  chain = [
    unnamed(delta_of(largest, [:source_copy(largest - 3, 3), :output_copy(3, largest - 3)])),
    unnamed(delta_of(largest, [:source_copy(1, largest - 1), :source_copy(largest - 1, 1)])),
  ]

  expect fold(chain).delta.pieces() == [
    :source_copy(largest - 2, 2),
    :source_copy(largest - 3, 3),
    :output_copy(3, largest - 6),
    :output_copy(1, 1),
  ]
}
