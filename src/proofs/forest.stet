// Says what a node stands for. The trees' balance only affects their cost, so it's left out.
part of forest

// Whether the content that's given for a node is what its shape says.
spec fn Node.makes(self, tree: Int, contents: [Content], literals: [u8]) -> Bool {
  contents.get(tree) is some(content)
    and content.cells.size == @size
    and every at in 0..@size { content.at(at) == @shape.cell(at, contents, literals) }
}

// Whether a node of this shape reads only bytes that exist, and nodes that come before it.
spec fn Shape.is_in_bounds(
  self,
  size: Int,
  tree: Int,
  nodes: [Node],
  literals_size: Int,
  source_size: Int,
) -> Bool {
  tree <= nodes.size and match self {
    :source(offset) => offset + size <= source_size
    :run(_) => true
    :literal(offset) => size > 0 and offset + size <= literals_size
    :pair(left, right) => left < tree
      and right < tree
      and nodes[left].size > 0
      and nodes[right].size > 0
      and size == nodes[left].size + nodes[right].size
    :repeat(pattern) => pattern < tree and 0 < nodes[pattern].size < size
  }
}

spec fn Shape.cell(self, at: Int, contents: [Content], literals: [u8]) -> Cell {
  match self {
    :source(offset) => :original(offset + at)
    :run(byte) => :added(byte)
    :literal(offset) => :added(literals.get(offset + at) else 0)
    :pair(left, right) => {
      first = contents.get(left) else return :added(0)
      second = contents.get(right) else return :added(0)
      if at < first.cells.size { first.at(at) } else { second.at(at - first.cells.size) }
    }
    :repeat(pattern) => {
      period = contents.get(pattern) else return :added(0)
      period.at(at % max(period.cells.size, 1))
    }
  }
}

spec fn Forest.can_join(self, left: Int, right: Int) -> Bool {
  @has(left) and @has(right) and @nodes[left].size + @nodes[right].size <= Size.largest()
}

spec fn Forest.has_joined(self, before: Forest, left: Int, right: Int, both: Int) -> Bool {
  before.has(left)
    and before.has(right)
    and @has_made(before, both, before.nodes[left].size + before.nodes[right].size)
    and every at in 0..@nodes[both].size {
      @content(both).at(at)
        == if at < before.nodes[left].size {
          before.content(left).at(at)
        } else {
          before.content(right).at(at - before.nodes[left].size)
        }
    }
}

// A range of a repeat goes to the end of the period that it starts in, and then starts again.
proof fn period_restarts(start: Int, size: Int, period: Int, head_size: Int) {
  require start >= 0, size >= 0, period > 0
  require head_size == if start % period == 0 { 0 } else { min(period - start % period, size) }
  claim every at in 0..size {
    (start + at) % period
      == if at < head_size { start % period + at } else { (at - head_size) % period }
  }
}
