// Describes a chain's versions as balanced trees of pieces, which share the parts that they copy.
//
// A copy of any range takes a few new nodes for each level of a tree, however many pieces the range
// has and however deeply its copies nest. No version's bytes are made.
import ./delta { Delta, Piece }

// A node's place in its forest. It also names the tree under that node.
pub type Tree = Size

// A node is never changed once it's made, and it refers only to nodes that were made before it.
pub data Node { size: Size, height: Size, shape: Shape }

pub type Shape =
  | source(offset: Size)
  | run(byte: u8)
  // The offset is in the forest's `literals`.
  | literal(offset: Size)
  | pair(left: Tree, right: Tree)
  // Two or more periods of a pattern, of which the last may be cut short. It's balanced as a leaf.
  // Each one at least doubles its pattern, so they nest no more than 56 deep.
  | repeat(pattern: Tree)

pub type Forest { pub readonly nodes: List<Node>, pub readonly literals: List<u8> }

// The tree of no bytes is the first in every forest.
const empty: Tree = 0

pub fn Forest.new() -> Forest {
  Forest { nodes: [Node { size: 0, height: 0, shape: :run(0) }], literals: [] }
}

pub inline fn Forest.size(self, tree: Tree) -> Size { @nodes[tree].size }
inline fn Forest.height(self, tree: Tree) -> Size { @nodes[tree].height }

// Returns the tree of the chain's first version.
pub fn Forest.source(edit self, size: Size) -> Tree { @leaf(:source(0), size) }

// Returns the tree of a delta's target, given that of its source.
pub fn Forest.apply(edit self, delta: Delta, source: Tree) -> Tree {
  var target = empty
  for index in 0..delta.piece_count() {
    next = @tree_of(delta.piece(index), source, target)
    target = @join(target, next)
  }

  target
}

fn Forest.tree_of(edit self, piece: Piece, source: Tree, output: Tree) -> Tree {
  match piece {
    :source_copy(offset, size) => @slice(source, offset, offset + size)
    :output_copy(distance, size) => {
      start = @size(output) - distance
      pattern = @slice(output, start, start + min(size, distance))
      @repeated(pattern, size)
    }
    :run(byte, size) => @leaf(:run(byte), size)
    :literal(bytes) => {
      offset = @literals.size
      @literals.extend(bytes)
      @leaf(:literal(offset), bytes.size)
    }
  }
}

fn Forest.slice(edit self, tree: Tree, start: Size, end: Size) -> Tree {
  size = end - start
  if size == 0 { return empty }
  if size == @size(tree) { return tree }
  match @nodes[tree].shape {
    :source(offset) => @leaf(:source(offset + start), size)
    :run(byte) => @leaf(:run(byte), size)
    :literal(offset) => @leaf(:literal(offset + start), size)
    :pair(left, right) => {
      middle = @size(left)
      first = @slice(left, min(start, middle), min(end, middle))
      second = @slice(right, max(start - middle, 0), max(end - middle, 0))
      @join(first, second)
    }
    :repeat(pattern) => {
      // The rest of one period comes first, and then the pattern starts again.
      phase = start % @size(pattern)
      head_size = if phase == 0 { 0 } else { min(@size(pattern) - phase, size) }
      head = @slice(pattern, phase, phase + head_size)
      rest = @repeated(pattern, size - head_size)
      @join(head, rest)
    }
  }
}

// Returns a tree that repeats the pattern until it has `size` bytes.
fn Forest.repeated(edit self, pattern: Tree, size: Size) -> Tree {
  period = @size(pattern)
  if size >= 2 * period { return @leaf(:repeat(pattern), size) }
  if size <= period { return @slice(pattern, 0, size) }
  rest = @slice(pattern, 0, size - period)
  @join(pattern, rest)
}

// Returns one tree after the other. As in an AVL tree, a pair's heights differ by at most 1.
fn Forest.join(edit self, left: Tree, right: Tree) -> Tree {
  if @size(left) == 0 { return right }
  if @size(right) == 0 { return left }
  if @height(left) > @height(right) + 1 and @nodes[left].shape is :pair(outer, inner) {
    joined = @join(inner, right)
    @rotated(outer, joined)
  } else if @height(right) > @height(left) + 1 and @nodes[right].shape is :pair(inner, outer) {
    joined = @join(left, inner)
    @rotated(joined, outer)
  } else {
    @pair(left, right)
  }
}

// Does what `join` does, for trees whose heights differ by at most 2.
fn Forest.rotated(edit self, left: Tree, right: Tree) -> Tree {
  if @height(left) > @height(right) + 1 and @nodes[left].shape is :pair(outer, inner) {
    if @height(inner) > @height(outer) and @nodes[inner].shape is :pair(first, second) {
      @pair(@pair(outer, first), @pair(second, right))
    } else {
      @pair(outer, @pair(inner, right))
    }
  } else if @height(right) > @height(left) + 1 and @nodes[right].shape is :pair(inner, outer) {
    if @height(inner) > @height(outer) and @nodes[inner].shape is :pair(first, second) {
      @pair(@pair(left, first), @pair(second, outer))
    } else {
      @pair(@pair(left, inner), outer)
    }
  } else {
    @pair(left, right)
  }
}

fn Forest.pair(edit self, left: Tree, right: Tree) -> Tree {
  height = max(@height(left), @height(right)) + 1
  @nodes.push(Node { size: @size(left) + @size(right), height, shape: :pair(left, right) })
  @nodes.size - 1
}

fn Forest.leaf(edit self, shape: Shape, size: Size) -> Tree {
  @nodes.push(Node { size, height: 0, shape })
  @nodes.size - 1
}
