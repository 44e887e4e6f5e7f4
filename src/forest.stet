// Describes a chain's versions as balanced trees of pieces, which share the parts that they copy.
//
// A copy of any range takes a few new nodes for each level of a tree, however many pieces the range
// has and however deeply its copies nest. No version's bytes are made.
import ./compose
import ./content { Cell, Content }
import ./delta { Delta, Piece }

part proofs/forest

// A node's place in its forest. It also names the tree under that node.
pub type Tree = Size

// A node is never changed once it's made, and it refers only to nodes that were made before it.
pub data Node { size: Size, height: Size, shape: Shape }

pub type Shape =
  | source(offset: Size)
  | run(byte: u8)
  // The offset is in the forest's `literals`.
  | literal(offset: Size)
  | pair(left: Tree, right: Tree)
  // Two or more periods of a pattern, of which the last may be cut short. It's balanced as a leaf.
  // Each one at least doubles its pattern, so they nest no more than 56 deep.
  | repeat(pattern: Tree)

pub type Forest {
  pub readonly source_size: Size,
  pub readonly nodes: List<Node>,
  pub readonly literals: List<u8>,
  // The bytes that each node stands for.
  contents: ProofOnly<List<Content>>,
}
  claim @nodes.size > 0 and @nodes[0].size == 0 and @contents.size == @nodes.size
  claim every tree, node in @nodes {
    node.shape.is_in_bounds(node.size, tree, @nodes, @literals.size, @source_size)
      and node.height < max(node.size, 1)
      and node.makes(tree, @contents, @literals)
  }

// The tree of no bytes is the first in every forest.
const empty: Tree = 0

pub fn Forest.new(source_size: Size) -> Forest {
  Forest {
    source_size,
    nodes: [Node { size: 0, height: 0, shape: :run(0) }],
    literals: [],
    contents: proof_only([Content { cells: [] }]),
  }
}

pub inline fn Forest.size(self, tree: Tree) -> Size { @nodes[tree].size }
inline fn Forest.height(self, tree: Tree) -> Size { @nodes[tree].height }

// Returns the tree of the chain's first version.
pub fn Forest.source(edit self) -> Tree {
  claim @has_made(old self, result, @source_size)
  claim every at in 0..@source_size { @content(result).at(at) == :original(at) }

  @leaf(:source(0), @source_size)
}

// Returns the tree of a delta's target, given that of its source.
pub fn Forest.apply(edit self, delta: Delta, source: Tree) -> Tree {
  proved require @has(source) and @size(source) == delta.source_size
  claim @has_made(old self, result, delta.target_size)
  claim @content(result) == delta.content().after((old self).content(source))
  claim never panics except ["deep recursion"]
  claim terminates

  spec goal = delta.content().after(@content(source))
  var target = empty
  for index in 0..delta.piece_count() {
    invariant @has_made(old self, target, delta.size_before(index))
    invariant @content(target).matches(0, goal, 0, delta.size_before(index))

    proof compose.later_piece_carries_over(
      delta.piece(index),
      delta.content(),
      @content(source),
      delta.size_before(index),
    )
    next = @tree_of(delta.piece(index), source, target, proof_only(goal))
    target = @join(target, next)
  }

  target
}

fn Forest.tree_of(
  edit self,
  piece: Piece,
  source: Tree,
  output: Tree,
  goal: ProofOnly<Content>,
) -> Tree {
  proved require @has(source) and @has(output) and piece.size() > 0
  proved require piece.is_readable(@size(source), @size(output))
  proved require @content(output).matches(0, goal, 0, @size(output))
  proved require if piece is :source_copy(offset, size) {
    @content(source).matches(offset, goal, @size(output), size)
  } else {
    piece.makes(goal, @size(output))
  }

  claim @has_made(old self, result, piece.size())
  claim @content(result).matches(0, goal, (old self).size(output), piece.size())

  match piece {
    :source_copy(offset, size) => @slice(source, offset, offset + size)
    :output_copy(distance, size) => {
      start = @size(output) - distance
      pattern = @slice(output, start, start + min(size, distance))
      prove every at in 0..size {
        goal.at(@size(output) + at) == goal.at(start + at % distance)
      } by {
        delta.copy_repeats(goal, @size(output), distance, size, at)
      }

      @repeated(pattern, size)
    }
    :run(byte, size) => @leaf(:run(byte), size)
    :literal(bytes) => {
      offset = @literals.size
      @literals.extend(bytes)
      @leaf(:literal(offset), bytes.size)
    }
  }
}

// allow(deep-input): trees are balanced, and repeats nest no more than 56 deep.
fn Forest.slice(edit self, tree: Tree, start: Size, end: Size) -> Tree {
  proved require @has(tree) and start <= end <= @size(tree)
  claim @has_made(old self, result, end - start)
  claim (old self).content(tree).matches(start, @content(result), 0, end - start)
  claim terminates
  decreases (tree, 0)

  size = end - start
  if size == 0 { return empty }
  if size == @size(tree) { return tree }
  match @nodes[tree].shape {
    :source(offset) => @leaf(:source(offset + start), size)
    :run(byte) => @leaf(:run(byte), size)
    :literal(offset) => @leaf(:literal(offset + start), size)
    :pair(left, right) => {
      middle = @size(left)
      first = @slice(left, min(start, middle), min(end, middle))
      second = @slice(right, max(start - middle, 0), max(end - middle, 0))
      @join(first, second)
    }
    :repeat(pattern) => {
      // The rest of one period comes first, and then the pattern starts again.
      phase = start % @size(pattern)
      head_size = if phase == 0 { 0 } else { min(@size(pattern) - phase, size) }
      proof period_restarts(start, size, @size(pattern), head_size)
      head = @slice(pattern, phase, phase + head_size)
      rest = @repeated(pattern, size - head_size)
      @join(head, rest)
    }
  }
}

// Returns a tree that repeats the pattern until it has `size` bytes.
fn Forest.repeated(edit self, pattern: Tree, size: Size) -> Tree {
  proved require @has(pattern) and @size(pattern) > 0
  claim @has_made(old self, result, size)
  claim every at in 0..size {
    @content(result).at(at) == (old self).content(pattern).at(at % (old self).size(pattern))
  }

  decreases (pattern, 1)

  period = @size(pattern)
  if size >= 2 * period { return @leaf(:repeat(pattern), size) }
  if size <= period { return @slice(pattern, 0, size) }
  rest = @slice(pattern, 0, size - period)
  @join(pattern, rest)
}

// Returns one tree after the other. As in an AVL tree, a pair's heights differ by at most 1.
// allow(deep-input): trees are balanced.
fn Forest.join(edit self, left: Tree, right: Tree) -> Tree {
  proved require @can_join(left, right)
  claim @has_joined(old self, left, right, result)
  claim terminates
  decreases left + right

  if @size(left) == 0 { return right }
  if @size(right) == 0 { return left }
  if @height(left) > @height(right) + 1 and @nodes[left].shape is :pair(outer, inner) {
    joined = @join(inner, right)
    @rotated(outer, joined)
  } else if @height(right) > @height(left) + 1 and @nodes[right].shape is :pair(inner, outer) {
    joined = @join(left, inner)
    @rotated(joined, outer)
  } else {
    @pair(left, right)
  }
}

// Does what `join` does, for trees whose heights differ by at most 2.
fn Forest.rotated(edit self, left: Tree, right: Tree) -> Tree {
  proved require @can_join(left, right) and @size(left) > 0 and @size(right) > 0
  claim @has_joined(old self, left, right, result)

  if @height(left) > @height(right) + 1 and @nodes[left].shape is :pair(outer, inner) {
    if @height(inner) > @height(outer) and @nodes[inner].shape is :pair(first, second) {
      @pair(@pair(outer, first), @pair(second, right))
    } else {
      @pair(outer, @pair(inner, right))
    }
  } else if @height(right) > @height(left) + 1 and @nodes[right].shape is :pair(inner, outer) {
    if @height(inner) > @height(outer) and @nodes[inner].shape is :pair(first, second) {
      @pair(@pair(left, first), @pair(second, outer))
    } else {
      @pair(@pair(left, inner), outer)
    }
  } else {
    @pair(left, right)
  }
}

fn Forest.pair(edit self, left: Tree, right: Tree) -> Tree {
  proved require @can_join(left, right) and @size(left) > 0 and @size(right) > 0
  claim @has_joined(old self, left, right, result)

  spec cells = @content(left).cells + @content(right).cells
  height = max(@height(left), @height(right)) + 1
  @nodes.push(Node { size: @size(left) + @size(right), height, shape: :pair(left, right) })
  @contents = proof_only(@contents + [Content { cells }])
  @nodes.size - 1
}

fn Forest.leaf(edit self, shape: Shape, size: Size) -> Tree {
  proved require shape.is_in_bounds(size, @nodes.size, @nodes, @literals.size, @source_size)
  claim @has_made(old self, result, size)
  claim every at in 0..size {
    @content(result).at(at) == shape.cell(at, old @contents, old @literals)
  }

  spec cells = range_list(0, size).map(at => shape.cell(at, @contents, @literals))
  @nodes.push(Node { size, height: 0, shape })
  @contents = proof_only(@contents + [Content { cells }])
  @nodes.size - 1
}

// The bytes that a tree stands for.
pub spec fn Forest.content(self, tree: Int) -> Content {
  if @has(tree) { @contents[tree] } else { Content { cells: [] } }
}

pub spec fn Forest.has(self, tree: Int) -> Bool { 0 <= tree < @nodes.size }

// Whether it has a tree of this size, and still has all that it had before.
pub spec fn Forest.has_made(self, before: Forest, tree: Int, size: Int) -> Bool {
  @source_size == before.source_size
    and before.nodes.is_prefix_of(@nodes)
    and before.contents.is_prefix_of(@contents)
    and before.literals.is_prefix_of(@literals)
    and @has(tree)
    and @nodes[tree].size == size
}
