// Turns a version's tree into a delta. A node that the output already has is copied from there, so
// there are no more pieces than it takes to write each node once.
import sorted
import ./content { Content }
import ./delta { Delta }
import ./forest { Forest, Tree }
import ./traced { Facts, Traced }

part proofs/flatten

type Writer {
  forest: read Forest,
  root: Tree,
  output: Delta,
  // Where each node last ended in the output, or 0 if it hasn't been written.
  ends: List<Size>,
  // The ranges of the forest's literals that the output has. Different leaves can share them.
  literals: Traced,
  // How far back the last node was copied from.
  distance: Size = 0,
}

pub fn flatten(forest: Forest, root: Tree) -> Delta {
  proved require forest.has(root)
  claim result.source_size == forest.source_size, result.target_size == forest.size(root)
  claim result.content() == forest.content(root)
  claim never panics except ["deep recursion", sorted.SortedMap.count_one_more]
  claim terminates

  var writer = Writer {
    forest,
    root,
    output: Delta(forest.source_size),
    ends: List.filled(forest.nodes.size, 0),
    literals: Traced(),
  }

  writer.write(root)
  proof delta.fit_decides_content(writer.output, forest.content(root))
  take writer.output
}

// allow(deep-input): trees are balanced, and repeats nest no more than 56 deep.
fn Writer.write(edit self, tree: Tree) {
  proved require @is_sound() and @is_next(tree)
  claim @has_grown_by(old self, @forest.size(tree)) and @is_sound()
  claim terminates
  decreases tree

  size = @forest.size(tree)
  if @distance_to(tree) is some(distance) {
    prove @target().repeats(@output.target_size, @output.target_size + size, distance)
    @distance = distance
    @output.append(:output_copy(distance, size))
  } else {
    match @forest.nodes[tree].shape {
      :source(offset) => @output.append(:source_copy(offset, size))
      :run(byte) => @output.append(:run(byte, size))
      :literal(offset) => @write_literal(offset, offset + size)
      :pair(left, right) => {
        @write(left)
        @write(right)
      }
      :repeat(pattern) => {
        spec start = @output.target_size
        proof pattern_repeats(
          @forest.content(pattern),
          @target(),
          start,
          size,
          @forest.size(pattern),
        )
        @write(pattern)
        @output.append(:output_copy(@forest.size(pattern), size - @forest.size(pattern)))
      }
    }
  }

  prove @output.fits(@target())
  @ends[tree] = @output.target_size
}

// How far back to copy a tree from, if that's worth doing. A copied range is many trees, which only
// join into one piece if they have the same distance, so the last one is tried first.
fn Writer.distance_to(self, tree: Tree) -> Size? {
  proved require @is_sound() and @is_next(tree)
  claim if result is some(distance) {
    1 <= distance <= @output.target_size and @has_tree(tree, @output.target_size - distance)
  }

  start = @output.target_size
  if 0 < @distance <= start and has_at(@forest, @root, tree, start - @distance) { return @distance }
  if @ends[tree] == 0 or @forest.nodes[tree].shape is :source(_) | :run(_) { return none }
  start - (@ends[tree] - @forest.size(tree))
}

// Whether a tree is one of the nodes of a larger one, and starts at this position in it.
// allow(deep-input): trees are balanced.
fn has_at(forest: Forest, whole: Tree, tree: Tree, position: Size) -> Bool {
  proved require forest.has(whole)
  claim if result {
    position + forest.size(tree) <= forest.size(whole)
      and forest.content(tree).matches(0, forest.content(whole), position, forest.size(tree))
  }

  claim terminates
  decreases whole

  if whole <= tree { return whole == tree and position == 0 }
  :pair(left, right) = forest.nodes[whole].shape else return false
  middle = forest.size(left)
  if position < middle {
    has_at(forest, left, tree, position)
  } else {
    has_at(forest, right, tree, position - middle)
  }
}

fn Writer.write_literal(edit self, start: Size, end: Size) {
  proved require @is_sound() and start < end <= @forest.literals.size
  proved require @output.target_size + end - start <= @target().cells.size
  proved require @added().matches(start, @target(), @output.target_size, end - start)
  claim @has_grown_by(old self, end - start) and @is_sound()

  var at = start
  while at < end {
    invariant start <= at <= end and @has_grown_by(old self, at - start) and @is_sound()
    decreases end - at

    match @literals.look_up(at) {
      :fresh(fresh_end) => {
        @output.append(:literal(@forest.literals[at..min(fresh_end, end)]))
        at = min(fresh_end, end)
      }
      :found(found_end, position) => {
        @output.append(:output_copy(@output.target_size - position, min(found_end, end) - at))
        at = min(found_end, end)
      }
    }
  }

  @literals.record(start, end, @output.target_size - (end - start))
}
