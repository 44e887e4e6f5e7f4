// Makes a stretch of a tree's bytes. Trees are balanced, so the work goes by the stretch's size,
// and not by how deeply the delta's copies nest.
import ./forest { Forest, Tree }
import ./patch { repeat_pattern }
import ./reading { ReadError, read_source }

// A smaller node is about as quick to make again as to look up.
const min_remembered_size = 64

type Unpacker {
  forest: read Forest,
  // Where in the stretch each node has been made whole.
  starts: Map<Tree, Size>,
}

// Fills `bytes` with the tree's from `start` on.
pub fn unpack<E>(
  forest: Forest,
  tree: Tree,
  start: Size,
  edit bytes: [u8],
  reader: fn(Size, edit [u8]) -> Int fails E,
) fails ReadError<E> {
  var unpacker = Unpacker { forest, starts: Map() }
  unpacker.write(tree, start, bytes.size, edit bytes, 0, reader)
}

// Puts `size` of a tree's bytes at `at`, after skipping some.
// allow(deep-input): trees are balanced, and repeats nest no more than 56 deep.
fn Unpacker.write<E>(
  edit self,
  tree: Tree,
  skipped: Size,
  size: Size,
  edit bytes: [u8],
  at: Size,
  reader: fn(Size, edit [u8]) -> Int fails E,
) fails ReadError<E> {
  if size == 0 { return }
  is_remembered = size == @forest.size(tree) and size >= min_remembered_size
  if is_remembered and @starts.get(tree) is some(earlier) {
    bytes.copy_items(earlier, at, size)
    return
  }

  match @forest.nodes[tree].shape {
    :source(offset) => read_source(offset + skipped, edit bytes[at..at + size], reader)
    :run(byte) => bytes[at..at + size].fill(byte)
    :literal(offset) => bytes[at..at + size].copy_from(@forest.literals[offset + skipped..][..size])
    :pair(left, right) => {
      middle = @forest.size(left)
      head = min(max(middle - skipped, 0), size)
      @write(left, min(skipped, middle), head, edit bytes, at, reader)
      @write(right, max(skipped - middle, 0), size - head, edit bytes, at + head, reader)
    }
    :repeat(pattern) => {
      // One period is made, in two parts if it wraps around, and the rest are copies of it.
      period = @forest.size(pattern)
      head = min(period - skipped % period, size)
      @write(pattern, skipped % period, head, edit bytes, at, reader)
      @write(pattern, 0, min(period, size) - head, edit bytes, at + head, reader)
      if size > period { repeat_pattern(edit bytes[at..at + size], period) }
    }
  }

  if is_remembered { @starts[tree] = at }
}
