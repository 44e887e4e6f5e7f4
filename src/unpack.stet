// Makes a stretch of a tree's bytes. Trees are balanced, so the work goes by the stretch's size,
// and not by how deeply the delta's copies nest.
import ./content { Content }
import ./forest { Forest, Tree }
import ./patch { repeat_pattern }
import ./reading { ReadError, has_read, read_source }

part proofs/unpack

// A smaller node is about as quick to make again as to look up.
const min_remembered_size = 64

type Unpacker {
  forest: read Forest,
  // Where in the stretch each node has been made whole.
  starts: Map<Tree, Size>,
}

// Fills `bytes` with the tree's from `start` on.
pub fn unpack<E>(
  forest: Forest,
  tree: Tree,
  start: Size,
  edit bytes: [u8],
  reader: fn(Size, edit [u8]) -> Int fails E,
) fails ReadError<E> {
  proved require forest.has(tree) and start + bytes.size <= forest.size(tree)
  claim every source: List<u8> {
    if succeeds and has_read(source) {
      forest.content(tree).gives(start, bytes.size, source, bytes, 0)
    }
  }

  claim fails == (read_source failed)
  claim before read_source(offset, into) {
    0 < into.size <= (old bytes).size
      and offset + into.size <= forest.source_size
      and read_source never failed
  }

  var unpacker = Unpacker { forest, starts: Map() }
  unpacker.write(tree, start, bytes.size, edit bytes, 0, reader)
}

// Puts `size` of a tree's bytes at `at`, after skipping some.
// allow(deep-input): trees are balanced, and repeats nest no more than 56 deep.
// allow(may-not-terminate): a node refers only to earlier ones. `claim terminates` would rule out
// a reader that waits.
fn Unpacker.write<E>(
  edit self,
  tree: Tree,
  skipped: Size,
  size: Size,
  edit bytes: [u8],
  at: Size,
  reader: fn(Size, edit [u8]) -> Int fails E,
) fails ReadError<E> {
  proved require @forest.has(tree) and skipped + size <= @forest.size(tree)
  proved require at + size <= bytes.size and @remembers_only_before(at)
  claim identical(@forest, (old self).forest) and bytes[..at] == (old bytes)[..at]
  claim if succeeds { @remembers_only_before(at + size) }
  claim every source: List<u8> {
    if succeeds and has_read(source) and (old self).remembers_rightly(source, old bytes) {
      @remembers_rightly(source, bytes)
        and @forest.content(tree).gives(skipped, size, source, bytes, at)
    }
  }

  claim fails == (read_source failed)
  claim before read_source(offset, into) {
    0 < into.size <= size
      and offset + into.size <= (old self).forest.source_size
      and read_source never failed
  }

  decreases tree

  if size == 0 { return }
  is_remembered = size == @forest.size(tree) and size >= min_remembered_size
  if is_remembered and @starts.get(tree) is some(earlier) {
    bytes.copy_items(earlier, at, size)
    return
  }

  match @forest.nodes[tree].shape {
    :source(offset) => read_source(offset + skipped, edit bytes[at..at + size], reader)
    :run(byte) => bytes[at..at + size].fill(byte)
    :literal(offset) => bytes[at..at + size].copy_from(@forest.literals[offset + skipped..][..size])
    :pair(left, right) => {
      middle = @forest.size(left)
      head = min(max(middle - skipped, 0), size)
      @write(left, min(skipped, middle), head, edit bytes, at, reader)
      @write(right, max(skipped - middle, 0), size - head, edit bytes, at + head, reader)
    }
    :repeat(pattern) => {
      // One period is made, in two parts if it wraps around, and the rest are copies of it.
      period = @forest.size(pattern)
      head = min(period - skipped % period, size)
      proof period_wraps(@forest.content(tree), @forest.content(pattern), skipped, size, head)
      @write(pattern, skipped % period, head, edit bytes, at, reader)
      @write(pattern, 0, min(period, size) - head, edit bytes, at + head, reader)
      if size > period { repeat_pattern(edit bytes[at..at + size], period) }
    }
  }

  if is_remembered { @starts[tree] = at }
}
