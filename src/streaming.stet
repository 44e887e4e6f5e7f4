// Applies a patch a block at a time, so that neither version has to fit in memory.
import sha256 { Sha256 }
import ./delta { Delta }
import ./maker { Maker }
import ./patch { ApplyError, Patch, Version }
import ./reading { ReadError, ZeroBlockSize, has_read, read_source, read_version }

// This ties the output that's kept to the patch's size, however far back a copy reaches.
const kept_per_copy = 128

// `cause` is the writer's own failure.
pub data WriteFailed<E> { cause: E }

WriteFailed<E: Shown> is Shown {
  fn text(self) -> Text { "can't write the target: {@cause}" }
}

pub fn update<E>(
  patch: Patch,
  source_size: Size,
  reader: fn(Size, edit [u8]) -> Int fails E,
  writer: fn([u8]) fails E,
  block_size: Size,
  max_size: Size,
) fails ZeroBlockSize | ApplyError | ReadError<E> | WriteFailed<E> {
  size = patch.delta.target_size
  if block_size == 0 { fail ZeroBlockSize {} }
  if size > max_size { fail :over_limit(size) }
  if source_size != patch.delta.source_size { fail :wrong_source }
  if read_version(source_size, reader, block_size) != patch.source() { fail :wrong_source }

  kept_size = size_worth_keeping(patch.delta)
  var maker = Maker(patch.delta), hash = Sha256(), block = List<u8>(), previous = List<u8>()
  var made: Size = 0
  spec target = patch.delta.content()
  while made < size {
    // `block` has been made, but not yet written.
    invariant made <= size and made == written(block_size) + block.size
    invariant made == 0 or 0 < block.size == min(block_size, size - written(block_size))
    invariant previous.size + block.size <= made and maker.is_for(patch.delta) and has_worked()
    invariant every source: List<u8> {
      if source.size == source_size and has_read(source) {
        Version.of(source) == patch.source()
          and target.gives(made - block.size, block.size, source, block, 0)
          and target.gives(made - block.size - previous.size, previous.size, source, previous, 0)
          and hash.has_input(patch.made_from(source)[..made])
      }
    }

    // The last block isn't written here, so a wrong target is never delivered whole.
    if made > 0 { write_target(block, writer) }

    // Old bytes are dropped in batches, so that each is moved once at most.
    if previous.size >= 2 * kept_size { previous.remove_range(0, previous.size - kept_size) }
    previous.extend(block)

    block.grow_to(min(block_size, size - made), 0)
    block.truncate(size - made)
    maker.fill(patch.delta, made, edit block, previous, reader)
    hash.add(block)
    made += block.size
  }

  if hash.digest() != patch.target_digest { fail :wrong_target }
  if made > 0 { write_target(block, writer) }
}

// How much of the output to keep, besides the last block. A copy from what's kept is many times
// quicker than one that's traced, which matters when new text is made of many short copies.
fn size_worth_keeping(delta: Delta) -> Size {
  var copies = 0, furthest: Size = 0
  for index in 0..delta.piece_count() {
    if delta.piece(index) is :output_copy(distance, _) {
      copies += 1
      furthest = max(furthest, distance)
    }
  }

  min(furthest, kept_per_copy * copies)
}

// This is the only place that calls a writer.
fn write_target<E>(block: [u8], writer: fn([u8]) fails E) fails WriteFailed<E> {
  writer(block) catch cause { fail WriteFailed { cause } }
}

// Whether no read or write so far has failed, and no read was short.
pub spec fn has_worked() -> Bool { read_source never failed and write_target never failed }

// How many bytes the writer has been given, if each block had this size.
pub spec fn written(block_size: Size) -> Int { write_target.calls.size * block_size }
