// Applies a patch a block at a time, so that neither version has to fit in memory.
import sha256 { Sha256 }
import ./delta { Delta }
import ./history { History }
import ./maker { Maker }
import ./partial { PartialError, PartialReadError, check_partial }
import ./patch { ApplyError, Patch, Version }
import ./reading { ReadError, ZeroBlockSize, has_read, read_source, read_version }

// `cause` is the writer's own failure.
pub data WriteFailed<E> { cause: E }

WriteFailed<E: Shown> is Shown {
  fn text(self) -> Text { "can't write the target: {@cause}" }
}

// Makes a target in order, a block at a time. It has to be given the same delta each time.
type Stream {
  maker: Maker,
  // How many bytes have been made, and their hash.
  made: Size = 0,
  hash: Sha256 = Sha256(),
  // The last of those bytes, and what's kept of the ones before.
  block: List<u8> = [],
  history: History,
}

pub fn update<E>(
  patch: Patch,
  source_size: Size,
  reader: fn(Size, edit [u8]) -> Int fails E,
  writer: fn([u8]) fails E,
  block_size: Size,
  max_size: Size,
) fails ZeroBlockSize | ApplyError | ReadError<E> | WriteFailed<E> {
  check_limits(patch, block_size, max_size)
  check_source(patch, source_size, reader, block_size)
  write_rest(patch, Stream(patch.delta), reader, writer, block_size)
}

pub fn resume<E>(
  patch: Patch,
  source_size: Size,
  reader: fn(Size, edit [u8]) -> Int fails E,
  partial_size: Size,
  partial_reader: fn(Size, edit [u8]) -> Int fails E,
  writer: fn([u8]) fails E,
  block_size: Size,
  max_size: Size,
)
    fails ZeroBlockSize | ApplyError | PartialError | ReadError<E> | PartialReadError<E> | WriteFailed<E> {
  check_limits(patch, block_size, max_size)
  if partial_size > patch.delta.target_size { fail :too_long(patch.delta.target_size) }
  check_source(patch, source_size, reader, block_size)

  // What's there is made again and compared. Just hashing it would find damage only once the rest
  // had been written, and wouldn't say where it is.
  var stream = Stream(patch.delta)
  while stream.made < partial_size {
    invariant stream.is_for(patch.delta)
      and stream.made <= partial_size
      and source_partial_and_writer_worked()
    invariant every source: List<u8> {
      if has_read(source) { stream.is_from(patch.delta, source) }
    }

    invariant every source: List<u8> {
      if source.size == source_size and has_read(source) { Version.of(source) == patch.source() }
    }

    invariant every source: List<u8>, partial_file: List<u8> {
      if has_read(source) and partial.has_read(partial_file) {
        patch.delta.content().gives(0, stream.made, source, partial_file, 0)
      }
    }

    offset = stream.made
    stream.advance(patch.delta, min(block_size, partial_size - offset), reader)
    check_partial(offset, stream.block, partial_reader)
  }

  write_rest(patch, stream, reader, writer, block_size)
}

fn check_limits(patch: Patch, block_size: Size, max_size: Size) fails ZeroBlockSize | ApplyError {
  if block_size == 0 { fail ZeroBlockSize {} }
  if patch.delta.target_size > max_size { fail :over_limit(patch.delta.target_size) }
}

fn check_source<E>(
  patch: Patch,
  source_size: Size,
  reader: fn(Size, edit [u8]) -> Int fails E,
  block_size: Size,
) fails ZeroBlockSize | ApplyError | ReadError<E> {
  if source_size != patch.delta.source_size { fail :wrong_source }
  if read_version(source_size, reader, block_size) != patch.source() { fail :wrong_source }
}

// Writes the part of the target that the stream hasn't made yet.
fn write_rest<E>(
  patch: Patch,
  take stream: Stream,
  reader: fn(Size, edit [u8]) -> Int fails E,
  writer: fn([u8]) fails E,
  block_size: Size,
) fails ApplyError | ReadError<E> | WriteFailed<E> {
  proved require stream.is_for(patch.delta) and block_size > 0
  spec first = (old stream).made
  spec left = patch.delta.target_size - first

  claim every source: List<u8> {
    if has_read(source)
        and (old stream).is_from(patch.delta, source)
        and source_and_writer_worked() {
      succeeds == (sha256.sha256_of(patch.made_from(source)) == patch.target_digest)
    }
  }

  claim before write_target(block) {
    every source: List<u8> {
      if has_read(source) and (old stream).is_from(patch.delta, source) {
        appears_at(patch.made_from(source), block, first + written(block_size))
      }
    }
  }

  claim before write_target(block) {
    0 < block.size == min(block_size, left - written(block_size)) and source_and_writer_worked()
  }

  claim if succeeds { source_and_writer_worked() and written(block_size) >= left }
  claim if fails and write_target never failed { written(block_size) < left or left == 0 }
  claim if left == 0 { write_target never called }
  claim before read_source(offset, bytes) {
    bytes.size <= block_size
      and offset + bytes.size <= patch.delta.source_size
      and source_and_writer_worked()
  }

  (start, size) = (stream.made, patch.delta.target_size)
  while stream.made < size {
    // After the first pass, the stream's block has been made, but not yet written.
    invariant stream.is_for(patch.delta) and start <= stream.made and source_and_writer_worked()
    invariant if stream.made == start {
      written(block_size) == 0
    } else {
      stream.made == start + written(block_size) + stream.block.size
        and 0 < stream.block.size == min(block_size, size - start - written(block_size))
    }

    invariant every source: List<u8> {
      if has_read(source) and (old stream).is_from(patch.delta, source) {
        stream.is_from(patch.delta, source)
      }
    }

    // The last block isn't written here, so a wrong target is never delivered whole.
    if stream.made > start { write_target(stream.block, writer) }
    stream.advance(patch.delta, min(block_size, size - stream.made), reader)
  }

  if stream.hash.digest() != patch.target_digest { fail :wrong_target }
  if stream.made > start { write_target(stream.block, writer) }
}

fn Stream.new(delta: Delta) -> Stream {
  Stream { maker: Maker(delta), history: History.plan(delta) }
}

// Makes the target's next `size` bytes, and leaves them in `block`.
fn Stream.advance<E>(
  edit self,
  delta: Delta,
  size: Size,
  reader: fn(Size, edit [u8]) -> Int fails E,
) fails ReadError<E> {
  proved require @is_for(delta) and @made + size <= delta.target_size
  claim if succeeds {
    @is_for(delta) and @made == old @made + size and @block.size == size
  }

  claim every source: List<u8> {
    if succeeds and has_read(source) and (old self).is_from(delta, source) {
      @is_from(delta, source)
    }
  }

  claim fails == (read_source failed)
  claim before read_source(offset, bytes) {
    bytes.size <= size and offset + bytes.size <= delta.source_size and read_source never failed
  }

  @history.add(@made - @block.size, @block)
  @block.grow_to(size, 0)
  @block.truncate(size)
  @maker.fill(delta, @made, edit @block, reader, @history)
  @hash.add(@block)
  @made += size
}

// This is the only place that calls a writer.
fn write_target<E>(block: [u8], writer: fn([u8]) fails E) fails WriteFailed<E> {
  writer(block) catch cause { fail WriteFailed { cause } }
}

spec fn Stream.is_for(self, delta: Delta) -> Bool {
  @maker.is_for(delta) and @history.recent_size() + @block.size <= @made <= delta.target_size
}

// Whether the bytes that it has kept and hashed are those that the delta makes from this source.
spec fn Stream.is_from(self, delta: Delta, source: [u8]) -> Bool {
  target = delta.content()
  target.gives(@made - @block.size, @block.size, source, @block, 0)
    and @history.is_from(target, source, @made - @block.size)
    and @hash.has_input(target.bytes(source)[..@made])
}

// Whether no read of the source and no write has failed so far. A short read counts as failed.
pub spec fn source_and_writer_worked() -> Bool {
  read_source never failed and write_target never failed
}

// The same, with the reads of a partial file too.
pub spec fn source_partial_and_writer_worked() -> Bool {
  source_and_writer_worked() and partial.read_partial never failed
}

// How many bytes the writer has been given, if each block had this size.
pub spec fn written(block_size: Size) -> Int { write_target.calls.size * block_size }
