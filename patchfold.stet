// Binary patches, and a way to fold a long chain of them into one. README.md has examples.

pub module

import sorted
import system
import ./src/chain
import ./src/content
import ./src/delta
import ./src/matcher
import ./src/partial
import ./src/patch
import ./src/ranges
import ./src/reading
import ./src/streaming
import ./src/wire

pub type Piece = delta.Piece
pub type Delta = delta.Delta
pub type BadPiece = delta.BadPiece

pub type Patch = patch.Patch
pub type Version = patch.Version
pub type Digest = patch.Digest
pub type ApplyError = patch.ApplyError
pub type ChainError = chain.ChainError
pub type DecodeError = wire.DecodeError

pub type Ranges = ranges.Ranges
pub type RangeError = ranges.RangeError
pub type ReadError<E> = reading.ReadError<E>
pub type WriteFailed<E> = streaming.WriteFailed<E>
pub type ZeroBlockSize = reading.ZeroBlockSize
pub type PartialError = partial.PartialError
pub type PartialReadError<E> = partial.PartialReadError<E>

// These two are only for claims.
pub type Cell = content.Cell
pub type Content = content.Content

// Makes a patch that turns the source into the target.
pub fn diff(source: [u8], target: [u8]) -> Patch {
  Patch {
    source_digest: Version.of(source).digest,
    target_digest: Version.of(target).digest,
    delta: matcher.diff(source, target),
  }
}

// Merges a chain of patches, oldest first, into one that goes straight from the first source to the
// last target. It needs none of the versions.
pub fn fold(patches: [Patch]) -> Patch fails ChainError {
  // It refuses an empty chain, or names the first patch that doesn't follow. It folds any other.
  claim succeeds == (patches.size > 0 and chain.is_linked(patches))
  claim if fails :empty { patches.size == 0 }
  claim if fails :broken(index) { chain.is_first_gap(patches, index) }

  // The result goes between the chain's ends, and makes the chain's bytes from any source.
  claim if succeeds { chain.is_composition(result, patches) }
  claim every source: List<u8> {
    if succeeds { result.made_from(source) == chain.applied(patches, source) }
  } by {
    if patches.size > 0 { chain.content_gives_bytes(patches, source) }
  }

  // Each byte in its literals and runs is the added byte that the chain leaves at that place in the
  // last version. So a byte that was deleted isn't among them.
  claim if succeeds {
    every index in 0..result.delta.piece_count() {
      surviving = chain.content_of(patches).cells[result.delta.size_before(index)..]
      match result.delta.piece(index) {
        :literal(bytes) => every i, byte in bytes { surviving[i] == :added(byte) }
        :run(byte, size) => every i in 0..size { surviving[i] == :added(byte) }
        :source_copy(_, _) | :output_copy(_, _) => true
      }
    }
  }

  // Neither exception is within reach. It recurses only on halves of the chain and down balanced
  // trees, and a SortedMap panics at 2^48 entries, which no memory could hold.
  claim never panics except ["deep recursion", sorted.SortedMap.count_one_more]
  claim terminates

  chain.fold(patches)
}

// Returns a patch as bytes to store or send.
pub fn encode(patch: Patch) -> List<u8> {
  claim result == wire.encoding(patch)

  wire.encode(patch)
}

// Reads what `encode` wrote. The memory it takes depends on the bytes, and not on what they claim.
pub fn decode(bytes: [u8]) -> Patch fails DecodeError {
  claim every patch: Patch {
    if bytes == wire.encoding(patch) { succeeds and result == patch }
  }

  claim if succeeds { wire.is_sealed(bytes) }
  claim never panics
  claim terminates

  wire.decode(bytes)
}

// Returns the version of a file that doesn't fit in memory, by reading it a block at a time. The
// reader fills its bytes from an offset, and returns how many it filled.
pub fn read_version<E>(
  size: Size,
  reader: fn(Size, edit [u8]) -> Int fails E,
  block_size: Size,
) -> Version fails ZeroBlockSize | ReadError<E> {
  // If the reader gave a file's bytes, this is that file's version.
  claim every file: List<u8> {
    if succeeds and file.size == size and reading.has_read(file) { result == Version.of(file) }
  }

  claim succeeds == (block_size > 0 and reading.read_source never failed)

  // No read is longer than a block, goes outside the file, or follows one that failed or was short.
  claim before reading.read_source(offset, bytes) {
    bytes.size <= block_size and offset + bytes.size <= size and reading.read_source never failed
  }

  reading.read_version(size, reader, block_size)
}

// Applies a patch to a file that doesn't fit in memory. The writer gets the target in order, in
// blocks of `block_size`, and gets the last only once the whole target has been checked. A small
// patch can describe more bytes than a disk holds, so pass `max_size` for one that you don't trust.
pub fn update<E>(
  patch: Patch,
  source_size: Size,
  reader: fn(Size, edit [u8]) -> Int fails E,
  writer: fn([u8]) fails E,
  block_size: Size,
  max_size: Size = system.default_decode_limit,
) fails ZeroBlockSize | ApplyError | ReadError<E> | WriteFailed<E> {
  spec size = patch.delta.target_size
  spec is_allowed = block_size > 0 and size <= max_size

  // If the reader gave a file's bytes, and nothing failed, it succeeds just when `apply` would.
  claim every file: List<u8> {
    if file.size == source_size
        and reading.has_read(file)
        and streaming.source_and_writer_worked() {
      succeeds == (is_allowed and patch.accepts(file))
    }
  }

  // Nothing is written unless that file is the patch's source, and each block is the target's next.
  claim before streaming.write_target(block) {
    every file: List<u8> {
      if file.size == source_size and reading.has_read(file) {
        Version.of(file) == patch.source()
          and appears_at(patch.made_from(file), block, streaming.written(block_size))
      }
    }
  }

  // The rest hold whatever the reader gives. Only the last block may be short, and none is empty.
  claim before streaming.write_target(block) {
    0 < block.size == min(block_size, size - streaming.written(block_size))
  }

  // A success has written every block, and a refusal hasn't.
  claim if succeeds {
    streaming.source_and_writer_worked() and streaming.written(block_size) >= size
  }

  claim if fails and streaming.write_target never failed {
    streaming.written(block_size) < size or size == 0
  }

  // No read is longer than a block or goes outside the source, and no call follows one that failed.
  claim before reading.read_source(offset, bytes) {
    is_allowed and bytes.size <= block_size and offset + bytes.size <= source_size
  }

  claim before reading.read_source(_, _) { streaming.source_and_writer_worked() }
  claim before streaming.write_target(_) { streaming.source_and_writer_worked() }

  streaming.update(patch, source_size, reader, writer, block_size, max_size)
}

// Goes on with an update that was interrupted, given the partial file that it left. The writer gets
// the target from that file's size on, for the caller to append. Nothing is written until the
// source and the partial file have both been checked.
pub fn resume<E>(
  patch: Patch,
  source_size: Size,
  reader: fn(Size, edit [u8]) -> Int fails E,
  partial_size: Size,
  partial_reader: fn(Size, edit [u8]) -> Int fails E,
  writer: fn([u8]) fails E,
  block_size: Size,
  max_size: Size = system.default_decode_limit,
)
    fails ZeroBlockSize | ApplyError | PartialError | ReadError<E> | PartialReadError<E> | WriteFailed<E> {
  spec size = patch.delta.target_size
  spec is_allowed = block_size > 0 and partial_size <= size <= max_size

  // If the readers gave two files' bytes, and nothing failed, it succeeds just when `apply` would
  // and the partial file is the start of the target.
  claim every file: List<u8>, partial_file: List<u8> {
    if file.size == source_size
        and reading.has_read(file)
        and partial_file.size == partial_size
        and partial.has_read(partial_file)
        and streaming.source_partial_and_writer_worked() {
      succeeds
        == (is_allowed
          and patch.accepts(file)
          and appears_at(patch.made_from(file), partial_file, 0))
    }
  }

  // Nothing is written unless both files are right, and each block is the next that's missing.
  claim before streaming.write_target(block) {
    every file: List<u8>, partial_file: List<u8> {
      if file.size == source_size
          and reading.has_read(file)
          and partial_file.size == partial_size
          and partial.has_read(partial_file) {
        Version.of(file) == patch.source()
          and appears_at(patch.made_from(file), partial_file, 0)
          and appears_at(patch.made_from(file), block, partial_size + streaming.written(block_size))
      }
    }
  }

  // A caller who cuts a wrong partial file at this offset is left with all of its good start.
  claim if fails :wrong_partial(offset) {
    every file: List<u8>, partial_file: List<u8> {
      if reading.has_read(file)
          and partial_file.size == partial_size
          and partial.has_read(partial_file) {
        offset < partial_size <= size
          and appears_at(patch.made_from(file), partial_file[..offset], 0)
          and partial_file[offset] != patch.made_from(file)[offset]
      }
    }
  }

  // The rest hold whatever the readers give. Blocks count from the partial file's end.
  claim before streaming.write_target(block) {
    0 < block.size == min(block_size, size - partial_size - streaming.written(block_size))
  }

  // A success has written every block that was missing, and a refusal hasn't.
  claim if succeeds {
    is_allowed
      and streaming.source_partial_and_writer_worked()
      and partial_size + streaming.written(block_size) >= size
  }

  claim if fails and streaming.write_target never failed {
    streaming.write_target never called or partial_size + streaming.written(block_size) < size
  }

  // No read is longer than a block or goes outside its file, and no call follows one that failed.
  claim before reading.read_source(offset, bytes) {
    is_allowed and bytes.size <= block_size and offset + bytes.size <= source_size
  }

  claim before partial.read_partial(offset, bytes) {
    is_allowed and bytes.size <= block_size and offset + bytes.size <= partial_size
  }

  claim before reading.read_source(_, _) { streaming.source_partial_and_writer_worked() }
  claim before partial.read_partial(_, _) { streaming.source_partial_and_writer_worked() }
  claim before streaming.write_target(_) { streaming.source_partial_and_writer_worked() }

  // The partial file isn't read once the caller has begun to append to it.
  claim before partial.read_partial(_, _) { streaming.write_target never called }

  streaming.resume(
    patch, source_size, reader, partial_size, partial_reader, writer, block_size, max_size,
  )
}
