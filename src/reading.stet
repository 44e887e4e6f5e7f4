// Reads a source that doesn't fit in memory, through a function that the caller supplies.
//
// A reader fills `bytes` from an offset, and returns how many it filled, as `io.File.read_at` does.
import sha256 { Sha256 }
import ./patch { Version }

// `read_failed` holds the reader's own failure.
pub type ReadError<E> = read_failed(E) | short_read(offset: Size)

ReadError<E: Shown> is Shown {
  fn text(self) -> Text {
    match self {
      :read_failed(cause) => "can't read the source: {cause}"
      :short_read(offset) => "a read at byte {offset} of the source gave too few bytes"
    }
  }
}

pub data ZeroBlockSize {}

ZeroBlockSize is Shown {
  fn text(self) -> Text { "block_size has to be at least 1" }
}

// This is the only place that calls a source's reader. A partial file's has `partial.read_partial`.
pub fn read_source<E>(offset: Size, edit bytes: [u8], reader: fn(Size, edit [u8]) -> Int fails E)
    fails ReadError<E> {
  count = reader(offset, edit bytes) catch cause { fail :read_failed(cause) }
  if count != bytes.size { fail :short_read(offset) }
}

pub fn read_version<E>(
  size: Size,
  reader: fn(Size, edit [u8]) -> Int fails E,
  block_size: Size,
) -> Version fails ZeroBlockSize | ReadError<E> {
  claim before read_source(offset, bytes) {
    0 < bytes.size <= block_size and offset + bytes.size <= size
  }

  claim before read_source(_, _) { read_source never failed }
  claim succeeds == (block_size > 0 and read_source never failed)
  claim if succeeds { result.size == size }
  claim every source: List<u8> {
    if succeeds and source.size == size and has_read(source) {
      result.digest == sha256.sha256_of(source)
    }
  }

  if block_size == 0 { fail ZeroBlockSize {} }
  var hash = Sha256(), block = List.filled(min(block_size, size), u8(0)), offset: Size = 0
  while offset < size {
    invariant every source: List<u8> {
      if source.size == size and has_read(source) { hash.has_input(source[..offset]) }
    }

    block.truncate(size - offset)
    read_source(offset, edit block, reader)
    hash.add(block)
    offset += block.size
  }

  Version { size, digest: hash.digest() }
}

// Whether each read so far that succeeded gave the bytes that this source has there.
pub spec fn has_read(source: [u8]) -> Bool {
  every read_source(offset, bytes) returned _ { appears_at(source, bytes, offset) }
}
