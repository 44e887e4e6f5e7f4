// Checks the partial file that an interrupted update left, through a reader of the caller's.

// `wrong_partial` gives the first byte that isn't what the patch makes. Those before it all are.
pub type PartialError = too_long(target_size: Size) | wrong_partial(offset: Size)

PartialError is Shown {
  fn text(self) -> Text {
    match self {
      :too_long(target_size) => "the partial file is longer than the target's {target_size} bytes"
      :wrong_partial(offset) => "byte {offset} of the partial file isn't what the patch makes"
    }
  }
}

// `partial_read_failed` holds the reader's own failure.
pub type PartialReadError<E> = partial_read_failed(E) | partial_short_read(offset: Size)

PartialReadError<E: Shown> is Shown {
  fn text(self) -> Text {
    match self {
      :partial_read_failed(cause) => "can't read the partial file: {cause}"
      :partial_short_read(at) => "a read at byte {at} of the partial file gave too few bytes"
    }
  }
}

// Fails unless the partial file has these bytes at this offset.
pub fn check_partial<E>(offset: Size, expected: [u8], reader: fn(Size, edit [u8]) -> Int fails E)
    fails PartialError | PartialReadError<E> {
  claim every file: List<u8> {
    if has_read(file) and read_partial never failed {
      succeeds == appears_at(file, expected, offset)
    }
  }

  claim if fails :wrong_partial(wrong) {
    every file: List<u8> {
      if has_read(file) {
        offset <= wrong < offset + expected.size <= file.size
          and appears_at(file, expected[..wrong - offset], offset)
          and file[wrong] != expected[wrong - offset]
      }
    }
  }

  claim if succeeds { read_partial never failed }
  claim before read_partial(at, bytes) {
    at == offset and bytes.size == expected.size and read_partial never failed
  }

  var found = List.filled(expected.size, u8(0))
  read_partial(offset, edit found, reader)

  // Comparing them whole is much quicker than the search.
  if found == expected { return }
  for at, byte in expected {
    if found[at] != byte { fail :wrong_partial(offset + at) }
  }
}

// This is the only place that calls a partial file's reader. It can't share `read_source`'s code by
// calling it, since claims tell the two files' reads apart by which function was called. Its
// failures differ too, so that a caller knows which file is at fault.
fn read_partial<E>(offset: Size, edit bytes: [u8], reader: fn(Size, edit [u8]) -> Int fails E)
    fails PartialReadError<E> {
  count = reader(offset, edit bytes) catch cause { fail :partial_read_failed(cause) }
  if count != bytes.size { fail :partial_short_read(offset) }
}

// Whether each read so far that succeeded gave the bytes that this file has there. It's separate
// from `reading.has_read` because each has to name the function whose calls it looks back at.
pub spec fn has_read(file: [u8]) -> Bool {
  every read_partial(offset, bytes) returned _ { appears_at(file, bytes, offset) }
}
