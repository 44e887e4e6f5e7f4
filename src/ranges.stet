// Reads ranges of a patch's target, from a source that doesn't fit in memory.
import ./maker { Maker }
import ./patch { Patch, Version }
import ./reading { ReadError, has_read, read_source }

pub type RangeError = wrong_source | past_end(target_size: Size)

RangeError is Shown {
  fn text(self) -> Text {
    match self {
      :wrong_source => "the patch is for another version of the file"
      :past_end(target_size) => "the range goes past the end of the target's {target_size} bytes"
    }
  }
}

// Gives any number of ranges from one patch, and keeps what it has prepared for the next.
pub type Ranges { pub readonly patch: Patch, maker: Maker }
  claim @maker.is_for(@patch.delta)

pub fn Ranges.new(take patch: Patch) -> Ranges { Ranges { maker: Maker(patch.delta), patch } }

// Returns `size` bytes of the target from `offset`, and reads only the source bytes that they need.
// It believes that the reader gives the version `source`, and can't check the target's digest.
pub fn Ranges.read<E>(
  edit self,
  source: Version,
  reader: fn(Size, edit [u8]) -> Int fails E,
  offset: Size,
  size: Size,
) -> List<u8> fails RangeError | ReadError<E> {
  claim @patch == old @patch

  // If the reader gave a file's bytes, this is that part of what the patch makes from the file.
  claim every file: List<u8> {
    if succeeds and has_read(file) { result == @patch.made_from(file)[offset..offset + size] }
  }

  // It refuses only what it has to, and does so before any read.
  spec is_valid =
    source == (old @patch).source() and offset + size <= (old @patch).delta.target_size
  claim succeeds == (is_valid and read_source never failed)

  // No read goes outside the source, or follows one that failed or was short.
  claim before read_source(at, bytes) {
    is_valid and at + bytes.size <= source.size and read_source never failed
  }

  if source != @patch.source() { fail :wrong_source }
  if offset + size > @patch.delta.target_size { fail :past_end(@patch.delta.target_size) }
  var bytes = List.filled(size, u8(0))
  @maker.fill(@patch.delta, offset, edit bytes, reader)
  bytes
}
