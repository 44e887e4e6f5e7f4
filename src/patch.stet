// A patch is a delta together with the two versions that it goes between.
import sha256
import system
import ./delta { Delta }

pub type Digest = [u8; 32]

// Identifies a file by its size and its SHA-256.
pub data Version { size: Size, digest: Digest }

pub fn Version.of(bytes: [u8]) -> Version {
  Version { size: bytes.size, digest: sha256.sha256(bytes) }
}

pub data Patch { source_digest: Digest, target_digest: Digest, delta: Delta }

pub fn Patch.source(self) -> Version {
  Version { size: @delta.source_size, digest: @source_digest }
}

pub fn Patch.target(self) -> Version {
  Version { size: @delta.target_size, digest: @target_digest }
}

pub type ApplyError = wrong_source | wrong_target | over_limit(target_size: Size)

ApplyError is Shown {
  fn text(self) -> Text {
    match self {
      :wrong_source => "the patch is for another version of the file"
      :wrong_target => "the patch doesn't make the version that it names"
      :over_limit(target_size) => "the patch makes {target_size} bytes, which is over max_size"
    }
  }
}

// Returns the target. A small patch can describe more bytes than memory holds, so pass `max_size`
// for one that you don't trust.
pub fn Patch.apply(self, source: [u8], max_size: Size = system.default_decode_limit) -> List<u8>
    fails ApplyError {
  claim if succeeds {
    Version.of(source) == @source() and Version.of(result) == @target()
  }

  claim if succeeds { result.size <= max_size }

  if @delta.target_size > max_size { fail :over_limit(@delta.target_size) }
  if Version.of(source) != @source() { fail :wrong_source }
  target = make_target(@delta, source)
  if Version.of(target) != @target() { fail :wrong_target }
  target
}

fn make_target(delta: Delta, source: [u8]) -> List<u8> {
  require source.size == delta.source_size

  var target = List.filled(delta.target_size, u8(0)), start = 0
  for index in 0..delta.piece_count() {
    piece = delta.piece(index)
    end = start + piece.size()
    match piece {
      :source_copy(offset, size) => target[start..end].copy_from(source[offset..offset + size])
      :output_copy(distance, _) => repeat_pattern(edit target[start - distance..end], distance)
      :run(byte, _) => target[start..end].fill(byte)
      :literal(bytes) => target[start..end].copy_from(bytes)
    }

    start = end
  }

  target
}

// Fills the bytes with repeats of the first `period` of them. Each pass doubles what's filled.
fn repeat_pattern(edit bytes: [u8], period: Size) {
  require 1 <= period <= bytes.size

  var filled: Int = period
  while filled < bytes.size {
    count = min(filled, bytes.size - filled)
    bytes.copy_items(0, filled, count)
    filled += count
  }
}
