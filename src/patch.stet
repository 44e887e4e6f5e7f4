// A patch is a delta together with the two versions that it goes between.
import sha256
import system
import ./content { Content }
import ./delta { Delta }

part proofs/patch

pub type Digest = [u8; 32]

// Identifies a file by its size and its SHA-256.
pub data Version { size: Size, digest: Digest }

pub fn Version.of(bytes: [u8]) -> Version {
  Version { size: bytes.size, digest: sha256.sha256(bytes) }
}

pub data Patch { source_digest: Digest, target_digest: Digest, delta: Delta }

pub fn Patch.source(self) -> Version {
  Version { size: @delta.source_size, digest: @source_digest }
}

pub fn Patch.target(self) -> Version {
  Version { size: @delta.target_size, digest: @target_digest }
}

pub type ApplyError = wrong_source | wrong_target | over_limit(target_size: Size)

ApplyError is Shown {
  fn text(self) -> Text {
    match self {
      :wrong_source => "the patch is for another version of the file"
      :wrong_target => "the patch doesn't make the version that it names"
      :over_limit(target_size) => "the patch makes {target_size} bytes, which is over max_size"
    }
  }
}

// Returns the target. A small patch can describe more bytes than memory holds, so pass `max_size`
// for one that you don't trust.
pub fn Patch.apply(self, source: [u8], max_size: Size = system.default_decode_limit) -> List<u8>
    fails ApplyError {
  claim if succeeds {
    Version.of(source) == @source() and Version.of(result) == @target()
  }

  claim if succeeds { result.size <= max_size }

  // It returns what the pieces mean, and refuses only what it has to.
  claim if succeeds { result == @made_from(source) }
  claim succeeds == (@delta.target_size <= max_size and @accepts(source))
  claim never panics
  claim terminates

  if @delta.target_size > max_size { fail :over_limit(@delta.target_size) }
  if Version.of(source) != @source() { fail :wrong_source }
  target = make_target(@delta, source)
  if Version.of(target) != @target() { fail :wrong_target }
  target
}

// The bytes that the pieces mean.
pub spec fn Patch.made_from(self, source: [u8]) -> [u8] { @delta.content().bytes(source) }

// Whether this is the source that the patch names, and the pieces make the target that it names.
pub spec fn Patch.accepts(self, source: [u8]) -> Bool {
  source.size == @delta.source_size
    and sha256.sha256_of(source) == @source_digest
    and sha256.sha256_of(@made_from(source)) == @target_digest
}

fn make_target(delta: Delta, source: [u8]) -> List<u8> {
  require source.size == delta.source_size
  claim result == delta.content().bytes(source)

  spec content = delta.content()
  spec goal = content.bytes(source)
  var target = List.filled(delta.target_size, u8(0)), start = 0
  for index in 0..delta.piece_count() {
    invariant start == delta.size_before(index) and target.size == goal.size
    invariant every at in 0..start { target[at] == goal[at] }

    piece = delta.piece(index)
    end = start + piece.size()
    proof piece_gives_bytes(piece, content, start, source)
    match piece {
      :source_copy(offset, size) => target[start..end].copy_from(source[offset..offset + size])
      :output_copy(distance, _) => repeat_pattern(edit target[start - distance..end], distance)
      :run(byte, _) => target[start..end].fill(byte)
      :literal(bytes) => target[start..end].copy_from(bytes)
    }

    start = end
  }

  target
}

// Fills the bytes with repeats of the first `period` of them. Each pass doubles what's filled.
internal fn repeat_pattern(edit bytes: [u8], period: Size) {
  require 1 <= period <= bytes.size
  claim every at in 0..bytes.size { bytes[at] == (old bytes)[at % period] }

  var filled: Int = period
  while filled < bytes.size {
    // What's filled is right, and is a whole number of periods, so a copy of it carries on in step.
    invariant every at in 0..filled { bytes[at] == (old bytes)[at % period] }
    invariant period <= filled <= bytes.size and (filled % period == 0 or filled == bytes.size)

    count = min(filled, bytes.size - filled)
    bytes.copy_items(0, filled, count)
    filled += count
  }
}
