// Writes a patch as bytes, and reads it back. README.md describes the format.
import crc
import cursor { Cursor }
import leb128
import ./delta { Delta, Piece }
import ./patch { Digest, Patch, Version }

// The last byte is the format's version.
const magic = "PFD1"
const checksum_size = 4

// A piece starts with one varint. Its low two bits are the kind, and the rest is the size less one.
const source_copy_kind = 0
const output_copy_kind = 1
const run_kind = 2
const literal_kind = 3

// A patch that was damaged or cut short has a `bad_checksum`. One that's `malformed` was written
// wrongly, at or just after that offset.
pub type DecodeError = not_a_patch | bad_checksum | malformed(offset: Size)

DecodeError is Shown {
  fn text(self) -> Text {
    match self {
      :not_a_patch => "this isn't a patch in the PFD1 format"
      :bad_checksum => "the patch is damaged or incomplete"
      :malformed(offset) => "the patch is malformed at byte {offset}"
    }
  }
}

pub fn encode(patch: Patch) -> List<u8> {
  var out = copy magic.bytes
  for version in [patch.source(), patch.target()] {
    leb128.put(edit out, u64(version.size))
    out.extend(version.digest)
  }

  // A source copy is placed relative to the end of the last one, which is usually close by.
  var source_position = 0
  for index in 0..patch.delta.piece_count() {
    match patch.delta.piece(index) {
      :source_copy(offset, size) => {
        put_head(edit out, source_copy_kind, size)
        leb128.put_zigzag(edit out, offset - source_position)
        source_position = offset + size
      }
      :output_copy(distance, size) => {
        put_head(edit out, output_copy_kind, size)
        leb128.put(edit out, u64(distance))
      }
      :run(byte, size) => {
        put_head(edit out, run_kind, size)
        out.push(byte)
      }
      :literal(bytes) => {
        put_head(edit out, literal_kind, bytes.size)
        out.extend(bytes)
      }
    }
  }

  // Folding can't check a patch against its versions, so damage has to be caught when it's read.
  out.put_le32(crc.crc32c(0, out))
  out
}

inline fn put_head(edit out: List<u8>, kind: u64, size: Size) {
  leb128.put(edit out, (u64(size - 1) << 2) | kind)
}

pub fn decode(bytes: [u8]) -> Patch fails DecodeError {
  claim never panics

  if not bytes.starts_with(magic) { fail :not_a_patch }
  body_size = bytes.size - checksum_size
  if body_size < magic.size or bytes.le32(body_size) != crc.crc32c(0, bytes[..body_size]) {
    fail :bad_checksum
  }

  var input = cursor.new(bytes[..body_size])
  read_patch(edit input) catch cursor.Error(e) { fail :malformed(e.offset) }
}

fn read_patch(edit input: Cursor) -> Patch {
  _ = input.bytes(magic.size)
  source = read_version(edit input)
  target = read_version(edit input)

  var delta = Delta(source.size), source_position: Size = 0
  while delta.target_size < target.size {
    malformed = DecodeError.malformed(input.position())
    head = input.varint()
    size = Int(head >> 2) + 1
    if size > target.size - delta.target_size { fail malformed }

    piece: Piece = match head & 3 {
      wire.source_copy_kind => {
        step = input.zigzag_varint()
        if not (-source_position <= step <= source.size - size - source_position) { fail malformed }
        offset = source_position + step
        source_position = offset + size
        :source_copy(offset, size)
      }
      wire.output_copy_kind => :output_copy(input.varint_size(), size)
      wire.run_kind => :run(input.u8(), size)
      else => :literal(input.bytes(size))
    }

    delta.add(piece) catch _ { fail malformed }
  }

  if not input.is_at_end() { fail DecodeError.malformed(input.position()) }
  Patch { source_digest: source.digest, target_digest: target.digest, delta }
}

fn read_version(edit input: Cursor) -> Version {
  size = input.varint_size()
  var digest: Digest = [0; 32]
  digest.copy_from(input.bytes(digest.size))
  Version { size, digest }
}
