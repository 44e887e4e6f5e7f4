// Writes a patch as bytes, and reads it back. README.md describes the format.
import crc
import cursor { Cursor }
import leb128
import ./delta { Delta, Piece, start_is_whole_or_shorter }
import ./patch { Digest, Patch, Version }

part proofs/wire

// The last byte is the format's version.
const magic = "PFD1"
const checksum_size = 4

// A piece starts with one varint. Its low two bits are the kind, and the rest is the size less one.
const source_copy_kind = 0
const output_copy_kind = 1
const run_kind = 2
const literal_kind = 3

// A patch that was damaged or cut short has a `bad_checksum`. One that's `malformed` was written
// wrongly, at or just after that offset.
pub type DecodeError = not_a_patch | bad_checksum | malformed(offset: Size)

DecodeError is Shown {
  fn text(self) -> Text {
    match self {
      :not_a_patch => "this isn't a patch in the PFD1 format"
      :bad_checksum => "the patch is damaged or incomplete"
      :malformed(offset) => "the patch is malformed at byte {offset}"
    }
  }
}

pub fn encode(patch: Patch) -> List<u8> {
  claim result == encoding(patch)

  var out = copy magic.bytes
  put_version(edit out, patch.source())
  put_version(edit out, patch.target())

  // A source copy is placed relative to the end of the last one, which is usually close by.
  var source_position: Size = 0
  for index in 0..patch.delta.piece_count() {
    invariant source_position == source_position_at(patch.delta, index)
    invariant out + pieces_from(patch.delta, index) == body_of(patch)

    put_piece(edit out, patch.delta.piece(index), edit source_position)
  }

  // Folding can't check a patch against its versions, so damage has to be caught when it's read.
  out.put_le32(crc.crc32c(0, out))
  out
}

fn put_version(edit out: List<u8>, version: Version) {
  claim out == old out + version_bytes(version.size, version.digest)

  leb128.put(edit out, u64(version.size))
  out.extend(version.digest)
}

inline fn put_piece(edit out: List<u8>, piece: Piece, edit source_position: Size) {
  proved require piece.size() > 0
  claim out == old out + piece_bytes(piece, old source_position)
  claim source_position == source_position_after(piece, old source_position)

  match piece {
    :source_copy(offset, size) => {
      put_head(edit out, source_copy_kind, size)
      leb128.put_zigzag(edit out, offset - source_position)
      source_position = offset + size
    }
    :output_copy(distance, size) => {
      put_head(edit out, output_copy_kind, size)
      leb128.put(edit out, u64(distance))
    }
    :run(byte, size) => {
      put_head(edit out, run_kind, size)
      out.push(byte)
    }
    :literal(bytes) => {
      put_head(edit out, literal_kind, bytes.size)
      out.extend(bytes)
    }
  }
}

inline fn put_head(edit out: List<u8>, kind: u64, size: Size) {
  proved require kind < 4 and size > 0
  claim out == old out + head_bytes(Int(kind), size)

  leb128.put(edit out, (u64(size - 1) << 2) | kind)
}

pub fn decode(bytes: [u8]) -> Patch fails DecodeError {
  claim every patch: Patch {
    if bytes == encoding(patch) { succeeds and result == patch }
  }

  claim if succeeds { is_sealed(bytes) }
  claim never panics
  claim terminates

  if not bytes.starts_with(magic) { fail :not_a_patch }
  body_size = bytes.size - checksum_size
  if body_size < magic.size or bytes.le32(body_size) != crc.crc32c(0, bytes[..body_size]) {
    fail :bad_checksum
  }

  var input = cursor.new(bytes[..body_size])
  read_patch(edit input) catch cursor.Error(e) { fail :malformed(e.offset) }
}

fn read_patch(edit input: Cursor) -> Patch {
  claim every patch: Patch {
    if old input.rest == body_of(patch) { succeeds and result == patch }
  }

  _ = input.bytes(magic.size)
  source = read_version(edit input)
  target = read_version(edit input)

  prove every patch: Patch {
    if old input.rest == body_of(patch) {
      source == patch.source()
        and target == patch.target()
        and input.rest == pieces_from(patch.delta, 0)
    }
  }

  var delta = Delta(source.size), source_position: Size = 0
  while delta.target_size < target.size {
    invariant every patch: Patch {
      if old input.rest == body_of(patch) {
        is_partly_read(patch.delta, delta, input.rest, source_position)
      }
    }

    add_next_piece(edit input, edit delta, target.size, edit source_position)
  }

  prove every whole: Delta {
    if delta.is_start_of(whole) and delta.target_size >= whole.target_size { delta == whole }
  } by {
    start_is_whole_or_shorter(delta, whole)
  }

  if not input.is_at_end() { fail DecodeError.malformed(input.position()) }
  Patch { source_digest: source.digest, target_digest: target.digest, delta }
}

inline fn add_next_piece(
  edit input: Cursor,
  edit delta: Delta,
  target_size: Size,
  edit source_position: Size,
) {
  claim every whole: Delta {
    if is_partly_read(whole, old delta, old input.rest, old source_position)
        and old delta.target_size < target_size == whole.target_size {
      succeeds and is_partly_read(whole, delta, input.rest, source_position)
    }
  }

  malformed = DecodeError.malformed(input.position())
  piece =
    read_piece(edit input, delta.source_size, target_size - delta.target_size, edit source_position)
  delta.add(piece) catch _ { fail malformed }
}

inline fn read_piece(
  edit input: Cursor,
  source_size: Size,
  max_size: Size,
  edit source_position: Size,
) -> Piece {
  from input
  claim every piece: Piece {
    if comes_next(piece, old input.rest, source_size, max_size, old source_position) {
      succeeds
        and result == piece
        and old input.rest == piece_bytes(piece, old source_position) + input.rest
        and source_position == source_position_after(piece, old source_position)
    }
  }

  malformed = DecodeError.malformed(input.position())
  (kind, size) = read_head(edit input)
  if size > max_size { fail malformed }

  match kind {
    wire.source_copy_kind => {
      step = read_step(edit input)
      if not (-source_position <= step <= source_size - size - source_position) { fail malformed }
      offset = source_position + step
      source_position = offset + size
      :source_copy(offset, size)
    }
    wire.output_copy_kind => :output_copy(input.varint_size(), size)
    wire.run_kind => :run(input.u8(), size)
    else => :literal(input.bytes(size))
  }
}

// Returns a piece's kind and size.
inline fn read_head(edit input: Cursor) -> (u64, Int) {
  claim if succeeds { result.0 < 4 and result.1 > 0 }
  claim every piece: Piece {
    if piece.size() > 0 and (old input.rest).starts_with(head_bytes(kind_of(piece), piece.size())) {
      succeeds
        and result.0 == kind_of(piece)
        and result.1 == piece.size()
        and old input.rest == head_bytes(kind_of(piece), piece.size()) + input.rest
    }
  }

  head = input.varint()
  (head & 3, Int(head >> 2) + 1)
}

inline fn read_step(edit input: Cursor) -> Int {
  claim every step: Int {
    if (old input.rest).starts_with(leb128.encoding(zigzag(step))) {
      succeeds and result == step and old input.rest == leb128.encoding(zigzag(step)) + input.rest
    }
  }

  input.zigzag_varint()
}

fn read_version(edit input: Cursor) -> Version {
  claim every version: Version {
    if (old input.rest).starts_with(version_bytes(version.size, version.digest)) {
      succeeds
        and result == version
        and old input.rest == version_bytes(version.size, version.digest) + input.rest
    }
  }

  size = input.varint_size()
  var digest: Digest = [0; 32]
  digest.copy_from(input.bytes(digest.size))
  Version { size, digest }
}

// The format, as README.md gives it.
pub spec fn encoding(patch: Patch) -> [u8] { sealed_bytes(body_of(patch)) }

// Whether bytes end with the checksum of the rest.
pub spec fn is_sealed(bytes: [u8]) -> Bool {
  bytes.size >= 4 and bytes == sealed_bytes(bytes[..bytes.size - 4])
}

// Some bytes, and then their checksum.
spec fn sealed_bytes(body: [u8]) -> [u8] { body + crc.crc32c_of(0, body).le_bytes() }

spec fn body_of(patch: Patch) -> [u8] {
  magic.bytes
    + version_bytes(patch.delta.source_size, patch.source_digest)
    + version_bytes(patch.delta.target_size, patch.target_digest)
    + pieces_from(patch.delta, 0)
}

spec fn version_bytes(size: Size, digest: Digest) -> [u8] { leb128.encoding(size) + digest }

spec fn pieces_from(delta: Delta, index: Int) -> [u8] {
  decreases delta.piece_count() - index

  if not (0 <= index < delta.piece_count()) { return [] }
  piece_bytes(delta.piece(index), source_position_at(delta, index)) + pieces_from(delta, index + 1)
}

spec fn piece_bytes(piece: Piece, source_position: Int) -> [u8] {
  require piece.size() > 0

  match piece {
    :source_copy(offset, size) =>
      head_bytes(0, size) + leb128.encoding(zigzag(offset - source_position))
    :output_copy(distance, size) => head_bytes(1, size) + leb128.encoding(distance)
    :run(byte, size) => head_bytes(2, size) + [byte]
    :literal(bytes) => head_bytes(3, bytes.size) + bytes
  }
}

spec fn head_bytes(kind: Int, size: Int) -> [u8] {
  require kind >= 0, size > 0

  leb128.encoding((size - 1) * 4 + kind)
}

spec fn zigzag(number: Int) -> Int {
  if number >= 0 { 2 * number } else { -2 * number - 1 }
}

// Where the last source copy before a piece stopped reading.
spec fn source_position_at(delta: Delta, index: Int) -> Int {
  decreases index

  if not (0 < index <= delta.piece_count()) { return 0 }
  source_position_after(delta.piece(index - 1), source_position_at(delta, index - 1))
}

spec fn source_position_after(piece: Piece, before: Int) -> Int {
  if piece is :source_copy(offset, size) { offset + size } else { before }
}
