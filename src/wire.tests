import ./samples { Small, Step, delta_of, every_byte, patch_of, pieces_of }

fn sample() -> Patch {
  delta = delta_of(300, [
    :source_copy(5, 40),
    :literal("hi"),
    :run('x', 3),
    :output_copy(4, 9),
    :source_copy(43, 1),
  ])

  Patch { source_digest: [0xaa; 32], target_digest: [0xbb; 32], delta }
}

// The sample's header, which has 71 bytes. The source has 300 bytes, and the target 55.
fn header() -> List<u8> { concat(["PFD1", [0xac, 2], [0xaa; 32], [55], [0xbb; 32]]) }

fn sealed(body: [u8]) -> List<u8> { concat([body, crc.crc32c(0, body).le_bytes()]) }

test "the format, worked by hand" {
  bytes = sealed(header() + [0x9c, 1, 10, 0x07, 'h', 'i', 0x0a, 'x', 0x21, 4, 0x00, 3])
  expect encode(sample()) == bytes
  expect decode(bytes) == sample()
}

test "decoding undoes encoding" (steps: List<Step>, size: Small) {
  patch = patch_of(every_byte[..size], pieces_of(steps, size))
  expect decode(encode(patch)) == patch
}

test "the largest sizes and offsets survive" {
  largest = Size.largest()
  pieces: List<Piece> = each(
    [:source_copy(0, largest)],
    [:source_copy(largest - 1, 1), :source_copy(0, largest - 2), :output_copy(largest - 1, 1)],
  )

  patch = Patch { ..sample(), delta: delta_of(largest, pieces) }
  expect decode(encode(patch)) == patch
}

test "a patch that's cut short or has a bit flipped is refused" {
  bytes = encode(sample())
  for at in 0..bytes.size {
    expected: DecodeError = if at < 4 { :not_a_patch } else { :bad_checksum }
    expect refusal(bytes[..at]) == expected
    for bit in 0..8 {
      var damaged = copy bytes
      damaged[at] ^= u8(1) << bit
      expect refusal(damaged) == expected
    }
  }
}

fn refusal(bytes: [u8]) -> DecodeError? {
  _ = decode(bytes) catch e { return e }
  none
}

test "impossible pieces are refused, even with a good checksum" {
  // No pieces, a copy from before the source, and one from past its end.
  expect decode(sealed(header())) fails :malformed(71)
  expect decode(sealed(header() + [0x00, 1])) fails :malformed(71)
  expect decode(sealed(header() + [0x00, 0xd8, 4])) fails :malformed(71)

  // Output copies from distances of 0 and 2, after one byte.
  expect decode(sealed(header() + [0x03, 'a', 0x01, 0])) fails :malformed(73)
  expect decode(sealed(header() + [0x03, 'a', 0x01, 2])) fails :malformed(73)

  // A literal that's cut short, a run past the target's end, and a byte after the last piece.
  expect decode(sealed(header() + [0x0b, 'a'])) fails :malformed(72)
  expect decode(sealed(header() + [0xde, 1, 'x'])) fails :malformed(71)
  expect decode(sealed(header() + [0xda, 1, 'x', 0])) fails :malformed(74)
}

test "copies that another writer left apart are joined" {
  patch = decode(sealed(header() + [0x4c, 0, 0x88, 1, 0]))
  expect patch.delta.pieces() == [:source_copy(0, 55)]
}

test "a forged patch is refused or is sound" (changes: List<(u8, u8)>) {
  bytes = encode(sample())
  var body = copy bytes[..bytes.size - 4]
  for (from_end, byte) in changes.first_items(3) { body[body.size - 1 - from_end % 12] = byte }

  patch = decode(sealed(body)) catch :malformed(_) { return }
  expect decode(encode(patch)) == patch

  // This runs every piece, and only then finds that the digest is made up.
  source = List.filled(300, u8(0))
  forged = Patch { ..patch, source_digest: Version.of(source).digest }
  expect forged.apply(source) fails :wrong_target
}
