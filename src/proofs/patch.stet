// Turns what a piece says about a target's cells into facts about its bytes.
part of patch

proof fn piece_gives_bytes(piece: delta.Piece, content: Content, start: Int, source: [u8]) {
  spec goal = content.bytes(source)
  spec end = start + piece.size()

  require 0 <= start, end <= content.cells.size
  require piece.makes(content, start), piece.is_readable(source.size, start)

  claim every at in start..end {
    goal[at] == match piece {
      :source_copy(offset, _) => source[offset + at - start]
      :output_copy(distance, _) => goal[start - distance + (at - start + distance) % distance]
      :run(byte, _) => byte
      :literal(bytes) => bytes[at - start]
    }
  }

  if piece is :output_copy(distance, size) {
    delta.copy_repeats_pattern(content, start, distance, size)
  }
}
