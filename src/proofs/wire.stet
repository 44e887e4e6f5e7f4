// Describes how far a reader has got through what the writer wrote.
part of wire

// Whether `delta` has the first pieces of `whole`, and `rest` has the others.
spec fn is_partly_read(whole: Delta, delta: Delta, rest: [u8], source_position: Int) -> Bool {
  delta.is_start_of(whole)
    and rest == pieces_from(whole, delta.piece_count())
    and source_position == source_position_at(whole, delta.piece_count())
}

// Whether some bytes start with a piece that a reader has no reason to refuse.
spec fn comes_next(
  piece: Piece,
  rest: [u8],
  source_size: Int,
  max_size: Int,
  source_position: Int,
) -> Bool {
  0 < piece.size() <= max_size
    and piece_bytes(piece, source_position).is_prefix_of(rest)
    and if piece is :source_copy(offset, size) { offset + size <= source_size }
}

spec fn kind_of(piece: Piece) -> Int {
  match piece {
    :source_copy(_, _) => 0
    :output_copy(_, _) => 1
    :run(_, _) => 2
    :literal(_) => 3
  }
}
