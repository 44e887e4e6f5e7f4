import ./samples { Small, Step, delta_of, every_byte, pieces_of, plain_apply }

test "a piece that carries on from the last one is joined to it" {
  delta = delta_of(10, [
    :source_copy(2, 3),
    :source_copy(5, 4),
    :literal("ab"),
    :literal("c"),
    :run('x', 2),
    :run('x', 5),
    :output_copy(4, 1),
    :output_copy(4, 9),
  ])

  expect delta.pieces() == [:source_copy(2, 7), :literal("abc"), :run('x', 7), :output_copy(4, 10)]
  expect delta.target_size == 27
}

test "other neighbors stay apart" {
  pieces: List<Piece> = [
    :source_copy(2, 3),
    :source_copy(6, 1),
    :source_copy(6, 1),
    :run('x', 2),
    :run('y', 2),
    :output_copy(4, 1),
    :output_copy(5, 1),
  ]

  expect delta_of(10, pieces).pieces() == pieces
}

test "an empty piece doesn't keep two copies apart" {
  delta = delta_of(10, [:source_copy(0, 3), :literal(""), :run('x', 0), :source_copy(3, 7)])
  expect delta.pieces() == [:source_copy(0, 10)]
}

test "a piece that reads bytes that don't exist is refused" {
  var delta = delta_of(10, [:literal("abc")])
  expect delta.add(:source_copy(8, 3)) fails :outside_source
  expect delta.add(:output_copy(4, 1)) fails :outside_output
  expect delta.add(:output_copy(0, 1)) fails :outside_output
  expect delta.pieces() == [:literal("abc")]
}

test "an empty piece adds nothing, but is still refused if it points outside" {
  var delta = Delta(5)
  delta.add(:source_copy(5, 0))
  expect delta.add(:source_copy(6, 0)) fails :outside_source
  expect delta.add(:output_copy(1, 0)) fails :outside_output
  expect delta.pieces() == []
}

test "a target can have 2^56 bytes, and no more" {
  var delta = delta_of(0, [:run(0, (1 << 56) - 1), :literal("a")])
  expect delta.add(:literal("b")) fails :too_large
}

test "joining never changes the bytes" (steps: List<Step>, source_size: Small) {
  source = every_byte[..source_size]
  pieces = pieces_of(steps, source_size)
  expect plain_apply(delta_of(source_size, pieces).pieces(), source) == plain_apply(pieces, source)
}
