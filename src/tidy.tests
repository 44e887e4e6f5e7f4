import ../test/fixtures { unnamed }
import ./samples {
  Small, Step, Tangle, delta_of, every_byte, pieces_of, plain_apply, tangled_chain,
}
import ./wire

fn tidied(pieces: [Piece]) -> Delta { tidy(delta_of(100, pieces)) }

test "an output copy of a source copy becomes one, and joins its neighbor" {
  delta = tidied([:source_copy(0, 20), :literal("and"), :output_copy(18, 10), :source_copy(15, 5)])
  expect delta.pieces() == [:source_copy(0, 20), :literal("and"), :source_copy(5, 15)]
}

test "a copy that repeats one byte becomes a run" {
  expect tidied([:literal("a"), :output_copy(1, 99)]).pieces() == [:run('a', 100)]
  expect tidied([:run('a', 9), :output_copy(4, 91)]).pieces() == [:run('a', 100)]
  expect tidied([:literal("ba"), :output_copy(1, 99)]).pieces() == [:literal("ba"), :run('a', 99)]
}

test "a copy that repeats bytes of the source stays an output copy" {
  pieces: List<Piece> = [:source_copy(7, 3), :output_copy(3, 50)]
  expect tidied(pieces).pieces() == pieces
}

test "a literal of one repeated byte joins the runs around it" {
  expect tidied([:run('a', 10), :literal("aa"), :run('a', 8)]).pieces() == [:run('a', 20)]
}

test "fragments are absorbed into the literals around them" {
  delta = tidied([:literal("ab"), :run('-', 3), :literal("cd"), :output_copy(6, 2), :run('!', 1)])
  expect delta.pieces() == [:literal("ab---cdb-!")]
}

test "a piece is kept if it saves bytes, or if its bytes aren't known" {
  pieces: List<Piece> = each(
    [:literal("ab"), :run('-', 4), :literal("cd")],
    [:source_copy(0, 9), :run('-', 2), :source_copy(20, 9)],
    [:literal("ab"), :source_copy(5, 1), :literal("cd"), :output_copy(3, 2), :literal("ef")],
  )

  expect tidied(pieces).pieces() == pieces
}

fn encoded_size(delta: Delta) -> Size { wire.encode(unnamed(delta)).size }

test "tidying keeps the bytes, and adds no pieces" (steps: List<Step>, source_size: Small) {
  source = every_byte[..source_size]
  before = delta_of(source_size, pieces_of(steps, source_size))
  after = tidy(before)
  expect plain_apply(after.pieces(), source) == plain_apply(before.pieces(), source)
  expect after.piece_count() <= before.piece_count()
}

test "a delta of many fragments shrinks to little more than its bytes" {
  pieces: List<Piece> = List.filled_by(1000, i => :run(u8(i % 251), 1))
  expect encoded_size(tidied(pieces)) < 1100
}

test "a line that's repeated from nearby isn't fetched from far away in the source" {
  var delta = delta_of(1 << 30, [:source_copy((1 << 30) - 40, 20)])
  for i in 0..1000 {
    delta.add(:source_copy(30 * i, 30))
    delta.add(:output_copy(50, 20))
  }

  expect encoded_size(tidy(delta)) <= encoded_size(delta)
}

test "tidying adds no bytes, unless it joins pieces" (tangle: Tangle, seed: u32, scale: Small) {
  before = tangled_chain(tangle, seed, count: 1, pieces: 100, size: 1 << (12 + scale))[0].delta
  after = tidy(before)

  // A joined source copy may need a far step to it and another back, of at most 6 bytes each here.
  joined = before.piece_count() - after.piece_count()
  expect encoded_size(after) <= encoded_size(before) + 12 * joined
}
