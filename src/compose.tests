import sim
import ./delta { Piece }
import ./samples { Small, Step, delta_of, every_byte, pieces_of, plain_apply, swelling_pair }

fn compose_fully(earlier: Delta, later: Delta) -> Delta {
  compose(earlier, later, Size.largest()) else panic("no test takes that many steps")
}

fn composed(source_size: Size, first: [Piece], second: [Piece]) -> Delta {
  earlier = delta_of(source_size, first)
  compose_fully(earlier, delta_of(earlier.target_size, second))
}

test "a copied range becomes the parts of the pieces that made it" {
  delta = composed(
    100,
    [:source_copy(10, 10), :literal("abcd"), :run('x', 10)],
    [:literal("<"), :source_copy(7, 9), :output_copy(3, 2)],
  )

  expect delta.pieces()
    == [:literal("<"), :source_copy(17, 3), :literal("abcd"), :run('x', 2), :output_copy(3, 2)]
}

test "an insertion that's deleted again leaves one copy" {
  delta = composed(
    100,
    [:source_copy(0, 40), :literal("secret"), :source_copy(40, 60)],
    [:source_copy(0, 40), :source_copy(46, 60)],
  )

  expect delta.pieces() == [:source_copy(0, 100)]
}

test "an output copy is kept if its original is copied with it" {
  first: List<Piece> = [:source_copy(0, 5), :literal("ab"), :output_copy(6, 20)]
  expect composed(5, first, [:source_copy(1, 26)]).pieces()
    == [:source_copy(1, 4), :literal("ab"), :output_copy(6, 20)]
}

test "a range deep inside an overlapping copy costs one period" {
  delta = composed(0, [:literal("abc"), :output_copy(3, 1 << 50)], [:source_copy(1 << 40, 1 << 45)])
  expect delta.pieces() == [:literal("bca"), :output_copy(3, (1 << 45) - 3)]
}

test "every range of nested overlapping copies" {
  first: List<Piece> = [
    :source_copy(0, 3),
    :output_copy(2, 5),
    :literal("xy"),
    :output_copy(5, 12),
    :output_copy(1, 3),
    :output_copy(21, 9),
  ]

  middle = plain_apply(first, "abc")
  for start in 0..middle.size {
    for end in start..=middle.size {
      delta = composed(3, first, [:source_copy(start, end - start)])
      expect plain_apply(delta.pieces(), "abc") == middle[start..end]
    }
  }
}

test "copies of copies can be nested deeper than the call stack" {
  var earlier = delta_of(2, [:source_copy(0, 2)])
  for _ in 0..100_000 {
    earlier.add(:run('-', 1))
    earlier.add(:output_copy(3, 2))
  }

  later = delta_of(earlier.target_size, [:source_copy(earlier.target_size - 2, 2)])
  expect compose_fully(earlier, later).pieces() == [:source_copy(0, 2)]
}

test "composing matches applying in turn" (first: List<Step>, second: List<Step>, size: Small) {
  source = every_byte[..size]
  earlier = pieces_of(first, size)
  middle = plain_apply(earlier, source)
  later = pieces_of(second, middle.size)
  expect plain_apply(composed(size, earlier, later).pieces(), source) == plain_apply(later, middle)
}

test "a literal that's copied many times is stored once" {
  delta = composed(
    0,
    [:literal("abcdefgh")],
    [:source_copy(2, 4), :run('-', 1), :source_copy(0, 8), :source_copy(1, 6)],
  )

  expect delta.pieces() == [
    :literal("cdef"),
    :run('-', 1),
    :literal("ab"),
    :output_copy(7, 4),
    :literal("gh"),
    :output_copy(7, 6),
  ]
}

test "a source copy isn't split because part of it was copied before" {
  delta = composed(200, [:source_copy(0, 200)], [:source_copy(0, 100), :source_copy(50, 100)])
  expect delta.pieces() == [:source_copy(0, 100), :source_copy(50, 100)]
}

test "tracing many bytes down a deep nest of copies doesn't take memory for every hop" {
  count = 500
  var earlier = delta_of(2 * count, [:source_copy(0, 2 * count)])
  for _ in 0..count {
    earlier.add(:run('-', 1))
    earlier.add(:output_copy(2 * count + 1, 2 * count))
  }

  picks: List<Piece> = List.filled_by(count, i => :source_copy(earlier.target_size - 2 * i - 1, 1))
  later = delta_of(earlier.target_size, picks)
  var delta = Delta(0)

  // A record of each of the 250,000 hops would take over 6 MB.
  expect sim.bytes_allocated(() => { delta = compose_fully(earlier, later) }) < 1 << 20
  expect delta.pieces() == List.filled_by(count, i => Piece.source_copy(2 * (count - i) - 1, 1))
}

test "tracing gives up in the middle of a copy, once it has taken its steps" {
  earlier = swelling_pair(1 << 30, 400)[0].delta
  later = delta_of(earlier.target_size, [:source_copy(earlier.target_size - (1 << 30), 1 << 30)])
  expect compose(earlier, later, 100_000) is not none
  expect sim.bytes_allocated(() => { expect compose(earlier, later, 100) is none }) < 20_000
}
