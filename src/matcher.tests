import random
import ./samples { Letter, Step, pieces_of, plain_apply }

fn noise(seed: Int, size: Size) -> List<u8> {
  var rng = random.new(seed)
  rng.bytes(size)
}

test "an insertion, a deletion and an overwrite cost only their own bytes" {
  source = noise(1, 4000)
  target =
    concat([source[..1001], "new", source[1001..2002], source[2500..3003], "!", source[3004..]])
  expect diff(source, target).pieces() == [
    :source_copy(0, 1001),
    :literal("new"),
    :source_copy(1001, 1001),
    :source_copy(2500, 503),
    :literal("!"),
    :source_copy(3004, 996),
  ]
}

test "moved blocks are found" {
  source = noise(2, 4000)
  expect diff(source, source[3333..] + source[..3333]).pieces()
    == [:source_copy(3333, 667), :source_copy(0, 3333)]
}

test "runs and patterns are found with no source" {
  target = concat(["<", List.filled(500, u8(0)), "abc".repeat(500)])
  delta = diff([], target)
  expect delta.pieces()[..2] == [:literal("<"), :run(0, 500)]
  expect delta.piece_count() == 4 and delta.piece(3) is :output_copy(_, size) and size > 1480
}

test "a match is found after a long stretch of new bytes" {
  source = noise(3, 1000)
  added = noise(4, 50_001)
  expect diff(source, concat([added, source[1..], added])).pieces()
    == [:literal(added), :source_copy(1, 999), :output_copy(51_000, 50_001)]
}

test "empty and unchanged files" {
  expect diff([], []).pieces().is_empty() and diff("gone", []).pieces().is_empty()
  expect diff([], "new").pieces() == [:literal("new")]
  expect diff(noise(5, 999), noise(5, 999)).pieces() == [:source_copy(0, 999)]
}

test "a delta makes its target from repetitive bytes" (source: List<Letter>, target: List<Letter>) {
  before = source.map(letter => u8(letter)).repeat(3)
  after = target.map(letter => u8(letter)).repeat(3)
  expect plain_apply(diff(before, after).pieces(), before) == after
}

// The larger blocks are those of files too large to test here.
test "a delta makes its target from an edited source" (steps: List<Step>, seed: u8) {
  source = noise(seed, 250)
  target = plain_apply(pieces_of(steps, source.size), source)
  for block_bits in 3..=6 {
    expect plain_apply(diff_by_blocks(source, target, block_bits).pieces(), source) == target
  }
}
