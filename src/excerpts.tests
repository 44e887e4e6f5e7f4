import ./samples { Small, Step, delta_of, every_byte, pieces_of, plain_apply }

test "all that a far copy reads has been saved, with any pages and blocks" (
  steps: List<Step>,
  reach: Small,
  page_count: Small,
  extra: Small,
) {
  delta = delta_of(20, pieces_of(steps, 20))
  target = plain_apply(delta.pieces(), every_byte[..20])
  var excerpts = Excerpts.plan(delta, reach, page_count, 1 << 30) else panic("they should fit")
  for start in 0..target.size by 1 + extra {
    excerpts.save(start, target[start..].first_items(1 + extra))
  }

  for index, piece in delta.pieces() {
    :output_copy(distance, size) = piece else continue
    if distance <= reach { continue }
    start = delta.start_of(index) - distance
    for position in start..start + min(size, distance) {
      saved = excerpts.bytes_from(position)
      expect saved.size > 0 and target[position..].starts_with(saved)
    }
  }
}

test "only what far copies read is saved, and only if it fits" {
  delta = delta_of(1000, [:source_copy(0, 1000), :output_copy(900, 50), :output_copy(20, 950)])
  expect Excerpts.plan(delta, 20, 2, 50 + 2 * excerpt_overhead - 1) is none
  var excerpts =
    Excerpts.plan(delta, 20, 2, 50 + 2 * excerpt_overhead) else panic("they should fit")
  excerpts.save(0, List.filled(2000, u8(7)))
  expect [99, 100, 149, 150, 1030].map(at => excerpts.bytes_from(at).size) == [0, 50, 1, 0, 0]
}
