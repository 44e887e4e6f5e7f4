// Bounds the result and the memory of chains whose output copies nest deeply, so that following
// each range back through them would take the square of their pieces.
import sim
import ../src/chain { fold }
import ../src/samples { delta_of, edited_records, swelling_pair, unnamed }
import ../src/wire { encode }

test "reversed records fold to about the size of their patches" {
  pair = swelling_pair(4096, 1000)
  expect 10 * encode(fold(pair)).size <= 11 * pair.sum(patch => Int(encode(patch).size))
}

test "reversed records that are thrown away take little memory, even inside one copy" {
  (size, count) = (1 << 20, 1000)
  var both_ways = edited_records(size, count)
  for number in 0..count { both_ways.add(:output_copy((2 * number + 1) * size, size)) }

  chain = [
    unnamed(both_ways),
    unnamed(delta_of(2 * count * size, [:source_copy(count * size, count * size)])),
    unnamed(delta_of(count * size, [:source_copy(0, 9)])),
    unnamed(delta_of(9, [:source_copy(3, 3)])),
  ]

  expect sim.bytes_allocated(() => { _ = fold(chain) }) < 10 << 20
}
