// Bounds the result and the memory of chains whose output copies nest deeply, so that following
// each range back through them would take the square of their pieces.
import random { Rng }
import sim
import ../src/chain { fold }
import ../src/delta { Delta }
import ../src/patch { Patch }
import ../src/samples { delta_of, edited_records, piece_count, swelling_pair }
import ../src/wire { encode }
import ./fixtures { unnamed }

test "reversed records fold to about the size of their patches" {
  pair = swelling_pair(4096, 1000)
  expect 10 * encode(fold(pair)).size <= 11 * pair.sum(patch => Int(encode(patch).size))
}

test "reversed records that are thrown away take little memory, even inside one copy" {
  (size, count) = (1 << 20, 1000)
  var both_ways = edited_records(size, count)
  for number in 0..count { both_ways.add(:output_copy((2 * number + 1) * size, size)) }

  chain = [
    unnamed(both_ways),
    unnamed(delta_of(2 * count * size, [:source_copy(count * size, count * size)])),
    unnamed(delta_of(count * size, [:source_copy(0, 9)])),
    unnamed(delta_of(9, [:source_copy(3, 3)])),
  ]

  expect sim.bytes_allocated(() => { _ = fold(chain) }) < 10 << 20
}

// The chains below make records that are edited copies of recent ones, and then rearrange them.
type Edit = overwrite | insert | delete | stretch
type Order = reversed | shuffled | every_third_reversed | last_only

// What else the chain does. A blank source makes all of the source's bytes the same.
type Setting = alone | blank_source | rearranged_in_one_patch | thrown_away | done_twice

data Record { start: Size, size: Size }

const record_count = 400

// Adds the records, of which the first is a part of the source.
fn add_records(edit delta: Delta, change: Edit, reach: Int, edit rng: Rng) -> List<Record> {
  var records: List<Record> = [Record { start: 0, size: min(delta.source_size, 1 << 30) }]
  delta.add(:source_copy(0, records[0].size))
  for _ in 1..record_count {
    original = records[max(records.size - rng.between(1, reach), 0)]
    start = delta.target_size
    at = rng.between(1, original.size - 2)
    delta.add(:output_copy(start - original.start, at))
    match change {
      :overwrite | :insert => delta.add(:literal(rng.bytes(1)))
      :delete => {}
      :stretch => delta.add(:output_copy(rng.between(1, min(at, 9)), rng.below(1 << 20)))
    }

    resume = if change is :overwrite | :delete { at + 1 } else { at }
    delta.add(:output_copy(delta.target_size - original.start - resume, original.size - resume))
    records.push(Record { start, size: delta.target_size - start })
  }

  records
}

fn arranged(records: [Record], order: Order, edit rng: Rng) -> List<Record> {
  var chosen = records.reversed()
  match order {
    :reversed => {}
    :shuffled => rng.shuffle(edit chosen)
    :every_third_reversed => chosen = List.filled_by(chosen.size / 3, i => chosen[3 * i])
    :last_only => chosen.truncate(1)
  }

  chosen
}

fn nested_chain(
  change: Edit,
  reach: Int,
  order: Order,
  setting: Setting,
  seed: Int,
) -> List<Patch> {
  var rng = random.new(seed), chain = List<Patch>(), size: Size = 1 << 40
  if setting == :blank_source { chain.push(unnamed(delta_of(0, [:run(0, size)]))) }

  for _ in 0..if setting == :done_twice { 2 } else { 1 } {
    var earlier = Delta(size)
    var records = arranged(add_records(edit earlier, change, reach, edit rng), order, edit rng)
    records_size = earlier.target_size
    if setting == :rearranged_in_one_patch {
      for record in records {
        earlier.add(:output_copy(earlier.target_size - record.start, record.size))
      }

      records = [Record { start: records_size, size: earlier.target_size - records_size }]
    }

    var later = Delta(earlier.target_size)
    for record in records { later.add(:source_copy(record.start, record.size)) }
    size = later.target_size
    chain.append([unnamed(earlier), unnamed(later)])
  }

  if setting == :thrown_away {
    chain.push(unnamed(delta_of(size, [:source_copy(size / 2, 9)])))
    chain.push(unnamed(delta_of(9, [:source_copy(3, 3)])))
  }

  chain
}

// The bounds leave the result's own size out, since a result that swelled would excuse anything.
test "nested records fold to pieces, and in memory, in proportion to their patches" {
  (change, order, setting) = (each(Edit.all), each(Order.all), each(Setting.all))
  chain = nested_chain(change, reach: each(1, 3), order, setting, seed: 1)
  var produced = 0
  allocated = sim.bytes_allocated(() => { produced = fold(chain).delta.piece_count() })
  expect produced <= 5 * piece_count(chain)
  expect allocated <= 5000 * piece_count(chain)
}
