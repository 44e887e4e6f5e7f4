// Times the package on chains of a realistic size, and on shapes that are hard to fold.
import patchfold { Delta, Patch }
import random { Rng }
import ../test/fixtures { read_from, records_changed_by, reversing, unnamed }

fn main() {
  releases(size: 64 << 20, count: 40, edits: 2000)
  time_fold("40 patches of 50,000 edits to 1 TB", edited_chain(1 << 40, 40, 50_000, 0))
  time_fold("the same, with 1 edit in 4 a far copy", edited_chain(1 << 40, 40, 50_000, 4))
  time_fold("10,000 patches of 100 edits to 1 GB", edited_chain(1 << 30, 10_000, 100, 20))
  time_fold("20,000 records, each copied from the last, reversed", reversed_records(20_000))
  time_fold("3,000 bytes picked from copies nested 3,000 deep", picked_bytes(3000))
  time_fold("10,000 records, each an edited copy of the last, reversed", edited_records(10_000))
}

// Makes, folds and applies the patches between real versions.
fn releases(size: Size, count: Size, edits: Size) {
  var rng = random.new(1), chain = List<Patch>(), diff_time = 0s
  first = rng.bytes(size)
  var version = copy first
  for _ in 0..count {
    next = edited(version, edits, edit rng)
    start = Clock.monotonic()
    chain.push(patchfold.diff(version, next))
    diff_time += Clock.monotonic() - start
    version = next
  }

  Console.print("diff of {size >> 20} MB with {edits} edits: {diff_time / count}")
  time_fold("{count} such patches", chain)

  folded = patchfold.fold(chain)
  start = Clock.monotonic()
  target = folded.apply(first)
  Console.print("apply of the folded patch: {Clock.monotonic() - start}")
  if target != version { panic("the folded patch gave the wrong bytes") }

  time_update(folded, first)
}

fn time_update(patch: Patch, source: [u8]) {
  start = Clock.monotonic()
  patchfold.update(
    patch,
    source.size,
    (at, edit bytes) => read_from(source, at, edit bytes),
    _ => {},
    block_size: 1 << 20,
  )

  Console.print("update by it, in blocks of 1 MiB: {Clock.monotonic() - start}")
}

fn edited(version: [u8], edits: Size, edit rng: Rng) -> List<u8> {
  var next = List<u8>()
  for stretch in version.chunks(version.size / edits) {
    at = rng.below(stretch.size)
    next.extend(stretch[..at])
    next.extend(rng.bytes(rng.below(64)))
    next.extend(stretch[min(at + rng.below(64), stretch.size)..])
  }

  next
}

// A chain between versions that never exist. One edit in `far_every` copies from anywhere.
fn edited_chain(source_size: Size, count: Size, edits: Size, far_every: Size) -> List<Patch> {
  var rng = random.new(2), size = source_size
  List.filled_by(count, _ => {
    var delta = Delta(size), at = 0
    stretch = size / edits
    for number in 0..edits {
      end = number * stretch + rng.below(stretch - 64)
      delta.add(:source_copy(at, max(0, end - at)))
      if far_every > 0 and number % far_every == 0 {
        delta.add(:source_copy(rng.below(size - 4096), rng.below(4096)))
      } else {
        delta.add(:literal(rng.bytes(rng.below(32))))
      }

      at = end + rng.below(32)
    }

    delta.add(:source_copy(at, size - at))
    size = delta.target_size
    unnamed(delta)
  })
}

// Each record is a copy of the one before and one more byte, so the copies nest `count` deep.
fn nested_records(count: Size, size: Size) -> Delta {
  var records = Delta(size)
  for number in 0..count {
    records.add(if number == 0 { :source_copy(0, size) } else { :output_copy(size + 1, size) })
    records.add(:run(u8(number % 256), 1))
  }

  records
}

fn reversed_records(count: Size) -> List<Patch> {
  [unnamed(nested_records(count, 32)), unnamed(reversing(33, count))]
}

// Tracing alone would follow each byte through every record.
fn picked_bytes(count: Size) -> List<Patch> {
  records = nested_records(count, 2 * count)
  var picked = Delta(records.target_size)
  for number in 1..=count {
    picked.add(:source_copy(records.target_size - 2 * number, 1))
  }

  [unnamed(records), unnamed(picked)]
}

// Tracing alone would cut each record at the edits of all those after it.
fn edited_records(count: Size) -> List<Patch> {
  var rng = random.new(3)
  records = records_changed_by(4096, count, () => (rng.below(4096), rng.bytes(1)[0]))
  [unnamed(records), unnamed(reversing(4096, count))]
}

fn time_fold(name: Str, chain: [Patch]) {
  start = Clock.monotonic()
  folded = patchfold.fold(chain)
  elapsed = Clock.monotonic() - start
  Console.print("fold of {name}: {elapsed}")
  Console.print("  from {sizes(chain)} to {sizes([folded])}")
}

fn sizes(patches: [Patch]) -> Text {
  pieces = patches.sum(patch => Int(patch.delta.piece_count()))
  bytes = patches.sum(patch => Int(patchfold.encode(patch).size))
  "{pieces.with_commas()} pieces in {bytes.with_commas()} bytes"
}
