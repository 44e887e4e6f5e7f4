// Updates, resumes and reads files too large for the other tests, through the public names only.
// test/streamed.sh builds and runs it.
import patchfold { Delta, Patch, Ranges, Version }
import random
import unix
import ../test/fixtures { read_from, records_changed_by }

fn main() {
  patch = far_copies()
  stream_far_copies(patch)
  resume_far_copies(patch)

  // This comes before the records, which are held whole.
  check_peak_memory(32_000_000)
  edited_records()
}

const source_size = 256 << 20

// The source is these bytes over and over. Their count is prime, so no two blocks are alike.
const pattern = noise(100_003)

fn noise(size: Size) -> List<u8> {
  var rng = random.new(1)
  rng.bytes(size)
}

// Fills the bytes from an endless repeat of a period.
fn read_repeats(period: [u8], offset: Size, edit bytes: [u8]) {
  var at = 0
  while at < bytes.size {
    part = period[(offset + at) % period.size..].first_items(bytes.size - at)
    bytes[at..at + part.size].copy_from(part)
    at += part.size
  }
}

fn read_source(offset: Size, edit bytes: [u8]) -> Int {
  read_repeats(pattern, offset, edit bytes)
  bytes.size
}

// The source, "ab", the source again, and then its last 3 bytes over and over.
fn read_target(offset: Size, edit bytes: [u8]) -> Int {
  var tail: [u8; 3] = [0; 3], start = 0
  _ = read_source(source_size - 3, edit tail)
  tails = tail.repeat(1000)
  parts: List<([u8], Size)> = [
    (pattern, source_size),
    ("ab", 2),
    (pattern, source_size),
    (tails, source_size),
  ]
  for (period, size) in parts {
    (low, high) = (max(start, offset), min(start + size, offset + bytes.size))
    if low < high {
      read_repeats(period, low - start, edit bytes[low - offset..high - offset])
    }

    start += size
  }

  bytes.size
}

// One copy reaches 256 MiB back, and the next repeats 3 bytes for as long.
fn far_copies() -> Patch {
  var delta = Delta(source_size)
  delta.add(:source_copy(0, source_size))
  delta.add(:literal("ab"))
  delta.add(:output_copy(source_size + 2, source_size))
  delta.add(:output_copy(3, source_size))
  Patch {
    source_digest: patchfold.read_version(source_size, read_source, 1 << 20).digest,
    target_digest: patchfold.read_version(delta.target_size, read_target, 1 << 20).digest,
    delta,
  }
}

fn stream_far_copies(patch: Patch) {
  var written = 0, blocks = 0, expected = List.filled(1 << 20, u8(0))
  start = Clock.monotonic()
  patchfold.update(patch, source_size, read_source, block => {
    _ = read_target(written, edit expected[..block.size])
    if block != expected[..block.size] { panic("the bytes are wrong") }
    written += block.size
    blocks += 1
  }, block_size: 1 << 20)

  check_time("streaming 768 MiB of far copies", start, 10s)
  if written != 805_306_370 or blocks != 769 { panic("it wrote {written} in {blocks} blocks") }
}

fn resume_far_copies(patch: Patch) {
  partial_size = 600_000_000
  var end = partial_size, sizes = List<Int>(), expected = List.filled(1 << 20, u8(0))
  start = Clock.monotonic()
  patchfold.resume(patch, source_size, read_source, partial_size, read_target, block => {
    _ = read_target(end, edit expected[..block.size])
    if block != expected[..block.size] { panic("the bytes are wrong") }
    end += block.size
    sizes.push(block.size)
  }, block_size: 1 << 20)

  check_time("resuming them after 600 MB", start, 10s)
  if end - partial_size != 205_306_370 or sizes != List.filled(195, 1 << 20) + [834_050] {
    panic("it wrote {end - partial_size} in {sizes.size} blocks")
  }
}

// Each record is a copy of the one before, with a byte changed.
fn edited_records() {
  (size, count) = (4096, 10_000)
  var rng = random.new(1)
  source = rng.bytes(size)
  var records = copy source, record = copy source
  delta = records_changed_by(size, count, () => {
    at = rng.below(size)
    record[at] ^= u8(rng.between(1, 255))
    records.extend(record)
    (at, record[at])
  })

  version = Version.of(source)
  patch = Patch { source_digest: version.digest, target_digest: Version.of(records).digest, delta }
  if patch.apply(source) != records { panic("applying gives the wrong bytes") }

  // With blocks that are smaller than a record, the copies can't come from the block before.
  for block_size in [64 << 10, 1000] {
    var written = List<u8>()
    start = Clock.monotonic()
    patchfold.update(
      patch,
      size,
      (at, edit bytes) => read_from(source, at, edit bytes),
      block => written.extend(block),
      block_size,
    )

    check_time("streaming 10,000 records in blocks of {block_size}", start, 10s)
    if written != records { panic("the bytes are wrong") }
  }

  start = Clock.monotonic()
  var ranges = Ranges(patch)
  for _ in 0..1000 {
    offset = rng.between((count - 100) * size, count * size - 100)
    range = ranges.read(version, (at, edit bytes) => read_from(source, at, edit bytes), offset, 100)
    if range != records[offset..offset + 100] { panic("the range at {offset} is wrong") }
  }

  check_time("reading 1,000 ranges from the last 100 records", start, 2s)
}

fn check_time(work: Str, start: MonotonicTime, limit: Duration) {
  elapsed = Clock.monotonic() - start
  Console.print("{work}: {elapsed}")
  if elapsed >= limit { panic("{work} should take under {limit}") }
}

fn check_peak_memory(limit: Size) {
  :ok(_, _, peak) = Process.resource_usage() else panic("the system doesn't give the peak memory")
  Console.print("peak memory so far: {peak.with_commas()} bytes")
  if peak >= limit { panic("it should use under {limit.with_commas()}") }
}
