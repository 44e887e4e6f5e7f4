// Updates and resumes through the functions that callers use.
import sim
import ../patchfold
import ../test/fixtures { read_from }
import ./delta { Piece }
import ./devices { Device, Files, Unplugged }
import ./patch { Version }
import ./samples {
  Small, Step, cat_patch, chain_of_copies, every_byte, far_copies, log_pieces, patch_of, pieces_of,
  plain_apply, shuffling_patch,
}

fn update_on(patch: Patch, edit device: Device, block_size: Size, max_size: Size = Size.largest()) {
  source_size = device.source.size
  with Files = edit device {
    patchfold.update(patch, source_size, Files.read, Files.write, block_size, max_size)
  }
}

test "the writer gets the target in blocks, and no read is longer than one" {
  (block_size, blocks) = each(
    (5, "cat.. .haha ha"),
    (1, "c a t . . . h a h a h a"),
    (12, "cat...hahaha"),
    (100, "cat...hahaha"),
    (Size.largest(), "cat...hahaha"),
  )

  var device = Device { source: "a cat" }
  update_on(cat_patch(), edit device, block_size)
  expect device.texts().join(" ") == blocks
  expect device.longest_read() <= block_size
}

test "an empty target has no blocks, and is still checked" {
  var patch = patch_of("a cat", []), device = Device { source: "a cat" }
  update_on(patch, edit device, 5)
  patch.target_digest = Version.of("dog").digest
  expect update_on(patch, edit device, 5) fails :wrong_target
  expect device.blocks() == []
}

test "a wrong source is refused before any write" {
  var device = Device { source: copy each("a cow", "A cat", "a cat!", "a ca", "").bytes }
  expect update_on(cat_patch(), edit device, each(1, 5)) fails :wrong_source
  expect device.blocks() == []
}

test "a block size of 0, and then a target over the limit, are refused before any read" {
  var device = Device { source: copy each("a cat", "a cow", "a cat!").bytes }
  expect update_on(cat_patch(), edit device, 0, max_size: each(11, 12)) fails ZeroBlockSize {}
  expect update_on(cat_patch(), edit device, 5, max_size: 11) fails :over_limit(12)
  expect device.calls == []
}

test "a target at the limit is written" {
  var device = Device { source: "a cat" }
  update_on(cat_patch(), edit device, 5, max_size: 12)
  expect device.texts().join("") == "cat...hahaha"
}

test "a wrong target's last block is never written" {
  patch = Patch { ..cat_patch(), target_digest: Version.of("cat...hohoho").digest }
  (block_size, blocks) = each((5, "cat.. .haha"), (6, "cat..."), (12, ""))
  var device = Device { source: "a cat" }
  expect update_on(patch, edit device, block_size) fails :wrong_target
  expect device.texts().join(" ") == blocks
}

test "a source that changes after it's checked makes a wrong target" {
  var source = "a cat", written = List<u8>()
  expect patchfold.update(
    cat_patch(),
    5,
    (at, edit bytes) => {
      count = read_from(source, at, edit bytes)
      source = "a cow"
      count
    },
    block => written.extend(block),
    block_size: 5,
    max_size: 12,
  ) fails :wrong_target

  expect written == "cow...haha".bytes
}

test "whichever call fails is the last, and the caller gets its error" {
  patch = each(cat_patch(), shuffling_patch())
  var working = Device { source: "a cat" }
  update_on(patch, edit working, 5)
  for call, kind in working.calls {
    var device = Device { source: "a cat", fault: :fails_at(call) }
    if kind is :read(_, _) {
      expect update_on(patch, edit device, 5) fails :read_failed(cause) and cause.call == call
    } else {
      expect update_on(patch, edit device, 5) fails WriteFailed { cause } and cause.call == call
    }

    expect device.calls == working.calls[..=call]
  }
}

test "whichever read is short is the last call" {
  patch = each(cat_patch(), shuffling_patch())
  var working = Device { source: "a cat" }
  update_on(patch, edit working, 5)
  for call, kind in working.calls {
    :read(offset, _) = kind else continue
    var device = Device { source: "a cat", fault: :short_at(call) }
    expect update_on(patch, edit device, 5) fails :short_read(at) and at == offset
    expect device.calls == working.calls[..=call]
  }
}

test "many short copies come from the output that's kept, and aren't traced back to the source" {
  var pieces: List<Piece> = [:source_copy(0, 200)]
  for number in 0..100 { pieces.push(:output_copy(200 - number % 2, 20)) }
  var device = Device { source: every_byte[..200] }
  update_on(patch_of(device.source, pieces), edit device, 10)
  expect device.calls.count(call => call is :read(_, _)) == 2 * 200 / 10
}

fn check_against_apply(pieces: [Piece], source_size: Size, block_size: Size) {
  source = every_byte[..source_size]
  var patch = patch_of(source, pieces), device = Device { source }
  blocks = patch.apply(source).chunks(block_size).map(block => copy block)
  update_on(patch, edit device, block_size)
  expect device.blocks() == blocks
  expect device.longest_read() <= block_size

  patch.target_digest[0] ^= 1
  device.calls.clear()
  expect update_on(patch, edit device, block_size) fails :wrong_target
  expect device.blocks() == blocks[..max(blocks.size - 1, 0)]
}

test "an update writes what applying gives" (steps: List<Step>, size: Small, extra: Small) {
  check_against_apply(pieces_of(steps, size), size, 1 + extra)
}

test "so does one by a long patch of copies" (seed: u32) {
  check_against_apply(pieces_of(chain_of_copies(seed).flatten(), 100), 100, each(1, 7, 64, 1000))
}

test "so does one whose copies reach beyond the output that's kept" (seed: u32) {
  check_against_apply(far_copies(seed), 100, each(7, 64, 1000))
}

test "so does one that saves excerpts for its far copies" (seed: u32, repeats: Tenths) {
  check_against_apply(log_pieces(seed, repeats), 100, 997)
}

test "an update's memory doesn't grow with the versions, or with how far back a copy reaches" {
  (size, block_size) = (each(1 << 14, 1 << 20), 1 << 14)
  source = List.filled_by(size, at => u8(at % 251))
  patch = patch_of(source, [
    :source_copy(0, size),
    :literal("ab"),
    :output_copy(size + 2, size),
    :output_copy(3, size),
  ])

  allocated = sim.bytes_allocated(() => {
    patchfold.update(
      patch,
      size,
      (at, edit bytes) => read_from(source, at, edit bytes),
      _ => {},
      block_size,
      1 << 30,
    )
  })

  expect allocated <= 5 * block_size
}

type Tenths = Int where 0 <= it <= 10

test "a log is updated without making anything twice, in less memory than it fills" (
  seed: u32,
  repeats: Tenths,
) {
  source = every_byte[..100]
  patch = patch_of(source, log_pieces(seed, repeats))
  var bytes_read = 0
  block_size = each(700, 4096)
  allocated = sim.bytes_allocated(() => {
    patchfold.update(
      patch,
      100,
      (at, edit bytes) => {
        bytes_read += bytes.size
        read_from(source, at, edit bytes)
      },
      _ => {},
      block_size,
      1 << 30,
    )
  })

  // The source is read once to check it, and then once for each of the 100 source copies.
  expect bytes_read == 100 + 100 * 80
  expect allocated < patch.delta.target_size
}

// The rest are about resuming.

type FailedWrite = WriteFailed<Unplugged>

fn resume_on(patch: Patch, edit device: Device, block_size: Size, max_size: Size = Size.largest()) {
  (source_size, partial_size) = (device.source.size, device.partial.size)
  with Files = edit device {
    patchfold.resume(
      patch, source_size, Files.read, partial_size, Files.read_partial, Files.write, block_size,
      max_size,
    )
  }
}

fn device_with(partial: [u8], source: [u8] = "a cat") -> Device { Device { source, partial } }

test "the writer gets the rest, in blocks that count from the partial file's end" {
  (partial, block_size, blocks) = each(
    ("cat..", 5, ".haha ha"),
    ("cat...h", 2, "ah ah a"),
    ("cat...hah", 100, "aha"),
    ("cat...hah", Size.largest(), "aha"),
    ("", 5, "cat.. .haha ha"),
  )

  var device = device_with(partial)
  resume_on(cat_patch(), edit device, block_size)
  expect device.texts().join(" ") == blocks
  expect device.longest_read() <= block_size
}

test "nothing is written after a whole target, even an empty one" {
  (patch, partial) = each((cat_patch(), "cat...hahaha"), (patch_of("a cat", []), ""))
  var device = device_with(partial)
  resume_on(patch, edit device, 5)
  expect device.blocks() == []
}

test "the limit is on the whole target" {
  var device = device_with("cat..")
  expect resume_on(cat_patch(), edit device, 5, max_size: 11) fails :over_limit(12)
  expect device.calls == []
  resume_on(cat_patch(), edit device, 5, max_size: 12)
  expect device.partial == "cat...hahaha".bytes
}

test "a block size of 0, the limit and a partial file that's too long are refused in that order" {
  var device = device_with("cat...hahaha!", source: each("a cat", "a cat!", "a cow"))
  expect resume_on(cat_patch(), edit device, 0, max_size: 11) fails ZeroBlockSize {}
  expect resume_on(cat_patch(), edit device, 5, max_size: 11) fails :over_limit(12)
  expect resume_on(cat_patch(), edit device, 5) fails :too_long(12)
  expect device.calls == []
}

test "a wrong source is refused before any write, however little is left" {
  partial = each("cat..", "cat...hahaha", "cow..", "dog")
  var device = device_with(partial, source: each("a cow", "A cat", "a cat!"))
  expect resume_on(cat_patch(), edit device, 5) fails :wrong_source
  expect device.blocks() == []
}

test "a partial file with any byte wrong is refused before any write, even at the target's size" {
  size = each(1..=12)
  for wrong in 0..size {
    var device = device_with("cat...hahaha"[..size])
    device.partial[size - 1] = 0
    device.partial[wrong] = 0
    for block_size in [1, 5, 100] {
      expect resume_on(cat_patch(), edit device, block_size) fails :wrong_partial(at)
        and at == wrong
    }

    expect device.blocks() == []
  }
}

test "a wrong target is refused however little is left, and its last block is never written" {
  patch = Patch { ..cat_patch(), target_digest: Version.of("cat...hohoho").digest }
  (partial, blocks) = each(("cat..", ".haha"), ("cat...h", ""), ("cat...hahaha", ""))
  var device = device_with(partial)
  expect resume_on(patch, edit device, 5) fails :wrong_target
  expect device.texts().join(" ") == blocks
}

test "a damaged patch is refused even if the partial file has the target that it names" {
  patch = Patch { ..cat_patch(), target_digest: Version.of("cat!..hahaha").digest }
  var device = device_with(each("cat!.", "cat!..hahaha"))
  expect resume_on(patch, edit device, 5) fails :wrong_partial(3)
  expect device.blocks() == []
}

test "a source that changes after it's checked never gives a whole file" {
  var source = "a cat", written = List<u8>()
  expect patchfold.resume(
    cat_patch(),
    5,
    (at, edit bytes) => {
      count = read_from(source, at, edit bytes)
      source = "a cow"
      count
    },
    1,
    (at, edit bytes) => read_from("c", at, edit bytes),
    block => written.extend(block),
    block_size: 5,
  ) fails :wrong_target

  expect written == "ow...hahah".bytes
}

test "whichever call fails is the last, and the caller can tell whose error it gets" {
  patch = each(cat_patch(), shuffling_patch())
  var working = device_with("cat...")
  resume_on(patch, edit working, 4)
  for call, kind in working.calls {
    var device = Device { ..device_with("cat..."), fault: :fails_at(call) }
    match kind {
      :read(_, _) => {
        expect resume_on(patch, edit device, 4) fails :read_failed(cause) and cause.call == call
      }
      :read_partial(_, _) => {
        expect resume_on(patch, edit device, 4) fails :partial_read_failed(cause)
          and cause.call == call
      }
      :write(_) => {
        expect resume_on(patch, edit device, 4) fails FailedWrite { cause } and cause.call == call
      }
    }

    expect device.calls == working.calls[..=call]
  }
}

test "whichever read is short is the last call, and the caller can tell whose it was" {
  patch = each(cat_patch(), shuffling_patch())
  var working = device_with("cat...")
  resume_on(patch, edit working, 4)
  for call, kind in working.calls {
    var device = Device { ..device_with("cat..."), fault: :short_at(call) }
    match kind {
      :read(offset, _) => {
        expect resume_on(patch, edit device, 4) fails :short_read(at) and at == offset
      }
      :read_partial(offset, _) => {
        expect resume_on(patch, edit device, 4) fails :partial_short_read(at) and at == offset
      }
      :write(_) => continue
    }

    expect device.calls == working.calls[..=call]
  }
}

fn resume_overcounting(source_extra: Int, partial_extra: Int) {
  var source = device_with(""), partial = device_with("cat..")
  patchfold.resume(
    cat_patch(),
    5,
    (at, edit bytes) => source.read(at, edit bytes) + source_extra,
    5,
    (at, edit bytes) => partial.read_partial(at, edit bytes) + partial_extra,
    _ => panic("nothing should be written"),
    block_size: 5,
  )
}

test "either reader makes a short read if it reports too many bytes" {
  expect resume_overcounting(1, 0) fails :short_read(0)
  expect resume_overcounting(0, 1) fails :partial_short_read(0)
}

test "an update that's interrupted twice is finished by the third attempt" {
  var device = Device { source: "a cat", fault: :full_at(7) }
  expect update_on(cat_patch(), edit device, 5) fails FailedWrite { .. }
  expect device.partial == "cat...h".bytes

  device.fault = :full_at(10)
  expect resume_on(cat_patch(), edit device, 3) fails FailedWrite { cause }
    and cause.call == device.calls.size - 1
  expect device.partial == "cat...haha".bytes

  device = device_with(device.partial)
  resume_on(cat_patch(), edit device, 3)
  expect device.texts() == ["ha"]
  expect device.partial == "cat...hahaha".bytes
}

test "resuming from an empty file makes just the calls that an update does" (
  steps: List<Step>,
  extra: Small,
) {
  source = every_byte[..20]
  patch = patch_of(source, pieces_of(steps, source.size))
  var updated = Device { source }, resumed = Device { source }
  update_on(patch, edit updated, 1 + extra)
  resume_on(patch, edit resumed, 1 + extra)
  expect resumed.calls == updated.calls
}

// Where an attempt is stopped, which is fitted to what's left, and one less than its block size.
type Attempt = (u16, u8)

fn check_interrupted(pieces: [Piece], source_size: Size, attempts: [Attempt], block_size: Size) {
  source = every_byte[..source_size]
  (patch, target) = (patch_of(source, pieces), plain_apply(pieces, source))
  var device = Device { source }
  for (place, extra) in attempts {
    if target.is_empty() { break }
    stop = device.partial.size + Int(place) % (target.size - device.partial.size)
    device.fault = :full_at(stop)
    expect resume_on(patch, edit device, 1 + Int(extra)) fails FailedWrite { .. }
    expect device.partial == target[..stop]
  }

  blocks = target[device.partial.size..].chunks(block_size).map(block => copy block)
  device = device_with(device.partial, source)
  resume_on(patch, edit device, block_size)
  expect device.blocks() == blocks
  expect device.longest_read() <= block_size
  expect device.partial == target
}

test "an update can be stopped at any byte, and resumed in blocks of any size" {
  for stop in 0..12 {
    for block_size in 1..=13 {
      check_interrupted(cat_patch().delta.pieces(), 5, [(u16(stop), 4)], block_size)
    }
  }
}

test "however often it's stopped, it ends with the same file" (
  steps: List<Step>,
  size: Small,
  attempts: List<Attempt>,
  extra: Small,
) {
  check_interrupted(pieces_of(steps, size), size, attempts, 1 + extra)
}

test "so it does with many copies, or far ones" (seed: u32, attempts: [Attempt; 3]) {
  pieces = each(pieces_of(chain_of_copies(seed).flatten(), 100), far_copies(seed))
  check_interrupted(pieces, 100, attempts, each(7, 1000))
}

test "so it does with a log, whose excerpts are saved as the partial file is checked" {
  check_interrupted(log_pieces(1, each(0, 5, 10)), 100, [(60_000, 255), (65_000, 200)], 1000)
}
