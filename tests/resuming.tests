// Resumes updates, through the function that callers use.
import patchfold { Patch, Piece, Version, WriteFailed, ZeroBlockSize }
import ../src/devices { Device, Files, Unplugged }
import ../src/samples { Small, Step, cat_patch, every_byte, patch_of, pieces_of, plain_apply }

type FailedWrite = WriteFailed<Unplugged>

fn resume(patch: Patch, edit device: Device, block_size: Size, max_size: Size = Size.largest()) {
  (source_size, partial_size) = (device.source.size, device.partial.size)
  with Files = edit device {
    patchfold.resume(
      patch, source_size, Files.read, partial_size, Files.read_partial, Files.write, block_size,
      max_size,
    )
  }
}

fn device_with(partial: [u8], source: [u8] = "a cat") -> Device { Device { source, partial } }

test "the writer gets the rest, in blocks that count from the partial file's end" {
  (partial, block_size, blocks) = each(
    ("cat..", 5, ".haha ha"),
    ("cat...h", 2, "ah ah a"),
    ("cat...hah", 100, "aha"),
    ("cat...hah", Size.largest(), "aha"),
    ("", 5, "cat.. .haha ha"),
  )

  var device = device_with(partial)
  resume(cat_patch(), edit device, block_size)
  expect device.texts().join(" ") == blocks
  expect device.longest_read() <= block_size
}

test "nothing is written after a whole target, even an empty one" {
  (patch, partial) = each((cat_patch(), "cat...hahaha"), (patch_of("a cat", []), ""))
  var device = device_with(partial)
  resume(patch, edit device, 5)
  expect device.blocks() == []
}

test "the limit is on the whole target" {
  var device = device_with("cat..")
  expect resume(cat_patch(), edit device, 5, max_size: 11) fails :over_limit(12)
  expect device.calls == []
  resume(cat_patch(), edit device, 5, max_size: 12)
  expect device.partial == "cat...hahaha".bytes
}

test "a block size of 0, the limit and a partial file that's too long are refused in that order" {
  var device = device_with("cat...hahaha!", source: each("a cat", "a cat!", "a cow"))
  expect resume(cat_patch(), edit device, 0, max_size: 11) fails ZeroBlockSize {}
  expect resume(cat_patch(), edit device, 5, max_size: 11) fails :over_limit(12)
  expect resume(cat_patch(), edit device, 5) fails :too_long(12)
  expect device.calls == []
}

test "a wrong source is refused before any write, however little is left" {
  partial = each("cat..", "cat...hahaha", "cow..", "dog")
  var device = device_with(partial, source: each("a cow", "A cat", "a cat!"))
  expect resume(cat_patch(), edit device, 5) fails :wrong_source
  expect device.blocks() == []
}

test "a partial file with any byte wrong is refused before any write, even at the target's size" {
  size = each(1..=12)
  for wrong in 0..size {
    var device = device_with("cat...hahaha"[..size])
    device.partial[size - 1] = 0
    device.partial[wrong] = 0
    for block_size in [1, 5, 100] {
      expect resume(cat_patch(), edit device, block_size) fails :wrong_partial(at) and at == wrong
    }

    expect device.blocks() == []
  }
}

test "a wrong target is refused however little is left, and its last block is never written" {
  patch = Patch { ..cat_patch(), target_digest: Version.of("cat...hohoho").digest }
  (partial, blocks) = each(("cat..", ".haha"), ("cat...h", ""), ("cat...hahaha", ""))
  var device = device_with(partial)
  expect resume(patch, edit device, 5) fails :wrong_target
  expect device.texts().join(" ") == blocks
}

test "a damaged patch is refused even if the partial file has the target that it names" {
  patch = Patch { ..cat_patch(), target_digest: Version.of("cat!..hahaha").digest }
  var device = device_with(each("cat!.", "cat!..hahaha"))
  expect resume(patch, edit device, 5) fails :wrong_partial(3)
  expect device.blocks() == []
}

test "a source that changes after it's checked never gives a whole file" {
  var source = "a cat", written = List<u8>()
  expect patchfold.resume(
    cat_patch(),
    5,
    (at, edit bytes) => {
      bytes.copy_from(source.bytes[at..][..bytes.size])
      source = "a cow"
      bytes.size
    },
    1,
    (_, edit bytes) => {
      bytes.copy_from("c")
      1
    },
    block => written.extend(block),
    block_size: 5,
  ) fails :wrong_target

  expect written == "ow...hahah".bytes
}

test "whichever call fails is the last, and the caller can tell whose error it gets" {
  patch = each(cat_patch(), samples.shuffling_patch())
  var working = device_with("cat...")
  resume(patch, edit working, 4)
  for call, kind in working.calls {
    var device = Device { ..device_with("cat..."), fault: :fails_at(call) }
    match kind {
      :read(_, _) => {
        expect resume(patch, edit device, 4) fails :read_failed(cause) and cause.call == call
      }
      :read_partial(_, _) => {
        expect resume(patch, edit device, 4) fails :partial_read_failed(cause)
          and cause.call == call
      }
      :write(_) => {
        expect resume(patch, edit device, 4) fails FailedWrite { cause } and cause.call == call
      }
    }

    expect device.calls == working.calls[..=call]
  }
}

test "whichever read is short is the last call, and the caller can tell whose it was" {
  patch = each(cat_patch(), samples.shuffling_patch())
  var working = device_with("cat...")
  resume(patch, edit working, 4)
  for call, kind in working.calls {
    var device = Device { ..device_with("cat..."), fault: :short_at(call) }
    match kind {
      :read(offset, _) => {
        expect resume(patch, edit device, 4) fails :short_read(at) and at == offset
      }
      :read_partial(offset, _) => {
        expect resume(patch, edit device, 4) fails :partial_short_read(at) and at == offset
      }
      :write(_) => continue
    }

    expect device.calls == working.calls[..=call]
  }
}

fn resume_overcounting(source_extra: Int, partial_extra: Int) {
  var source = device_with(""), partial = device_with("cat..")
  patchfold.resume(
    cat_patch(),
    5,
    (at, edit bytes) => source.read(at, edit bytes) + source_extra,
    5,
    (at, edit bytes) => partial.read_partial(at, edit bytes) + partial_extra,
    _ => panic("nothing should be written"),
    block_size: 5,
  )
}

test "either reader makes a short read if it reports too many bytes" {
  expect resume_overcounting(1, 0) fails :short_read(0)
  expect resume_overcounting(0, 1) fails :partial_short_read(0)
}

fn update(patch: Patch, edit device: Device, block_size: Size) {
  source_size = device.source.size
  with Files = edit device {
    patchfold.update(patch, source_size, Files.read, Files.write, block_size)
  }
}

test "an update that's interrupted twice is finished by the third attempt" {
  var device = Device { source: "a cat", fault: :full_at(7) }
  expect update(cat_patch(), edit device, 5) fails FailedWrite { .. }
  expect device.partial == "cat...h".bytes

  device.fault = :full_at(10)
  expect resume(cat_patch(), edit device, 3) fails FailedWrite { cause }
    and cause.call == device.calls.size - 1
  expect device.partial == "cat...haha".bytes

  device = device_with(device.partial)
  resume(cat_patch(), edit device, 3)
  expect device.texts() == ["ha"]
  expect device.partial == "cat...hahaha".bytes
}

test "resuming from an empty file makes just the calls that an update does" (
  steps: List<Step>,
  extra: Small,
) {
  source = every_byte[..20]
  patch = patch_of(source, pieces_of(steps, source.size))
  var updated = Device { source }, resumed = Device { source }
  update(patch, edit updated, 1 + extra)
  resume(patch, edit resumed, 1 + extra)
  expect resumed.calls == updated.calls
}

// Where an attempt is stopped, which is fitted to what's left, and one less than its block size.
type Attempt = (u16, u8)

fn check_interrupted(pieces: [Piece], source_size: Size, attempts: [Attempt], block_size: Size) {
  source = every_byte[..source_size]
  (patch, target) = (patch_of(source, pieces), plain_apply(pieces, source))
  var device = Device { source }
  for (place, extra) in attempts {
    if target.is_empty() { break }
    stop = device.partial.size + Int(place) % (target.size - device.partial.size)
    device.fault = :full_at(stop)
    expect resume(patch, edit device, 1 + Int(extra)) fails FailedWrite { .. }
    expect device.partial == target[..stop]
  }

  blocks = target[device.partial.size..].chunks(block_size).map(block => copy block)
  device = device_with(device.partial, source)
  resume(patch, edit device, block_size)
  expect device.blocks() == blocks
  expect device.longest_read() <= block_size
  expect device.partial == target
}

test "an update can be stopped at any byte, and resumed in blocks of any size" {
  for stop in 0..12 {
    for block_size in 1..=13 {
      check_interrupted(cat_patch().delta.pieces(), 5, [(u16(stop), 4)], block_size)
    }
  }
}

test "however often it's stopped, it ends with the same file" (
  steps: List<Step>,
  size: Small,
  attempts: List<Attempt>,
  extra: Small,
) {
  check_interrupted(pieces_of(steps, size), size, attempts, 1 + extra)
}

test "so it does with many copies, or far ones" (seed: u32, attempts: [Attempt; 3]) {
  pieces = each(pieces_of(samples.chain_of_copies(seed).flatten(), 100), samples.far_copies(seed))
  check_interrupted(pieces, 100, attempts, each(7, 1000))
}

test "so it does with a log, whose excerpts are saved as the partial file is checked" {
  check_interrupted(
    samples.log_pieces(1, each(0, 5, 10)),
    100,
    [(60_000, 255), (65_000, 200)],
    1000,
  )
}
