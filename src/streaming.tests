import sim
import ./delta { Piece }
import ./devices { Device, Files }
import ./patch { Version }
import ./samples {
  Small, Step, cat_patch, chain_of_copies, every_byte, far_copies, log_pieces, patch_of, pieces_of,
  shuffling_patch,
}

fn stream(patch: Patch, edit device: Device, block_size: Size, max_size: Size = Size.largest()) {
  source_size = device.source.size
  with Files = edit device {
    update(patch, source_size, Files.read, Files.write, block_size, max_size)
  }
}

test "the writer gets the target in blocks, and no read is longer than one" {
  (block_size, blocks) = each(
    (5, "cat.. .haha ha"),
    (1, "c a t . . . h a h a h a"),
    (12, "cat...hahaha"),
    (100, "cat...hahaha"),
    (Size.largest(), "cat...hahaha"),
  )

  var device = Device { source: "a cat" }
  stream(cat_patch(), edit device, block_size)
  expect device.texts().join(" ") == blocks
  expect device.longest_read() <= block_size
}

test "an empty target has no blocks, and is still checked" {
  var patch = patch_of("a cat", []), device = Device { source: "a cat" }
  stream(patch, edit device, 5)
  patch.target_digest = Version.of("dog").digest
  expect stream(patch, edit device, 5) fails :wrong_target
  expect device.blocks() == []
}

test "a wrong source is refused before any write" {
  var device = Device { source: copy each("a cow", "A cat", "a cat!", "a ca", "").bytes }
  expect stream(cat_patch(), edit device, each(1, 5)) fails :wrong_source
  expect device.blocks() == []
}

test "a block size of 0, and then a target over the limit, are refused before any read" {
  var device = Device { source: copy each("a cat", "a cow", "a cat!").bytes }
  expect stream(cat_patch(), edit device, 0, max_size: each(11, 12)) fails ZeroBlockSize {}
  expect stream(cat_patch(), edit device, 5, max_size: 11) fails :over_limit(12)
  expect device.calls == []
}

test "a target at the limit is written" {
  var device = Device { source: "a cat" }
  stream(cat_patch(), edit device, 5, max_size: 12)
  expect device.texts().join("") == "cat...hahaha"
}

test "a wrong target's last block is never written" {
  patch = Patch { ..cat_patch(), target_digest: Version.of("cat...hohoho").digest }
  (block_size, blocks) = each((5, "cat.. .haha"), (6, "cat..."), (12, ""))
  var device = Device { source: "a cat" }
  expect stream(patch, edit device, block_size) fails :wrong_target
  expect device.texts().join(" ") == blocks
}

test "a source that changes after it's checked makes a wrong target" {
  var source = "a cat", written = List<u8>()
  expect update(
    cat_patch(),
    5,
    (at, edit bytes) => {
      bytes.copy_from(source.bytes[at..][..bytes.size])
      source = "a cow"
      bytes.size
    },
    block => written.extend(block),
    block_size: 5,
    max_size: 12,
  ) fails :wrong_target

  expect written == "cow...haha".bytes
}

test "whichever call fails is the last, and the caller gets its error" {
  patch = each(cat_patch(), shuffling_patch())
  var working = Device { source: "a cat" }
  stream(patch, edit working, 5)
  for call, kind in working.calls {
    var device = Device { source: "a cat", fault: :fails_at(call) }
    if kind is :read(_, _) {
      expect stream(patch, edit device, 5) fails :read_failed(cause) and cause.call == call
    } else {
      expect stream(patch, edit device, 5) fails WriteFailed { cause } and cause.call == call
    }

    expect device.calls == working.calls[..=call]
  }
}

test "whichever read is short is the last call" {
  patch = each(cat_patch(), shuffling_patch())
  var working = Device { source: "a cat" }
  stream(patch, edit working, 5)
  for call, kind in working.calls {
    :read(offset, _) = kind else continue
    var device = Device { source: "a cat", fault: :short_at(call) }
    expect stream(patch, edit device, 5) fails :short_read(at) and at == offset
    expect device.calls == working.calls[..=call]
  }
}

test "many short copies come from the output that's kept, and aren't traced back to the source" {
  var pieces: List<Piece> = [:source_copy(0, 200)]
  for number in 0..100 { pieces.push(:output_copy(200 - number % 2, 20)) }
  var device = Device { source: every_byte[..200] }
  stream(patch_of(device.source, pieces), edit device, 10)
  expect device.calls.count(call => call is :read(_, _)) == 2 * 200 / 10
}

fn check_against_apply(pieces: [Piece], source_size: Size, block_size: Size) {
  source = every_byte[..source_size]
  var patch = patch_of(source, pieces), device = Device { source }
  blocks = patch.apply(source).chunks(block_size).map(block => copy block)
  stream(patch, edit device, block_size)
  expect device.blocks() == blocks
  expect device.longest_read() <= block_size

  patch.target_digest[0] ^= 1
  device.calls.clear()
  expect stream(patch, edit device, block_size) fails :wrong_target
  expect device.blocks() == blocks[..max(blocks.size - 1, 0)]
}

test "an update writes what applying gives" (steps: List<Step>, size: Small, extra: Small) {
  check_against_apply(pieces_of(steps, size), size, 1 + extra)
}

test "so does one by a long patch of copies" (seed: u32) {
  check_against_apply(pieces_of(chain_of_copies(seed).flatten(), 100), 100, each(1, 7, 64, 1000))
}

test "so does one whose copies reach beyond the output that's kept" (seed: u32) {
  check_against_apply(far_copies(seed), 100, each(7, 64, 1000))
}

test "so does one that saves excerpts for its far copies" (seed: u32, repeats: Tenths) {
  check_against_apply(log_pieces(seed, repeats), 100, 997)
}

test "an update's memory doesn't grow with the versions, or with how far back a copy reaches" {
  (size, block_size) = (each(1 << 14, 1 << 20), 1 << 14)
  source = List.filled_by(size, at => u8(at % 251))
  patch = patch_of(source, [
    :source_copy(0, size),
    :literal("ab"),
    :output_copy(size + 2, size),
    :output_copy(3, size),
  ])

  allocated = sim.bytes_allocated(() => {
    update(
      patch,
      size,
      (at, edit bytes) => read_from(source, at, edit bytes),
      _ => {},
      block_size,
      1 << 30,
    )
  })

  expect allocated <= 5 * block_size
}

type Tenths = Int where 0 <= it <= 10

test "a log is updated without making anything twice, in less memory than it fills" (
  seed: u32,
  repeats: Tenths,
) {
  source = every_byte[..100]
  patch = patch_of(source, log_pieces(seed, repeats))
  var bytes_read = 0
  block_size = each(700, 4096)
  allocated = sim.bytes_allocated(() => {
    update(
      patch,
      100,
      (at, edit bytes) => {
        bytes_read += bytes.size
        read_from(source, at, edit bytes)
      },
      _ => {},
      block_size,
      1 << 30,
    )
  })

  // The source is read once to check it, and then once for each of the 100 source copies.
  expect bytes_read == 100 + 100 * 80
  expect allocated < patch.delta.target_size
}

fn read_from(source: [u8], offset: Size, edit bytes: [u8]) -> Int {
  bytes.copy_from(source[offset..][..bytes.size])
  bytes.size
}
