// Resumes updates, through the function that callers use.
import patchfold { Patch, Version, ZeroBlockSize }
import ../src/devices { Device, Files }
import ../src/samples { cat_patch, patch_of }

fn resume(patch: Patch, edit device: Device, block_size: Size, max_size: Size = Size.largest()) {
  (source_size, partial_size) = (device.source.size, device.partial.size)
  with Files = edit device {
    patchfold.resume(
      patch, source_size, Files.read, partial_size, Files.read_partial, Files.write, block_size,
      max_size,
    )
  }
}

fn device_with(partial: [u8], source: [u8] = "a cat") -> Device { Device { source, partial } }

test "the writer gets the rest, in blocks that count from the partial file's end" {
  (partial, block_size, blocks) = each(
    ("cat..", 5, ".haha ha"),
    ("cat...h", 2, "ah ah a"),
    ("cat...hah", 100, "aha"),
    ("cat...hah", Size.largest(), "aha"),
    ("", 5, "cat.. .haha ha"),
  )

  var device = device_with(partial)
  resume(cat_patch(), edit device, block_size)
  expect device.texts().join(" ") == blocks
  expect device.longest_read() <= block_size
}

test "nothing is written after a whole target, even an empty one" {
  (patch, partial) = each((cat_patch(), "cat...hahaha"), (patch_of("a cat", []), ""))
  var device = device_with(partial)
  resume(patch, edit device, 5)
  expect device.blocks() == []
}

test "the limit is on the whole target" {
  var device = device_with("cat..")
  expect resume(cat_patch(), edit device, 5, max_size: 11) fails :over_limit(12)
  expect device.calls == []
  resume(cat_patch(), edit device, 5, max_size: 12)
  expect device.partial == "cat...hahaha".bytes
}

test "a block size of 0, the limit and a partial file that's too long are refused in that order" {
  var device = device_with("cat...hahaha!", source: each("a cat", "a cat!", "a cow"))
  expect resume(cat_patch(), edit device, 0, max_size: 11) fails ZeroBlockSize {}
  expect resume(cat_patch(), edit device, 5, max_size: 11) fails :over_limit(12)
  expect resume(cat_patch(), edit device, 5) fails :too_long(12)
  expect device.calls == []
}

test "a wrong source is refused before any write, however little is left" {
  partial = each("cat..", "cat...hahaha", "cow..", "dog")
  var device = device_with(partial, source: each("a cow", "A cat", "a cat!"))
  expect resume(cat_patch(), edit device, 5) fails :wrong_source
  expect device.blocks() == []
}

test "a partial file with any byte wrong is refused before any write, even at the target's size" {
  size = each(1..=12)
  for wrong in 0..size {
    var device = device_with("cat...hahaha"[..size])
    device.partial[size - 1] = 0
    device.partial[wrong] = 0
    for block_size in [1, 5, 100] {
      expect resume(cat_patch(), edit device, block_size) fails :wrong_partial(at) and at == wrong
    }

    expect device.blocks() == []
  }
}

test "a wrong target is refused however little is left, and its last block is never written" {
  patch = Patch { ..cat_patch(), target_digest: Version.of("cat...hohoho").digest }
  (partial, blocks) = each(("cat..", ".haha"), ("cat...h", ""), ("cat...hahaha", ""))
  var device = device_with(partial)
  expect resume(patch, edit device, 5) fails :wrong_target
  expect device.texts().join(" ") == blocks
}

test "a damaged patch is refused even if the partial file has the target that it names" {
  patch = Patch { ..cat_patch(), target_digest: Version.of("cat!..hahaha").digest }
  var device = device_with(each("cat!.", "cat!..hahaha"))
  expect resume(patch, edit device, 5) fails :wrong_partial(3)
  expect device.blocks() == []
}
