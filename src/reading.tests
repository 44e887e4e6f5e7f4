import ./devices { Device, Unplugged }
import ./samples { Small }

fn version_on(edit device: Device, block_size: Size) -> Version {
  read_version(device.source.size, (at, edit bytes) => device.read(at, edit bytes), block_size)
}

test "a version is read a block at a time" {
  var device = Device { source: "a cat" }
  expect version_on(edit device, 2) == Version.of("a cat")
  expect device.calls == [:read(0, 2), :read(2, 2), :read(4, 1)]
}

test "it's the version of the bytes held whole" (source: List<u8>, extra: Small) {
  block_size = each(1 + extra, 64, Size.largest())
  var device = Device { source }
  expect version_on(edit device, block_size) == Version.of(source)
  expect device.longest_read() <= block_size
}

test "a block size of 0 is refused before any read" {
  var device = Device { source: copy each("a cat", "").bytes }
  expect version_on(edit device, 0) fails ZeroBlockSize {}
  expect device.calls == []
}

test "a read that fails is the last, and the caller gets its error" {
  call = each(0..3)
  var device = Device { source: "a cat", fault: :fails_at(call) }
  expect version_on(edit device, 2) fails :read_failed(cause) and cause == Unplugged { call }
  expect device.calls.size == call + 1
}

test "a short read is the last" {
  call = each(0..3)
  var device = Device { source: "a cat", fault: :short_at(call) }
  expect version_on(edit device, 2) fails :short_read(offset) and offset == 2 * call
  expect device.calls.size == call + 1
}

test "a reader that reports too many bytes isn't believed" {
  expect read_version(5, (_, edit bytes) => bytes.size + 1, 2) fails :short_read(0)
}
