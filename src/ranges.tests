import ./devices { Device, Place, Unplugged, check_stretches }
import ./samples { Small, Step, cat_patch, chain_of_copies, delta_of, every_byte }
import ./samples { patch_of, pieces_of }

fn Ranges.on(edit self, edit device: Device, offset: Size, size: Size) -> List<u8> {
  @read(Version.of(device.source), (at, edit bytes) => device.read(at, edit bytes), offset, size)
}

test "a range reads only the source bytes that are in it" {
  var ranges = Ranges(cat_patch()), device = Device { source: "a cat" }
  expect ranges.on(edit device, 1, 6) == "at...h".bytes
  expect device.calls == [:read(3, 2)]
}

test "a range of added bytes, or an empty one at the end, reads nothing" {
  var ranges = Ranges(cat_patch()), device = Device { source: "a cat" }
  expect ranges.on(edit device, 7, 4) == "ahah".bytes
  expect ranges.on(edit device, 12, 0) == []
  expect device.calls == []
}

test "a range past the end is refused before any read" {
  var ranges = Ranges(cat_patch()), device = Device { source: "a cat" }
  (offset, size) = each((10, 3), (13, 0), (0, 13), (Size.largest(), Size.largest()))
  expect ranges.on(edit device, offset, size) fails :past_end(12)
  expect device.calls == []
}

test "another version is refused first" {
  var ranges = Ranges(cat_patch()), device = Device { source: copy each("a cow", "a cat!").bytes }
  (offset, size) = each((1, 6), (7, 4), (12, 0), (10, 3), (13, 0))
  expect ranges.on(edit device, offset, size) fails :wrong_source
  expect device.calls == []
}

test "a read that fails or is short is the last, and the range can be read again" {
  patch = patch_of("a cat", [:source_copy(2, 3), :source_copy(0, 2), :output_copy(5, 5)])
  call = each(0..2)
  var ranges = Ranges(patch), broken = Device { source: "a cat", fault: :fails_at(call) }
  expect ranges.on(edit broken, 5, 5) fails :read_failed(cause) and cause == Unplugged { call }
  expect broken.calls.size == call + 1

  var short = Device { source: "a cat", fault: :short_at(call) }
  expect ranges.on(edit short, 5, 5) fails :short_read(offset) and offset == [2, 0][call]
  expect short.calls.size == call + 1
  expect ranges.on(edit short, 5, 5) == "cata ".bytes
}

test "the end of the largest target takes no longer than its start" {
  delta = delta_of(3, [:source_copy(0, 3), :literal("de"), :output_copy(5, (1 << 56) - 5)])
  patch = Patch { source_digest: Version.of("abc").digest, target_digest: [0; 32], delta }
  var ranges = Ranges(patch), device = Device { source: "abc" }
  expect ranges.on(edit device, (1 << 56) - 8, 8) == "deabcdea".bytes
}

fn check_ranges(steps: [Step], source_size: Size, places: [Place]) {
  source = every_byte[..source_size]
  pieces = pieces_of(steps, source_size)
  var ranges = Ranges(patch_of(source, pieces))
  check_stretches(pieces, source_size, places, (edit device, start, size) => {
    ranges.on(edit device, start, size)
  })
}

test "ranges match the plain model" (steps: List<Step>, size: Small, places: List<Place>) {
  check_ranges(steps, size, places)
}

test "so do those of a long patch of copies" (seed: u32, places: List<Place>) {
  check_ranges(chain_of_copies(seed).flatten(), 100, places)
}
