import ./devices { Device, Place, check_stretches }
import ./samples { chain_of_copies, delta_of, edited_records, every_byte, pieces_of, plain_apply }

fn Maker.made(edit self, delta: Delta, edit device: Device, start: Size, size: Size) -> List<u8> {
  var bytes = List.filled(size, u8(0))
  @fill(delta, start, edit bytes, (at, edit into) => device.read(at, edit into))
  bytes
}

test "stretches are the same whenever the trees take over" (seed: u32, places: List<Place>) {
  pieces = pieces_of(chain_of_copies(seed).flatten(), 100)
  delta = delta_of(100, pieces)
  var maker = Maker { hops_left: each(0, 1, 5, 50), trees: none }
  check_stretches(pieces, 100, places, (edit device, start, size) => {
    maker.made(delta, edit device, start, size)
  })
}

test "trees are built for copies that nest deeply, and not for those that don't" {
  count = each(20, 1000)
  delta = edited_records(256, count)
  var maker = Maker(delta), device = Device { source: every_byte[..256] }
  start = delta.target_size - 10
  expect maker.made(delta, edit device, start, 10)
    == plain_apply(delta.pieces(), device.source)[start..]
  expect (maker.trees is not none) == (count == 1000)
}

test "they're also built once many shallow traces have added up" {
  delta = edited_records(256, 20)
  var maker = Maker(delta), device = Device { source: every_byte[..256] }
  for _ in 0..100 {
    _ = maker.made(delta, edit device, delta.target_size - 10, 10)
  }

  expect maker.trees is not none
}
