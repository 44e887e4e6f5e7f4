import ./delta { Delta }
import ./devices { Device, Place, check_stretches }
import ./samples { Small, Step, chain_of_copies, delta_of, pieces_of }

fn unpacked(delta: Delta, edit device: Device, start: Size, size: Size) -> List<u8> {
  var forest = Forest(delta.source_size), bytes = List.filled(size, u8(0))
  source = forest.source()
  tree = forest.apply(delta, source)
  unpack(forest, tree, start, edit bytes, (at, edit into) => device.read(at, edit into))
  bytes
}

fn check_tree(steps: [Step], source_size: Size, places: [Place]) {
  pieces = pieces_of(steps, source_size)
  delta = delta_of(source_size, pieces)
  check_stretches(pieces, source_size, places, (edit device, start, size) => {
    unpacked(delta, edit device, start, size)
  })
}

test "a tree's stretches match the plain model" (
  steps: List<Step>,
  size: Small,
  places: List<Place>,
) {
  check_tree(steps, size, places)
}

test "so do those of a long patch of copies" (seed: u32, places: List<Place>) {
  check_tree(chain_of_copies(seed).flatten(), 100, places)
}

test "a node that comes again is copied, and not read again" {
  var delta = delta_of(3, [:source_copy(0, 3)]), target = copy "abc".bytes
  for _ in 0..14 {
    delta.add(:run('-', 1))
    delta.add(:output_copy(target.size + 1, target.size))
    target = concat([target, "-", target])
  }

  var device = Device { source: "abc" }
  expect unpacked(delta, edit device, 1, target.size - 1) == target[1..]
  expect device.calls.size <= 200  // The target has the source 16,384 times.
}
