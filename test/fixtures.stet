// What the tests share with the scripts and the benchmark, which can't import a .tests file.
import patchfold { Delta, Patch }

// A reader of a source that's in memory.
pub fn read_from(source: [u8], offset: Size, edit bytes: [u8]) -> Int {
  require offset + bytes.size <= source.size

  bytes.copy_from(source[offset..offset + bytes.size])
  bytes.size
}

// A patch between versions that never exist, and so have no digests.
pub fn unnamed(take delta: Delta) -> Patch {
  Patch { source_digest: [0; 32], target_digest: [0; 32], delta }
}

// A delta that makes `count` records. The first is the source, and each of the others is a copy of
// the one before with a byte changed. `next_change` gives that byte's offset and its new value.
pub fn records_changed_by(size: Size, count: Size, next_change: fn() -> (Int, u8)) -> Delta {
  var records = Delta(size)
  records.add(:source_copy(0, size))
  for _ in 1..count {
    (at, byte) = next_change()
    records.add(:output_copy(size, at))
    records.add(:literal([byte]))
    records.add(:output_copy(size, size - at - 1))
  }

  records
}

// A delta that puts its source's `count` records in the opposite order.
pub fn reversing(size: Size, count: Size) -> Delta {
  var reversed = Delta(count * size)
  for number in reverse 0..count { reversed.add(:source_copy(number * size, size)) }
  reversed
}
