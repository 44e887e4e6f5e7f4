// What claims say about a target's bytes. None of this is built or run.
//
// Folding never sees a source, so a byte is described by where it comes from. A claim in those
// terms holds for every source at once, and says which bytes a patch gives away.

// One byte of a target: the source's byte at an offset, or one that a patch added.
pub spec type Cell = original(offset: Int) | added(byte: u8)

// All the bytes of a target. It can be longer than a real list.
pub spec data Content { cells: List<Cell> }

// Any position is allowed, so that claims needn't repeat the bounds.
pub spec fn Content.at(self, position: Int) -> Cell {
  opaque
  if 0 <= position < @cells.size { @cells[position] } else { :added(0) }
}

// Whether `size` cells from `start` are also in `other`, from `other_start`.
internal spec fn Content.matches(
  self,
  start: Int,
  other: Content,
  other_start: Int,
  size: Int,
) -> Bool {
  every at in other_start..other_start + size { other.at(at) == @at(at - other_start + start) }
}

// Whether each cell from `start` up to `end` is the one `distance` before it.
internal spec fn Content.repeats(self, start: Int, end: Int, distance: Int) -> Bool {
  every at in start..end { @at(at) == @at(at - distance) }
}

// Whether the cells from `start` up to `end` are the first `period` of them, over and over.
internal spec fn Content.repeats_pattern(self, start: Int, end: Int, period: Int) -> Bool {
  require period >= 1

  every at in start..end { @at(at) == @at(start + (at - start) % period) }
}

// What this is in terms of an earlier source, if `earlier` made the source that it reads.
pub spec fn Content.after(self, earlier: Content) -> Content {
  Content {
    cells: @cells.map(cell => if cell is :original(offset) { earlier.at(offset) } else { cell }),
  }
}

// The bytes themselves, given the source. An offset that's outside it gives 0.
pub spec fn Content.bytes(self, source: [u8]) -> [u8] { @cells.map(cell => cell.byte(source)) }

// Whether the `size` cells from `start`, given the source, are the bytes from `at`.
internal spec fn Content.gives(
  self,
  start: Int,
  size: Int,
  source: [u8],
  bytes: [u8],
  at: Int,
) -> Bool {
  0 <= at
    and at + size <= bytes.size
    and every i in at..at + size { bytes[i] == @at(i - at + start).byte(source) }
}

pub spec fn Cell.byte(self, source: [u8]) -> u8 {
  match self {
    :original(offset) => source.get(offset) else 0
    :added(byte) => byte
  }
}
