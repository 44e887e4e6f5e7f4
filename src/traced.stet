// Remembers which ranges of a version are already in the output, and where.
import sorted { SortedMap }

data Range { end: Size, output_start: Size }

// The ranges are keyed by their starts. They may overlap, but none lies inside another, so they end
// in the order that they start. The last to start at or before a position thus reaches furthest.
pub type Traced { ranges: SortedMap<Int, Range>, furthest_end: Size }

// What's known about the bytes from a position up to `end`.
pub type Lookup = found(end: Size, output_position: Size) | fresh(end: Size)

pub fn Traced.new() -> Traced { Traced { ranges: SortedMap.new(), furthest_end: 0 } }

pub fn Traced.look_up(self, position: Size) -> Lookup {
  // Most patches copy from front to back, and never need a search.
  if position >= @furthest_end { return :fresh(Size.largest()) }

  var before = @ranges.iter().at_most(position).descending()
  if before.next() is some(entry) and position < entry.value.end {
    return :found(entry.value.end, entry.value.output_start + (position - entry.key))
  }

  var after = @ranges.iter().greater_than(position)
  next = after.next() else panic("a range ends after this position, so one starts after it")
  :fresh(next.key)
}

pub fn Traced.record(edit self, start: Size, end: Size, output_start: Size) {
  require start < end

  if start < @furthest_end {
    if @look_up(start) is :found(known_end, _) and known_end >= end { return }
    while @first_inside(start, end) is some(key) { _ = @ranges.remove(key) }
  }

  _ = @ranges.put(start, Range { end, output_start })
  @furthest_end = max(@furthest_end, end)
}

fn Traced.first_inside(self, start: Size, end: Size) -> Int? {
  var after = @ranges.iter().at_least(start)
  entry = try after.next()
  if entry.value.end <= end { entry.key } else { none }
}
