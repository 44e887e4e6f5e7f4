// Remembers which ranges of a version are already in the output, and where.
import sorted { SortedMap }
import ./content { Content }

data Range { end: Size, output_start: Size }

// The ranges are keyed by their starts. They may overlap, but none lies inside another, so they end
// in the order that they start. The last to start at or before a position thus reaches furthest.
pub type Traced {
  ranges: SortedMap<Int, Range>,
  // A stretch that no range touches. Patches mostly copy from front to back, so the next range is
  // usually in it, and then needs no search.
  gap_start: Size,
  gap_end: Size,
}
  claim @ranges.is_valid()
  claim every entry in @ranges.entries() {
    0 <= entry.key < entry.value.end
      and entry.value.output_start + entry.value.end - entry.key <= Size.largest()
  }

// What's known about the bytes from a position up to `end`.
pub type Lookup = found(end: Size, output_position: Size) | fresh(end: Size)

pub fn Traced.new() -> Traced {
  claim every facts: Facts { result.agrees_with(facts) }

  Traced { ranges: SortedMap.new(), gap_start: 0, gap_end: Size.largest() }
}

pub inline fn Traced.look_up(edit self, position: Size) -> Lookup {
  claim @has_looked_up(old self, position, result)

  if @gap_start <= position < @gap_end { :fresh(@gap_end) } else { @search(position) }
}

fn Traced.search(edit self, position: Size) -> Lookup {
  claim @has_looked_up(old self, position, result)

  var before = @ranges.iter().at_most(position).descending()
  if before.next() is some(entry) and position < entry.value.end {
    return :found(entry.value.end, entry.value.output_start + (position - entry.key))
  }

  var after = @ranges.iter().greater_than(position)
  @gap_end = after.next()?.key else Size.largest()
  @gap_start = position
  :fresh(@gap_end)
}

pub fn Traced.record(edit self, start: Size, end: Size, output_start: Size) {
  require start < end
  proved require output_start + end - start <= Size.largest()
  claim every facts: Facts {
    if (old self).agrees_with(facts) and facts.has(start, end, output_start) { @agrees_with(facts) }
  }

  if not (@gap_start <= start and end <= @gap_end) {
    if @look_up(start) is :found(known_end, _) and known_end >= end { return }
    while @first_inside(start, end) is some(key) {
      invariant every facts: Facts {
        if (old self).agrees_with(facts) { @agrees_with(facts) }
      }

      _ = @ranges.remove(key)
    }
  }

  _ = @ranges.put(start, Range { end, output_start })
  if start < @gap_end { @gap_start = max(@gap_start, end) }
}

fn Traced.first_inside(self, start: Size, end: Size) -> Int? {
  var after = @ranges.iter().at_least(start)
  entry = try after.next()
  if entry.value.end <= end { entry.key } else { none }
}

// A version, and an output of which `output_size` bytes have been made.
internal spec data Facts { version: Content, output: Content, output_size: Int }

// Whether a range of the version is in the output that's been made, at `output_start`.
internal spec fn Facts.has(self, start: Int, end: Int, output_start: Int) -> Bool {
  output_start + end - start <= @output_size
    and @version.matches(start, @output, output_start, end - start)
}

internal spec fn Traced.agrees_with(self, facts: Facts) -> Bool {
  every entry in @ranges.entries() {
    facts.has(entry.key, entry.value.end, entry.value.output_start)
  }
}

internal spec fn Traced.has_looked_up(self, before: Traced, position: Int, lookup: Lookup) -> Bool {
  identical(@ranges, before.ranges) and match lookup {
    :fresh(end) => position < end or position == Size.largest()
    :found(end, output_position) => position < end and every facts: Facts {
      if @agrees_with(facts) { facts.has(position, end, output_position) }
    }
  }
}
