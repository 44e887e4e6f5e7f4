// Shows that a delta's pieces make exactly one target, and that storing them doesn't change it.
part of delta

// What `Piece.makes` says, of a piece as it's stored.
spec fn Entry.makes(self, target: Content, literals: [u8]) -> Bool {
  every at in @start..@end {
    target.at(at) == match @origin {
      :source(offset) => :original(offset + at - @start)
      :output(distance) => target.at(at - distance)
      :run(byte) => :added(byte)
      :literal(offset) => :added(literals.get(offset + at - @start) else 0)
    }
  }
}

// Which of the first `count` pieces makes the byte at a position.
spec fn Delta.index_of(self, position: Int, count: Int) -> Int {
  require 0 <= count <= @entries.size, 0 <= position < @size_before(count)
  claim 0 <= result < count and @entries[result].start <= position < @entries[result].end
  decreases count

  if @entries[count - 1].start <= position { count - 1 } else { @index_of(position, count - 1) }
}

spec fn Delta.cell_at(self, position: Int) -> Cell {
  decreases max(position, 0)

  if not (0 <= position < @target_size) { return :added(0) }
  entry = @entries[@index_of(position, @entries.size)]
  match entry.origin {
    :source(offset) => :original(offset + position - entry.start)
    :output(distance) => @cell_at(position - distance)
    :run(byte) => :added(byte)
    :literal(offset) => :added(@literals[offset + position - entry.start])
  }
}

proof fn entries_ascend(delta: Delta, first: Int, second: Int) {
  require 0 <= first < second < delta.entries.size
  claim delta.entries[first].end <= delta.entries[second].start
  decreases second

  if first < second - 1 { entries_ascend(delta, first, second - 1) }
}

proof fn one_entry_covers(delta: Delta, index: Int, position: Int) {
  require 0 <= index < delta.entries.size
  require delta.entries[index].start <= position < delta.entries[index].end
  claim position < delta.target_size and delta.index_of(position, delta.entries.size) == index

  found = delta.index_of(position, delta.entries.size)
  if found < index { entries_ascend(delta, found, index) }

  // Nor can it be a later piece.
  if index < found { entries_ascend(delta, index, found) }
}

proof fn content_fits(delta: Delta, target: Content) {
  require target.cells == range_list(0, delta.target_size).map(position => delta.cell_at(position))
  claim delta.fits(target)

  prove every at in 0..delta.target_size { target.at(at) == delta.cell_at(at) }
  prove every index, entry in delta.entries { entry.makes(target, delta.literals) } by {
    prove every at in entry.start..entry.end {
      at < delta.target_size and delta.index_of(at, delta.entries.size) == index
    } by {
      one_entry_covers(delta, index, at)
    }
  }
}

proof fn fit_decides_cell(delta: Delta, a: Content, b: Content, position: Int) {
  require delta.fits(a), delta.fits(b), 0 <= position < delta.target_size
  claim a.at(position) == b.at(position)
  decreases position

  entry = delta.entries[delta.index_of(position, delta.entries.size)]
  if entry.origin is :output(distance) { fit_decides_cell(delta, a, b, position - distance) }
}

// A target that the pieces fit starts with their content.
internal proof fn fit_decides_content(delta: Delta, target: Content) {
  require delta.fits(target), delta.target_size <= target.cells.size
  claim delta.content().cells.is_prefix_of(target.cells)
  claim if delta.target_size == target.cells.size { delta.content() == target }

  prove every at in 0..delta.target_size { delta.content().cells[at] == target.cells[at] } by {
    fit_decides_cell(delta, delta.content(), target, at)
  }
}

proof fn keeps_content(before: Delta, after: Delta, piece: Piece) {
  require after.has_added(before, piece)
  claim before.content().cells.is_prefix_of(after.content().cells)
  claim piece.makes(after.content(), before.target_size)

  fit_decides_content(before, after.content())
}

// Whether an entry says what a piece does.
spec fn Entry.stores(self, piece: Piece, literals: [u8]) -> Bool {
  @end - @start == piece.size() and match piece {
    :source_copy(offset, _) => @origin is :source(stored) and stored == offset
    :output_copy(distance, _) => @origin is :output(stored) and stored == distance
    :run(byte, _) => @origin is :run(stored) and stored == byte
    :literal(bytes) => @origin is :literal(offset) and appears_at(literals, bytes, offset)
  }
}

proof fn more_literals_change_nothing(delta: Delta, literals: [u8], target: Content) {
  require delta.literals.is_prefix_of(literals)
  claim every entry in delta.entries {
    entry.makes(target, literals) == entry.makes(target, delta.literals)
  }
}

spec fn joins(first: Entry, second: Entry, both: Entry) -> Bool {
  both.start == first.start
    and first.end == second.start
    and both.end == second.end
    and both.origin == first.origin
    and adjoin(first, second)
    and if first.origin is :literal(a) and second.origin is :literal(b) {
      a + first.end - first.start == b
    }
}

proof fn appending_adds(before: Delta, after: Delta, piece: Piece, added: Entry) {
  spec last = after.entries.size - 1

  require after.source_size == before.source_size,
    after.target_size == before.target_size + piece.size()
  require before.literals.is_prefix_of(after.literals)
  require added.start == before.target_size, added.stores(piece, after.literals)
  require after.entries == before.entries + [added]
    or (last >= 0
      and before.entries.size == last + 1
      and after.entries[..last] == before.entries[..last]
      and joins(before.entries[last], added, after.entries[last]))

  claim after.has_added(before, piece)

  prove every target: Content {
    after.fits(target) == (before.fits(target) and piece.makes(target, before.target_size))
  } by {
    more_literals_change_nothing(before, after.literals, target)
  }
}

// Every byte of an output copy is one of the `distance` bytes before the copy.
internal proof fn copy_repeats(target: Content, start: Int, distance: Int, size: Int, at: Int) {
  require distance >= 1, 0 <= at < size
  require target.repeats(start, start + size, distance)
  claim target.at(start + at) == target.at(start - distance + at % distance)
  decreases at

  if at >= distance { copy_repeats(target, start, distance, size, at - distance) }
}

// So a copy, together with the period before it, is that period over and over.
internal proof fn copy_repeats_pattern(target: Content, start: Int, distance: Int, size: Int) {
  require distance >= 1, size >= 0, target.repeats(start, start + size, distance)
  claim target.repeats_pattern(start - distance, start + size, distance)

  prove every at in start..start + size {
    target.at(at) == target.at(start - distance + (at - start + distance) % distance)
  } by {
    copy_repeats(target, start, distance, size, at - start)
  }
}

// Whether appending a piece would store it just as `whole` stores its next one.
spec fn Delta.can_copy_next(self, piece: Piece, whole: Delta) -> Bool {
  if not (@is_start_of(whole) and @entries.size < whole.entries.size) { return false }
  next = whole.entries[@entries.size]
  @has_room_for(piece)
    and next.start == @target_size
    and next.stores(piece, whole.literals)
    and (if next.origin is :literal(offset) { offset == @literals.size })
    and (@entries.size == 0 or not adjoin(@entries[@entries.size - 1], next))
}

internal proof fn start_is_whole_or_shorter(delta: Delta, whole: Delta) {
  spec count = delta.piece_count()

  require delta.is_start_of(whole)

  claim count <= whole.piece_count() and delta.target_size == whole.size_before(count)
  claim if count == whole.piece_count() {
    delta == whole
  } else {
    delta.target_size < whole.target_size
  }
}

// Putting a delta after one that leaves its source as it is changes nothing.
internal proof fn reads_only_its_source(delta: Delta, source: Content) {
  require every at in 0..delta.source_size { source.at(at) == :original(at) }
  claim delta.content().after(source) == delta.content()

  spec target = delta.content().after(source)
  prove every at in 0..delta.target_size { target.at(at) == delta.content().at(at) } by {
    cell_is_in_source(delta, at)
  }
}

proof fn cell_is_in_source(delta: Delta, position: Int) {
  require 0 <= position < delta.target_size
  claim if delta.content().at(position) is :original(offset) { 0 <= offset < delta.source_size }
  decreases position

  entry = delta.entries[delta.index_of(position, delta.entries.size)]
  if entry.origin is :output(distance) { cell_is_in_source(delta, position - distance) }
}
