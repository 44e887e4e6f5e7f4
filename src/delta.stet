// A delta is the list of pieces that make a target from a source. It knows only their sizes.
//
// Every delta is built by `append`, so this is the one place that joins neighboring pieces.
import ./content { Cell, Content }

part proofs/delta

// A stretch of the target, and where its bytes come from.
pub type Piece =
  | source_copy(offset: Size, size: Size)
  // Copies the target's own bytes from `distance` back, one at a time. If the size is more than
  // the distance, the copy overlaps its output and so repeats a pattern.
  | output_copy(distance: Size, size: Size)
  | run(byte: u8, size: Size)
  | literal([u8])

pub type BadPiece = outside_source | outside_output | too_large

BadPiece is Shown {
  fn text(self) -> Text {
    match self {
      :outside_source => "a copy reaches past the end of the source"
      :outside_output => "a copy starts outside the output that comes before it"
      :too_large => "the target would have more than 2^56 bytes"
    }
  }
}

pub inline fn Piece.size(self) -> Size {
  match self {
    :source_copy(_, size) | :output_copy(_, size) | :run(_, size) => size
    :literal(bytes) => bytes.size
  }
}

// What a piece means: whether it makes the target's bytes from `start` on.
pub spec fn Piece.makes(self, target: Content, start: Int) -> Bool {
  every at in start..start + @size() {
    target.at(at) == match self {
      :source_copy(offset, _) => :original(offset + at - start)
      :output_copy(distance, _) => target.at(at - distance)
      :run(byte, _) => :added(byte)
      :literal(bytes) => :added(bytes[at - start])
    }
  }
}

// The piece that makes `size` of this one's bytes, after skipping some.
internal inline fn Piece.part(self, skipped: Size, size: Size) -> Piece {
  require skipped + size <= @size()

  match self {
    :source_copy(offset, _) => :source_copy(offset + skipped, size)
    :output_copy(distance, _) => :output_copy(distance, size)
    :run(byte, _) => :run(byte, size)
    :literal(bytes) => :literal(bytes[skipped..skipped + size])
  }
}

// A piece as it's stored. It makes the target's bytes from `start` up to `end`.
data Entry { start: Size, end: Size, origin: Origin } where start < end

// A literal holds the offset of its bytes in the delta's `literals`.
type Origin = source(offset: Size) | output(distance: Size) | run(byte: u8) | literal(offset: Size)

pub type Delta {
  pub readonly source_size: Size,
  pub readonly target_size: Size,
  entries: List<Entry>,
  literals: List<u8>,
}
  // The pieces cover the target, with no gaps and no overlaps.
  claim @target_size == if @entries.is_empty() { 0 } else { @entries[@entries.size - 1].end }
  claim every i, entry in @entries {
    entry.start == if i == 0 { 0 } else { @entries[i - 1].end }
  }

  // Each piece reads only bytes that exist.
  claim every entry in @entries { is_in_bounds(entry, @source_size, @literals.size) }

  // No two neighbors could be one piece.
  claim every i in 1..@entries.size { not adjoin(@entries[i - 1], @entries[i]) }

  // A literal's bytes follow those of the literal before it.
  claim every i, entry in @entries {
    if entry.origin is :literal(offset) { offset == @entries[..i].sum(each => literal_size(each)) }
  }

  // No literal byte is stored that the target doesn't get.
  claim @literals.size == @entries.sum(entry => literal_size(entry))

Delta is Equal

pub fn Delta.new(source_size: Size) -> Delta {
  Delta { source_size, target_size: 0, entries: [], literals: [] }
}

// Adds a piece at the end of the target, and joins it to the last one if it carries on from it.
// An empty piece adds nothing, and a piece that's refused changes nothing.
pub fn Delta.add(edit self, piece: Piece) fails BadPiece {
  claim if succeeds { @target_size == old @target_size + piece.size() } else { self == old self }
  claim succeeds == (old self).has_room_for(piece)

  // The target gains the piece's bytes, and keeps those that it had.
  claim if succeeds {
    (old self).content().cells.is_prefix_of(@content().cells)
      and piece.makes(@content(), old @target_size)
      and @source_size == old @source_size
  }

  // Adding a delta's pieces in order makes the same delta again.
  claim every whole: Delta {
    if (old self).is_followed_by(piece, whole) {
      succeeds and @is_start_of(whole) and @piece_count() == (old self).piece_count() + 1
    }
  }

  if @fault_in(piece) is some(fault) { fail fault }
  spec before = self
  @append(piece)
  proof keeps_content(before, self, piece)
}

inline fn Delta.fault_in(self, piece: Piece) -> BadPiece? {
  match piece {
    :source_copy(offset, size) if offset + size > @source_size => :outside_source
    :output_copy(distance, _) if distance == 0 or distance > @target_size => :outside_output
    _ if @target_size + piece.size() > Size.largest() => :too_large
    else => none
  }
}

// Does what `add` does, for a piece that only a bug in this package could make invalid.
internal inline fn Delta.append(edit self, piece: Piece) {
  require @fault_in(piece) is none
  claim @has_added(old self, piece)
  claim every whole: Delta {
    if (old self).can_copy_next(piece, whole) {
      @is_start_of(whole) and @entries.size == (old @entries).size + 1
    }
  }

  if piece.size() == 0 { return }
  origin: Origin = match piece {
    :source_copy(offset, _) => :source(offset)
    :output_copy(distance, _) => :output(distance)
    :run(byte, _) => :run(byte)
    :literal(_) => :literal(@literals.size)
  }

  spec before = self
  if piece is :literal(bytes) { @literals.extend(bytes) }
  start = @target_size
  @target_size += piece.size()
  if edit @entries.last() is some(last) and last.is_continued_by(origin) {
    last.end = @target_size
  } else {
    @entries.push(Entry { start, end: @target_size, origin })
  }

  proof appending_adds(before, self, piece, Entry { start, end: @target_size, origin })
}

inline fn Entry.is_continued_by(self, next: Origin) -> Bool {
  match @origin {
    :source(offset) => next is :source(next_offset) and next_offset == offset + (@end - @start)
    :output(_) | :run(_) => next == @origin
    :literal(_) => next is :literal(_)
  }
}

pub inline fn Delta.piece_count(self) -> Size { @entries.size }

pub inline fn Delta.piece(self, index: Int) -> Piece {
  require 0 <= index < @piece_count()
  claim result.is_readable(@source_size, @size_before(index))
  claim 0 < result.size()
    and @size_before(index) + result.size() == @size_before(index + 1) <= @target_size
  claim every target: Content {
    if @fits(target) { result.makes(target, @size_before(index)) }
  }

  entry = @entries[index]
  size = entry.end - entry.start
  match entry.origin {
    :source(offset) => :source_copy(offset, size)
    :output(distance) => :output_copy(distance, size)
    :run(byte) => :run(byte, size)
    :literal(offset) => :literal(@literals[offset..offset + size])
  }
}

pub fn Delta.pieces(self) -> List<Piece> { List.filled_by(@piece_count(), index => @piece(index)) }

// Where in the target a piece starts and ends.
internal inline fn Delta.start_of(self, index: Int) -> Size { @entries[index].start }
internal inline fn Delta.end_of(self, index: Int) -> Size { @entries[index].end }

// Finds the piece that makes a byte of the target.
internal fn Delta.index_at(self, position: Size) -> Size {
  require position < @target_size
  claim @covers(result, position)

  @entries.partition_point(entry => entry.end <= position)
}

// Does what `index_at` does, and is quicker if the piece is the one at `hint` or soon after it.
internal inline fn Delta.index_near(self, position: Size, hint: Size) -> Size {
  proved require position < @target_size
  claim @covers(result, position)

  for index in hint..min(hint + 4, @entries.size) {
    if @entries[index].start <= position < @entries[index].end { return index }
  }

  @index_at(position)
}

// The rest of the piece that makes a byte of the target, from that byte on.
internal inline fn Delta.piece_from(self, position: Size) -> Piece {
  proved require position < @target_size
  claim 0 < result.size() and result.is_readable(@source_size, position)
  claim every target: Content {
    if @fits(target) { result.makes(target, position) }
  }

  index = @index_at(position)
  @piece(index).part(position - @start_of(index), @end_of(index) - position)
}

// The target that the pieces make. It's the only one of its size that they fit.
pub spec fn Delta.content(self) -> Content {
  opaque

  claim result.cells.size == @target_size
  claim @fits(result) by { content_fits(self, result) }

  Content { cells: range_list(0, @target_size).map(position => @cell_at(position)) }
}

// Whether two deltas make the same target from the same source, whatever their pieces are.
internal spec fn Delta.means_the_same_as(self, other: Delta) -> Bool {
  @source_size == other.source_size
    and @target_size == other.target_size
    and @content() == other.content()
}

// Whether the pieces make this target, or the start of it.
internal spec fn Delta.fits(self, target: Content) -> Bool {
  every entry in @entries { entry.makes(target, @literals) }
}

// Whether this is `before` with a piece after it, however that's stored.
internal spec fn Delta.has_added(self, before: Delta, piece: Piece) -> Bool {
  @source_size == before.source_size
    and @target_size == before.target_size + piece.size()
    and every target: Content {
      @fits(target) == (before.fits(target) and piece.makes(target, before.target_size))
    }
}

// Whether a piece reads only bytes that exist, and leaves the target within the format's limit.
internal spec fn Delta.has_room_for(self, piece: Piece) -> Bool {
  @target_size + piece.size() <= 1 << 56 and piece.is_readable(@source_size, @target_size)
}

internal spec fn Piece.is_readable(self, source_size: Int, start: Int) -> Bool {
  match self {
    :source_copy(offset, size) => offset + size <= source_size
    :output_copy(distance, _) => 1 <= distance <= start
    :run(_, _) | :literal(_) => true
  }
}

// Whether the pieces are the first few of another delta's.
internal spec fn Delta.is_start_of(self, whole: Delta) -> Bool {
  @source_size == whole.source_size
    and @entries.is_prefix_of(whole.entries)
    and @literals.is_prefix_of(whole.literals)
}

// Whether a piece is the one that comes after these in another delta.
internal spec fn Delta.is_followed_by(self, piece: Piece, whole: Delta) -> Bool {
  @is_start_of(whole) and @entries.size < whole.entries.size and piece == whole.piece(@entries.size)
}

// Whether the piece at an index makes the byte at a position.
internal spec fn Delta.covers(self, index: Int, position: Int) -> Bool {
  0 <= index < @entries.size and @size_before(index) <= position < @size_before(index + 1)
}

// How many bytes the pieces before this one make.
pub spec fn Delta.size_before(self, index: Int) -> Int {
  if 0 < index <= @entries.size { @entries[index - 1].end } else { 0 }
}

spec fn is_in_bounds(entry: Entry, source_size: Int, literals_size: Int) -> Bool {
  match entry.origin {
    :source(offset) => offset + entry.end - entry.start <= source_size
    :output(distance) => 1 <= distance <= entry.start
    :run(_) => true
    :literal(offset) => offset + entry.end - entry.start <= literals_size
  }
}

// Whether the second piece starts to read just where the first one stopped.
spec fn adjoin(first: Entry, second: Entry) -> Bool {
  match (first.origin, second.origin) {
    (:source(a), :source(b)) => a + first.end - first.start == b
    (:output(a), :output(b)) => first.end - a == second.start - b
    (:run(a), :run(b)) => a == b
    (:literal(_), :literal(_)) => true
    else => false
  }
}

spec fn literal_size(entry: Entry) -> Int {
  if entry.origin is :literal(_) { entry.end - entry.start } else { 0 }
}
