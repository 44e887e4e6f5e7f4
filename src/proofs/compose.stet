// Shows that tracing makes the right bytes. The output always fits the start of the target, each
// range that's remembered is really there, and each task that's waiting makes its part of the rest.
part of compose

// Whether it's at the same job, and the output is longer by this many bytes, counting what the
// tasks will add to it.
spec fn Tracer.has_grown_by(self, before: Tracer, size: Int) -> Bool {
  @earlier == before.earlier
    and @target == before.target
    and @output.source_size == before.output.source_size
    and @output.target_size + @tasks.sum(size_of)
      == before.output.target_size + before.tasks.sum(size_of) + size
}

spec fn size_of(task: Task) -> Int {
  match task {
    :trace(span) => span.end - span.at
    :repeat(_, size) => size
  }
}

spec fn Tracer.middle(self) -> Content { @earlier.content() }

spec fn Tracer.planned_size(self) -> Int { @output.target_size + @tasks.sum(size_of) }

// Whether all that's been done so far is right.
spec fn Tracer.is_sound(self) -> Bool {
  @output.source_size == @earlier.source_size
    and @output.fits(@target)
    and @traced.agrees_with(Facts {
      version: @middle(),
      output: @target,
      output_size: @output.target_size,
    })
}

// Whether the tasks are right too, once `pending` more bytes have been added ahead of them.
spec fn Tracer.is_on_track(self, pending: Int) -> Bool {
  @is_sound()
    and @planned_size() + pending <= Size.largest()
    and are_right(@tasks, @middle(), @target, @output.target_size + pending)
}

// Whether the rest of a span is what the output needs next.
spec fn Tracer.is_next(self, span: Span) -> Bool {
  @is_on_track(span.end - span.at)
    and is_right(:trace(span), @middle(), @target, @output.target_size)
}

spec fn Tracer.can_trace(self, start: Int, size: Int, at: Int) -> Bool {
  start + size <= @earlier.target_size
    and at + size <= Size.largest()
    and @middle().matches(start, @target, at, size)
}

// Whether the tasks, from last to first, make the target's bytes from `at` on.
spec fn are_right(tasks: [Task], middle: Content, target: Content, at: Int) -> Bool {
  decreases tasks.size

  next = tasks.last() else return true
  is_right(next, middle, target, at)
    and are_right(tasks[..tasks.size - 1], middle, target, at + size_of(next))
}

// A span's `hops` can't overflow, since each hop leads to a span that ends earlier.
spec fn is_right(task: Task, middle: Content, target: Content, at: Int) -> Bool {
  match task {
    :trace(span) => span.end <= middle.cells.size
      and span.hops + span.end <= Size.largest()
      and span.at - span.start <= at
      and middle.matches(span.start, target, at - (span.at - span.start), span.end - span.start)
    :repeat(distance, size) => 1 <= distance <= at and target.repeats(at, at + size, distance)
  }
}

// A later piece makes the same bytes of the composed target, unless it's one that has to be traced.
internal proof fn later_piece_carries_over(
  piece: Piece,
  later: Content,
  middle: Content,
  start: Int,
) {
  spec target = later.after(middle)

  require piece.makes(later, start), 0 <= start, start + piece.size() <= later.cells.size
  require if piece is :output_copy(distance, _) { distance <= start }

  claim if piece is :source_copy(offset, size) {
    middle.matches(offset, target, start, size)
  } else {
    piece.makes(target, start)
  }
}

// An earlier piece makes the same bytes in the target, if all that it reads of the middle is there.
proof fn piece_carries_over(
  piece: Piece,
  middle: Content,
  from: Int,
  target: Content,
  to: Int,
  behind: Int,
) {
  require piece.makes(middle, from), behind >= 0
  require middle.matches(from - behind, target, to - behind, behind + piece.size())
  claim if not (piece is :output_copy(distance, _) and distance > behind) {
    piece.makes(target, to)
  }
}

// The three steps that `defer` plans make the bytes of an output copy.
proof fn pattern_carries_over(
  middle: Content,
  target: Content,
  from: Int,
  to: Int,
  copy_start: Int,
  distance: Int,
  size: Int,
) {
  spec phase = (from - copy_start) % distance
  spec traced_size = min(size, distance)
  spec before_wrap = min(traced_size, distance - phase)

  require distance >= 1, copy_start <= from, size > 0
  require middle.repeats(copy_start, from + size, distance), middle.matches(from, target, to, size)

  claim middle.matches(copy_start - distance + phase, target, to, before_wrap)
  claim middle.matches(copy_start - distance, target, to + before_wrap, traced_size - before_wrap)
  claim target.repeats(to + traced_size, to + size, distance)

  prove every at in to..to + traced_size {
    target.at(at) == middle.at(copy_start - distance + (from - copy_start + at - to) % distance)
  } by {
    delta.copy_repeats(
      middle,
      copy_start,
      distance,
      from + size - copy_start,
      from - copy_start + at - to,
    )
  }
}

// Tracing ends, since a span only leads to the rest of itself, one repeat, and two spans that lie
// before it. So each byte of the middle is given more weight than those could have together.
spec fn Tracer.work_left(self) -> Int { @tasks.sum(weight_of) }

spec fn weight_of(task: Task) -> Int {
  claim result >= 1 by {
    if task is :trace(span) { weight_grows(span.at, span.end) }
  }

  match task {
    :trace(span) => 1 + weight_before(span.end) - weight_before(span.at)
    :repeat(_, _) => 1
  }
}

spec fn weight_before(position: Int) -> Int {
  claim result >= 0

  if position <= 0 { 0 } else { 3 * weight_before(position - 1) + 4 }
}

proof fn weight_grows(from: Int, to: Int) {
  require 0 <= from <= to
  claim weight_before(from) <= weight_before(to)
  claim if from < to { 3 * weight_before(from) + 4 <= weight_before(to) }
  decreases to

  if from < to { weight_grows(from, to - 1) }
}
