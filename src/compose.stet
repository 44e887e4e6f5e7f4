// Composes two deltas, by tracing each range that the later one copies back through the earlier.
//
// The version between them, the "middle", is never made. Positions here are in the middle, unless
// they're said to be in the output.
//
// A range that's needed a second time is copied from the output, and not traced again. Without
// that, forty patches that each doubled a file would fold to 2^40 pieces.
import sorted
import ./content { Content }
import ./delta { Delta, Piece }
import ./traced { Facts, Traced }

part proofs/compose

// A range of the middle that's being added to the output. The part before `at` is already there.
// `hops` counts the spans in a row that led straight to this one, each lying in one output copy.
data Span { start: Size, at: Size, end: Size, hops: Size = 0 } where start <= at <= end

// Output copies can refer to one another to any depth, so the work that's left is kept in a list
// and not on the call stack.
type Task = trace(Span) | repeat(distance: Size, size: Size)

type Tracer {
  earlier: read Delta,
  output: Delta,
  traced: Traced,
  tasks: List<Task>,
  last_index: Size = 0,
  steps_left: Size,
  // What the output will be when it's finished.
  target: ProofOnly<Content>,
}

// Returns none if the tracing takes more than `max_steps`. A step adds at most one piece, and a
// fixed amount of memory. Most pairs take one or two for each of their pieces, but deeply nested
// output copies can take the square of that.
pub fn compose(earlier: Delta, later: Delta, max_steps: Size) -> Delta? {
  require earlier.target_size == later.source_size
  claim if result is some(both) {
    both.source_size == earlier.source_size
      and both.target_size == later.target_size
      and both.content() == later.content().after(earlier.content())
  }

  claim never panics except [sorted.SortedMap.count_one_more]
  claim terminates

  spec target = later.content().after(earlier.content())
  var tracer = Tracer {
    earlier,
    output: Delta(earlier.source_size),
    traced: Traced(),
    tasks: [],
    steps_left: max_steps,
    target: proof_only(target),
  }

  for index in 0..later.piece_count() {
    invariant tracer.output.target_size == later.size_before(index)
    invariant tracer.earlier == earlier and tracer.target == target and tracer.is_sound()

    proof later_piece_carries_over(
      later.piece(index),
      later.content(),
      earlier.content(),
      later.size_before(index),
    )
    match later.piece(index) {
      :source_copy(offset, size) => if not tracer.trace(offset, size) { return none }
      piece => tracer.output.append(piece)
    }
  }

  proof delta.fit_decides_content(tracer.output, target)
  take tracer.output
}

// Adds a range of the middle to the output. Returns false if it runs out of steps.
fn Tracer.trace(edit self, start: Size, size: Size) -> Bool {
  proved require @tasks.is_empty() and @is_sound() and @can_trace(start, size, @output.target_size)
  claim if result {
    @has_grown_by(old self, size) and @tasks.is_empty() and @is_sound()
  }

  @advance(new_span(start, size))
  while @tasks.pop() is some(task) {
    invariant @has_grown_by(old self, size) and @is_on_track(0)
    decreases @work_left()

    if @steps_left == 0 { return false }
    match task {
      :trace(span) => @advance(span)
      :repeat(distance, count) => @output.append(:output_copy(distance, count))
    }
  }

  @steps_left > 0
}

fn new_span(start: Size, size: Size) -> Span { Span { start, at: start, end: start + size } }

// Adds the span's pieces to the output, until it ends or meets one that has to be traced further.
fn Tracer.advance(edit self, span: Span) {
  proved require @is_next(span)
  claim @has_grown_by(old self, span.end - span.at) and @is_on_track(0)
  claim @work_left() < (old self).work_left() + weight_of(:trace(span))

  var at = span.at, fresh_end = span.at
  while at < span.end {
    invariant span.at <= at <= span.end and @tasks == old @tasks
    invariant @has_grown_by(old self, at - span.at) and @is_sound()
    decreases span.end - at

    @steps_left = max(@steps_left - 1, 0)
    index = @earlier.index_near(at, @last_index)
    @last_index = index
    var size = min(@earlier.end_of(index), span.end) - at
    piece = @earlier.piece(index).part(at - @earlier.start_of(index), size)
    prove piece.makes(@middle(), at) and piece.size() == size
    proof piece_carries_over(piece, @middle(), at, @target, @output.target_size, at - span.start)

    // A span in one source copy or run is as quick to trace as to look up, so it isn't recorded.
    if size == span.end - span.start and is_self_contained(piece, 0) {
      @output.append(piece)
      return
    }

    if at >= fresh_end {
      match @traced.look_up(at) {
        :fresh(end) => fresh_end = end
        :found(end, output_position) => {
          found_size = min(end, span.end) - at
          if found_size > size or not is_self_contained(piece, at - span.start) {
            @output.append(:output_copy(@output.target_size - output_position, found_size))
            at += found_size
            continue
          }
        }
      }
    }

    if not is_self_contained(piece, at - span.start) {
      size = min(size, fresh_end - at)
      if piece is :output_copy(distance, _) {
        proof weight_grows(span.at, at)
        @defer(Span { ..span, at }, @earlier.start_of(index), distance, size)
        return
      }
    }

    @output.append(piece.part(0, size))
    at += size
  }

  @remember(span.start, span.end)
}

// Whether a piece can go into the output as it is, at no more cost than a copy of it. An output
// copy can if it stays inside the span, since its bytes are then as far back in the output.
inline fn is_self_contained(piece: Piece, span_size_so_far: Size) -> Bool {
  match piece {
    :source_copy(_, _) | :run(_, _) => true
    :output_copy(distance, _) => distance <= span_size_so_far
    :literal(_) => false
  }
}

// Records a range that the output now ends with.
fn Tracer.remember(edit self, start: Size, end: Size) {
  proved require start <= end and end - start <= @output.target_size and @is_sound()
  proved require @middle().matches(start, @target, @output.target_size - (end - start), end - start)
  claim @is_sound()

  if start < end {
    @traced.record(start, end, @output.target_size - (end - start))
  }
}

// Plans the span's next `size` bytes, which are in an output copy that begins at `copy_start`, and
// then the rest of the span. The tasks are pushed last first.
//
// The copy repeats the `distance` bytes before it. At most one period of that pattern is traced,
// in two parts if it wraps around, and the output then repeats itself. So the work doesn't depend
// on the copy's size.
fn Tracer.defer(edit self, span: Span, copy_start: Size, distance: Size, size: Size) {
  require span.at + size <= span.end
  proved require @is_next(span) and size > 0 and 1 <= distance <= copy_start <= span.at
  proved require @middle().repeats(copy_start, span.at + size, distance)
  claim @has_grown_by(old self, span.end - span.at) and @is_on_track(0)
  claim @work_left() < (old self).work_left() + weight_of(:trace(span))

  pattern_start = copy_start - distance
  phase = (span.at - copy_start) % distance
  traced_size = min(size, distance)
  before_wrap = min(traced_size, distance - phase)
  hops = if before_wrap == span.end - span.start { span.hops + 1 } else { 0 }

  proof {
    weight_grows(span.at, span.at + size)
    weight_grows(span.at + size, span.end)
    weight_grows(pattern_start + phase + before_wrap, span.at)
    weight_grows(pattern_start + traced_size - before_wrap, span.at)
  }

  proof pattern_carries_over(
    @middle(),
    @target,
    span.at,
    @output.target_size,
    copy_start,
    distance,
    size,
  )

  // A span is recorded when it's resumed and ends. Recording every hop down a deep nest of copies
  // would take memory for each, and recording none would have later traces walk it all again. So
  // only the 1st, 2nd, 4th, 8th and so on are resumed.
  @remember(span.start, span.at)
  if hops == 0 or hops.is_power_of_two() {
    @tasks.push(:trace(Span { ..span, at: span.at + size }))
  }

  prove @is_on_track(size)
  if size > traced_size { @tasks.push(:repeat(distance, size - traced_size)) }
  prove @is_on_track(traced_size)
  if traced_size > before_wrap {
    @tasks.push(:trace(new_span(pattern_start, traced_size - before_wrap)))
  }

  prove @is_on_track(before_wrap)
  @tasks.push(:trace(Span { ..new_span(pattern_start + phase, before_wrap), hops }))
}
