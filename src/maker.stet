// Makes any stretch of a delta's target, without making what comes before it.
//
// An output copy from before the stretch is traced back to the pieces that made its bytes, unless
// the caller has kept them. That needs no preparing, but takes a hop for each level of nested
// copies. So, as in folding, trees take over if tracing costs too much.
import ./content { Content }
import ./delta { Delta, copy_repeats, copy_repeats_pattern, reads_only_its_source }
import ./forest { Forest, Tree }
import ./history { History, no_history }
import ./patch { repeat_pattern }
import ./reading { ReadError, has_read, read_source }
import ./unpack { unpack }

part proofs/maker

// Tracing may take about as long in all as building the trees would.
const hops_per_piece = 16

// Each nested hop is a recursive call.
const max_nesting = 200

// What's kept from one stretch to the next. It has to be given the same delta each time.
pub type Maker { hops_left: Size, trees: Trees? }

type Trees { forest: Forest, target: Tree }

pub fn Maker.new(delta: Delta) -> Maker {
  claim result.is_for(delta)

  Maker { hops_left: min(hops_per_piece * delta.piece_count(), Size.largest()), trees: none }
}

// Fills `bytes` with the target from `start` on. The source is read straight into them, so no read
// is longer than they are, and none is of a byte that they don't need. `history` is what the caller
// has kept of the target before `start`.
// allow(deep-input): it nests no more than `max_nesting` deep.
pub fn Maker.fill<E>(
  edit self,
  delta: Delta,
  start: Size,
  edit bytes: [u8],
  reader: fn(Size, edit [u8]) -> Int fails E,
  history: History = no_history,
  nesting: Size = 0,
) fails ReadError<E> {
  require start + bytes.size <= delta.target_size
  proved require @is_for(delta) and history.recent_size() <= start
  claim @is_for(delta)
  claim every source: List<u8> {
    if succeeds and has_read(source) and history.is_from(delta.content(), source, start) {
      delta.content().gives(start, bytes.size, source, bytes, 0)
    }
  }

  claim fails == (read_source failed)
  claim before read_source(offset, into) {
    0 < into.size <= (old bytes).size
      and offset + into.size <= delta.source_size
      and read_source never failed
  }

  decreases (start + bytes.size, 0)

  spec target = delta.content()
  var at: Size = 0, index: Size = 0
  while at < bytes.size {
    invariant every source: List<u8> {
      if has_read(source) and history.is_from(target, source, start) {
        target.gives(start, at, source, bytes, 0)
      }
    }

    decreases bytes.size - at

    position = start + at
    index = delta.index_near(position, index)
    skipped = position - delta.start_of(index)
    var size = min(delta.end_of(index) - position, bytes.size - at)
    match delta.piece(index).part(skipped, size) {
      :source_copy(offset, _) => read_source(offset, edit bytes[at..at + size], reader)
      :run(byte, _) => bytes[at..at + size].fill(byte)
      :literal(added) => bytes[at..at + size].copy_from(added)
      :output_copy(distance, _) if distance <= at => {
        proof copy_repeats_pattern(target, position, distance, size)
        repeat_pattern(edit bytes[at - distance..at + size], distance)
      }
      :output_copy(distance, _) => {
        recent_start = start - history.recent_size()
        var earlier: Size = position - distance
        if earlier < recent_start {
          // The copy repeats the `distance` bytes before it, so one hop skips all of its periods.
          back = distance - skipped % distance
          size = min(size, min(back, recent_start - earlier))
          proof hop_lands(target, delta.start_of(index), distance, skipped, size)
          earlier = delta.start_of(index) - back
        }

        kept = history.bytes_from(earlier, start)
        if kept.is_empty() {
          @hop(delta, earlier, edit bytes[at..at + size], reader, nesting)
        } else {
          size = min(size, kept.size)
          bytes[at..at + size].copy_from(kept[..size])
        }
      }
    }

    at += size
  }
}

// Does what `fill` does, for an earlier stretch that a copy reads.
fn Maker.hop<E>(
  edit self,
  delta: Delta,
  start: Size,
  edit bytes: [u8],
  reader: fn(Size, edit [u8]) -> Int fails E,
  nesting: Size,
) fails ReadError<E> {
  proved require @is_for(delta) and start + bytes.size <= delta.target_size
  claim @is_for(delta)
  claim every source: List<u8> {
    if succeeds and has_read(source) { delta.content().gives(start, bytes.size, source, bytes, 0) }
  }

  claim fails == (read_source failed)
  claim before read_source(offset, into) {
    0 < into.size <= (old bytes).size
      and offset + into.size <= delta.source_size
      and read_source never failed
  }

  decreases (start + bytes.size, 1)

  if @trees is none and (@hops_left == 0 or nesting >= max_nesting) { @trees = Trees.of(delta) }
  if @trees is some(trees) {
    unpack(trees.forest, trees.target, start, edit bytes, reader)
  } else {
    @hops_left -= 1
    @fill(delta, start, edit bytes, reader, nesting: nesting + 1)
  }
}

fn Trees.of(delta: Delta) -> Trees {
  claim result.describe(delta)

  var forest = Forest(delta.source_size)
  source = forest.source()
  proof reads_only_its_source(delta, forest.content(source))
  target = forest.apply(delta, source)
  Trees { forest, target }
}

// Whether all that it has kept is about this delta.
pub spec fn Maker.is_for(self, delta: Delta) -> Bool {
  if @trees is some(trees) { trees.describe(delta) } else { true }
}
