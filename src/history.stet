// Decides which of its output an update keeps, and holds it. A copy from what's kept is many times
// quicker than one that's traced, and never needs the trees.
import ./content { Content }
import ./delta { Delta }
import ./excerpts { Excerpts }

// The memory for each output copy in the patch, besides a few blocks. This ties what's kept to the
// patch's size, however far back a copy reaches.
const bytes_per_copy = 256

// How much of that goes to recent output, if the rest goes to excerpts.
const recent_bytes_per_copy_with_excerpts = 16

// Recent output is dropped in batches, so that each byte is moved once at most. So it grows to this
// many times the distance that it's sure to reach.
const growth = 2

// Smaller pages save fewer bytes that no copy reads, but each takes memory of its own.
const copies_per_page = 2

// What's kept of a target up to some position, which its methods call `end`. `recent` runs up to
// there, and serves every copy that goes back no more than `reach`. The excerpts are from anywhere.
pub type History { reach: Size, recent: List<u8>, excerpts: Excerpts }

// For a caller that hasn't made the target from its start. It's a constant, so no hop builds one.
pub const no_history = History { reach: 0, recent: [], excerpts: Excerpts() }

// Chooses what's worth keeping while this delta's target is made in order.
pub fn History.plan(delta: Delta) -> History {
  claim result.recent_size() == 0
  claim every source: List<u8> { result.is_from(delta.content(), source, 0) }

  var copies = 0, furthest: Size = 0
  for index in 0..delta.piece_count() {
    if delta.piece(index) is :output_copy(distance, _) {
      copies += 1
      furthest = max(furthest, distance)
    }
  }

  // Recent output is quickest, if it serves every copy.
  memory = bytes_per_copy * copies
  max_reach = memory / growth
  if furthest > max_reach and delta.target_size > memory {
    // Excerpts serve every copy too. They're used if they fit in the same memory.
    recent_memory = recent_bytes_per_copy_with_excerpts * copies
    reach = recent_memory / growth
    planned = Excerpts.plan(delta, reach, copies / copies_per_page, memory - recent_memory)
    if take planned is some(excerpts) { return History { reach, recent: [], excerpts } }
  }

  History { reach: min(furthest, max_reach), recent: [], excerpts: Excerpts() }
}

// Keeps what's wanted of the target's next block, which begins at `end`.
pub fn History.add(edit self, end: Size, block: [u8]) {
  claim @recent_size() <= (old self).recent_size() + block.size
  claim every target: Content, source: List<u8> {
    if (old self).is_from(target, source, end) and target.gives(end, block.size, source, block, 0) {
      @is_from(target, source, end + block.size)
    }
  }

  if @recent.size >= growth * @reach { @recent.remove_range(0, @recent.size - @reach) }
  @recent.extend(block)
  @excerpts.save(end, block)
}

// How many of the bytes just before its end it holds.
pub inline fn History.recent_size(self) -> Size { @recent.size }

// Returns the bytes that it holds from a position on, up to the first gap. There may be none.
pub inline fn History.bytes_from(self, position: Size, end: Size) -> [u8] {
  proved require position < end
  claim if end - position <= @recent_size() { result.size == end - position }
  claim every target: Content, source: List<u8> {
    if @is_from(target, source, end) { target.gives(position, result.size, source, result, 0) }
  }

  back = end - position
  if back <= @recent.size { @recent[@recent.size - back..] } else { @excerpts.bytes_from(position) }
}

// Whether every byte that it holds is the one that the target has there, given this source.
pub spec fn History.is_from(self, target: Content, source: [u8], end: Int) -> Bool {
  target.gives(end - @recent.size, @recent.size, source, @recent, 0)
    and @excerpts.are_from(target, source)
}
