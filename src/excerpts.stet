// Saves the parts of a target that far copies will read, as an update makes them.
//
// In a log, a great many copies reach far back, but between them they read little of it. The target
// is divided into pages, and each page has one excerpt, so finding one takes no search.
import ./content { Content }
import ./delta { Delta }

// The target's bytes from `start` up to `end`. The first `saved` of them are in `bytes`, from `at`.
data Excerpt { start: Size = 0, end: Size = 0, saved: Size = 0, at: Size = 0 }

// What an Excerpt takes in memory, besides its bytes.
const excerpt_overhead = 32

type PageSize = Size where it > 0

pub type Excerpts { page_size: PageSize, pages: List<Excerpt>, bytes: List<u8> }

pub fn Excerpts.new() -> Excerpts { Excerpts { page_size: 1, pages: [], bytes: [] } }

// Plans excerpts for all the copies that go back further than `reach`, in about `page_count` pages.
// Returns none if they'd take more than `max_memory` bytes.
pub fn Excerpts.plan(delta: Delta, reach: Size, page_count: Size, max_memory: Int) -> Excerpts? {
  claim every target: Content, source: List<u8> {
    if result is some(excerpts) { excerpts.are_from(target, source) }
  }

  page_size = max(delta.target_size.ceil_div(max(page_count, 1)), 1)
  var pages = List.filled(delta.target_size.ceil_div(page_size), Excerpt {})
  for index in 0..delta.piece_count() {
    :output_copy(distance, size) = delta.piece(index) else continue
    if distance <= reach { continue }

    // A copy that overlaps its output reads only one period from before it.
    start = delta.start_of(index) - distance
    end = start + min(size, distance)
    for page in start / page_size..end.ceil_div(page_size) {
      pages[page].cover(max(start, page * page_size), min(end, (page + 1) * page_size))
    }
  }

  wanted = pages.sum(excerpt => excerpt.end - excerpt.start)
  if wanted + excerpt_overhead * pages.size > max_memory { return none }
  var bytes = List<u8>()
  bytes.reserve(wanted)
  Excerpts { page_size, pages, bytes }
}

inline fn Excerpt.cover(edit self, start: Size, end: Size) {
  @start = if @end == 0 { start } else { min(@start, start) }
  @end = max(@end, end)
}

// Saves what's wanted of the target's next block, which begins at `start`.
pub fn Excerpts.save(edit self, start: Size, block: [u8]) {
  require @pages.is_empty() or start + block.size <= @pages.size * @page_size
  claim every target: Content, source: List<u8> {
    if (old self).are_from(target, source) and target.gives(start, block.size, source, block, 0) {
      @are_from(target, source)
    }
  }

  if @pages.is_empty() { return }
  end = start + block.size
  for page in start / @page_size..end.ceil_div(@page_size) {
    edit excerpt = @pages[page]
    next = excerpt.start + excerpt.saved
    if excerpt.saved == 0 { excerpt.at = @bytes.size }

    // Blocks come in order, so an excerpt that's unfinished is always the last in `bytes`.
    if start <= next < min(end, excerpt.end) and excerpt.at + excerpt.saved == @bytes.size {
      @bytes.extend(block[next - start..min(end, excerpt.end) - start])
      excerpt.saved = @bytes.size - excerpt.at
    }
  }
}

// Returns the saved bytes from a position up to the end of their excerpt. There may be none.
pub inline fn Excerpts.bytes_from(self, position: Size) -> [u8] {
  claim every target: Content, source: List<u8> {
    if @are_from(target, source) { target.gives(position, result.size, source, result, 0) }
  }

  excerpt = @pages.get(position / @page_size) else return []
  skipped = position - excerpt.start
  if 0 <= skipped < excerpt.saved { @bytes[excerpt.at..][skipped..excerpt.saved] } else { [] }
}

// Whether every saved byte is the one that the target has there, given this source.
pub spec fn Excerpts.are_from(self, target: Content, source: [u8]) -> Bool {
  every excerpt in @pages {
    target.gives(excerpt.start, excerpt.saved, source, @bytes, excerpt.at)
  }
}
