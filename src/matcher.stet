// Makes a delta from two versions, by finding the target's bytes in the source or earlier in
// itself.
//
// A hash table holds one window from each block of the source, and of the target's new bytes. The
// target is looked up in it at each position, and a hit is then extended in both directions.
import ./delta { Delta }

const window_size = 16

// A match that's found without the table, by guessing where it is, can be this short.
const guess_size = 8

// Blocks have 8 bytes, or more if that would make over 2^24 of them. That keeps the table to 128
// MB.
const min_block_bits = 3
const max_block_count_bits = 24

// How far a match may reach back to replace earlier ones. With no limit, that could be quadratic.
const max_reach_back = 256

// The target's bytes from `start` to `end` are also at `offset`, in the source or in the target.
data Match { start: Size, end: Size, offset: Size, is_in_source: Bool }

type Matcher {
  source: [u8],
  target: [u8],
  block_bits: Size,
  // A slot is 0 if it's empty, and otherwise a block's number plus one. The source's blocks are
  // numbered first, and then the target's.
  slots: List<u32>,
  hash_shift: Size,
  first_target_block: Size,
  matches: List<Match>,
}

pub fn diff(source: [u8], target: [u8]) -> Delta {
  total_bits = u64(source.size + target.size).bit_width()
  diff_by_blocks(source, target, max(min_block_bits, total_bits - max_block_count_bits))
}

fn diff_by_blocks(source: [u8], target: [u8], block_bits: Size) -> Delta {
  slot_bits = u64((source.size + target.size) >> block_bits).bit_width() + 1
  var matcher = Matcher {
    source,
    target,
    block_bits,
    slots: List.filled(1 << slot_bits, u32(0)),
    hash_shift: 64 - slot_bits,
    first_target_block: (source.size >> block_bits) + 1,
    matches: [],
  }

  for at in 0..=source.size - window_size by 1 << block_bits {
    matcher.add_block(hash_at(source, at), at >> block_bits)
  }

  matcher.find_matches()
  to_delta(matcher.matches, source.size, target)
}

inline fn hash_at(bytes: [u8], at: Int) -> u64 {
  first = (bytes.load_le64(at) *% 0x9e37_79b9_7f4a_7c15).rotate_left(29)
  (first ^ bytes.load_le64(at + 8)) *% 0xbf58_476d_1ce4_e5b9
}

// The first block to want a slot keeps it, since in repetitive data that has the longest match.
inline fn Matcher.add_block(edit self, hash: u64, block: Size) {
  edit slot = @slots[Int(hash >> @hash_shift)]
  if slot == 0 { slot = u32(block + 1) }
}

fn Matcher.find_matches(edit self) {
  var at = 0, matched_end = 0, next_block = 0, source_shift = 0
  while at + guess_size <= @target.size {
    while next_block << @block_bits < min(at, @target.size - window_size + 1) {
      @add_block(hash_at(@target, next_block << @block_bits), @first_target_block + next_block)
      next_block += 1
    }

    if @best_match(at, source_shift, max(0, matched_end - max_reach_back)) is some(found) {
      @accept(found)
      if found.is_in_source { source_shift = found.offset - found.start }
      matched_end = found.end
      at = found.end
      next_block = at.ceil_div(1 << @block_bits)
    } else {
      // New data is crossed in longer steps. They're odd, so they still meet every block's phase.
      at += 1 + 2 * min((at - matched_end) >> 8, 7)
    }
  }
}

// Tries carrying on from the last source copy, as after an overwrite, then a run, then the table.
inline fn Matcher.best_match(self, at: Size, source_shift: Int, floor: Size) -> Match? {
  var best = @match_at(at, at + source_shift, true, floor)
  best = longer(best, @match_at(at, at - 1, false, floor))
  if at + window_size > @target.size { return best }

  block = Int(@slots[Int(hash_at(@target, at) >> @hash_shift)]) - 1
  if block < 0 { return best }
  is_in_source = block < @first_target_block
  offset = (if is_in_source { block } else { block - @first_target_block }) << @block_bits
  longer(best, @match_at(at, offset, is_in_source, floor))
}

inline fn longer(a: Match?, b: Match?) -> Match? {
  first = a else return b
  second = b else return a
  if second.end - second.start > first.end - first.start { b } else { a }
}

// The match that goes through `at` and `offset`, if there's one. It starts no earlier than `floor`.
inline fn Matcher.match_at(self, at: Size, offset: Int, is_in_source: Bool, floor: Size) -> Match? {
  other = if is_in_source { @source } else { @target }
  if other.le64(offset) != @target.load_le64(at) { return none }

  ahead = @target[at..].common_prefix(other[offset..]).size
  behind = @target[floor..at].common_suffix(other[..offset]).size
  Match { start: at - behind, end: at + ahead, offset: offset - behind, is_in_source }
}

// Adds a match, in place of any earlier ones that it covers.
fn Matcher.accept(edit self, found: Match) {
  while @matches.last() is some(last) and last.start >= found.start { @matches.pop() }
  overlap = if @matches.last() is some(last) { max(0, last.end - found.start) } else { 0 }
  @matches.push(Match { ..found, start: found.start + overlap, offset: found.offset + overlap })
}

fn to_delta(matches: [Match], source_size: Size, target: [u8]) -> Delta {
  var delta = Delta(source_size)
  for found in matches {
    is_run = not found.is_in_source and found.offset == found.start - 1

    // A run also takes the byte that it repeats, unless a copy has made that.
    start = if is_run { max(found.offset, delta.target_size) } else { found.start }
    delta.append(:literal(target[delta.target_size..start]))
    size = found.end - start
    if found.is_in_source {
      delta.append(:source_copy(found.offset, size))
    } else if is_run {
      delta.append(:run(target[start], size))
    } else {
      delta.append(:output_copy(start - found.offset, size))
    }
  }

  delta.append(:literal(target[delta.target_size..]))
  delta
}
