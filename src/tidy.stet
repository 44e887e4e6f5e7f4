// Tidies away the fragments that composing leaves, without changing the bytes that a delta makes.
import leb128
import ./content { Content }
import ./delta { Delta, Piece, copy_repeats, copy_repeats_pattern, fit_decides_content }

part proofs/tidy

pub fn tidy(delta: Delta) -> Delta {
  claim result.means_the_same_as(delta)
  claim never panics
  claim terminates

  absorb_fragments(undo_detours(simplify(delta), delta))
}

// Rewrites each piece in its most direct form, which lets more of them join their neighbors.
fn simplify(delta: Delta) -> Delta {
  claim result.means_the_same_as(delta)

  var output = Delta(delta.source_size)
  for index in 0..delta.piece_count() {
    invariant output.source_size == delta.source_size
      and output.target_size == delta.size_before(index)
    invariant output.fits(delta.content())

    piece = delta.piece(index)
    match piece {
      :literal(bytes) if bytes.all(byte => byte == bytes[0]) => {
        output.append(:run(bytes[0], bytes.size))
      }
      :output_copy(distance, size) => append_resolved(edit output, distance, size)
      else => output.append(piece)
    }
  }

  proof fit_decides_content(output, delta.content())
  output
}

// Adds an output copy. If all that it reads is one run or one source copy, it's added as that.
fn append_resolved(edit output: Delta, distance: Size, size: Size) {
  proved require output.has_room_for(:output_copy(distance, size)) and size > 0
  claim output.source_size == old output.source_size,
    output.target_size == old output.target_size + size
  claim every target: Content {
    if (old output).fits(target)
        and target.repeats(old output.target_size, output.target_size, distance) {
      output.fits(target)
    }
  }

  pattern_size = min(size, distance)
  original = output.piece_from(output.target_size - distance)
  prove every target: Content {
    if output.fits(target)
        and target.repeats(output.target_size, output.target_size + size, distance) {
      target.repeats_pattern(output.target_size - distance, output.target_size + size, distance)
    }
  } by {
    copy_repeats_pattern(target, output.target_size, distance, size)
  }

  match original {
    _ if original.size() < pattern_size => output.append(:output_copy(distance, size))
    :source_copy(offset, _) if size <= distance => output.append(:source_copy(offset, size))
    :run(byte, _) => output.append(:run(byte, size))
    :literal([byte, ..]) if pattern_size == 1 => output.append(:run(byte, size))
    else => output.append(:output_copy(distance, size))
  }
}

// Turns a source copy back into the output copy that it was, if it has joined nothing and takes
// more bytes to encode. It's placed relative to the last source copy, and the next is placed
// relative to it, so a detour to a far part of the source is paid for twice.
fn undo_detours(simplified: Delta, original: Delta) -> Delta {
  proved require simplified.means_the_same_as(original)
  claim result.means_the_same_as(original)

  var output = Delta(original.source_size), source_position: Size = 0
  var current: Size = 0, next_copy: Size = 0
  for index in 0..simplified.piece_count() {
    invariant output.source_size == original.source_size
      and output.target_size == simplified.size_before(index)

    // Both deltas make the same bytes, so each piece can be taken from either.
    invariant output.fits(original.content())

    piece = simplified.piece(index)
    current = original.index_near(output.target_size, current)
    if piece is :source_copy(offset, size) {
      if original.piece(current) is :output_copy(distance, original_size)
          and original_size == size
          and original.start_of(current) == output.target_size {
        next_offset = seek_source_copy(original, current, edit next_copy)
        detour_cost = step_cost(source_position, offset) + step_cost(offset + size, next_offset)
        if number_cost(u64(distance)) + step_cost(source_position, next_offset) < detour_cost {
          output.append(:output_copy(distance, size))
          continue
        }
      }

      source_position = offset + size
    }

    output.append(piece)
  }

  proof fit_decides_content(output, original.content())
  output
}

// Moves `index` on to the first source copy that isn't before `from`, and returns its offset.
fn seek_source_copy(delta: Delta, from: Size, edit index: Size) -> Size? {
  index = max(index, from)
  while index < delta.piece_count() {
    if delta.piece(index) is :source_copy(offset, _) { return offset }
    index += 1
  }

  none
}

// The bytes that it takes to encode a move in the source, or 0 if there's nowhere to go.
inline fn step_cost(from: Size, to: Size?) -> Int {
  if to is some(offset) { number_cost(leb128.zigzag(offset - from)) } else { 0 }
}

inline fn number_cost(number: u64) -> Int { max(number.bit_width().ceil_div(7), 1) }

// Spells out the runs and output copies that take no fewer bytes to describe than they make. A
// source copy has to stay however short it is, since its bytes aren't known.
fn absorb_fragments(delta: Delta) -> Delta {
  claim result.means_the_same_as(delta)

  var output = Delta(delta.source_size), bytes = List<u8>()
  for index in 0..delta.piece_count() {
    invariant output.source_size == delta.source_size
      and output.target_size == delta.size_before(index)
    invariant output.fits(delta.content())

    piece = delta.piece(index)

    // A literal takes a byte more than it makes, and saves that for each literal that it joins.
    follows_literal = index > 0 and output.piece(output.piece_count() - 1) is :literal(_)
    precedes_literal = index + 1 < delta.piece_count() and delta.piece(index + 1) is :literal(_)
    literal_cost = 1 + piece.size() - Int(follows_literal) - Int(precedes_literal)

    if literal_cost <= fragment_cost(piece) and spell_out(piece, output, edit bytes) {
      output.append(:literal(bytes))
    } else {
      output.append(piece)
    }
  }

  proof fit_decides_content(output, delta.content())
  output
}

// The bytes that a short run or output copy takes when it's encoded, or 0 for other pieces.
inline fn fragment_cost(piece: Piece) -> Int {
  match piece {
    :run(_, _) => 2
    :output_copy(distance, _) => 1 + number_cost(u64(distance))
    :source_copy(_, _) | :literal(_) => 0
  }
}

// Sets `bytes` to what the piece would add to the output. Returns false if they aren't all known.
fn spell_out(piece: Piece, output: Delta, edit bytes: List<u8>) -> Bool {
  proved require output.has_room_for(piece)
  claim if result { bytes.size == piece.size() }
  claim every target: Content {
    if result and output.fits(target) and piece.makes(target, output.target_size) {
      spells(bytes, target, output.target_size)
    }
  }

  bytes.clear()
  match piece {
    :run(byte, size) => bytes.grow_by(size, byte)
    :output_copy(distance, size) => for i in 0..size {
      invariant bytes.size == i

      prove every target: Content {
        if piece.makes(target, output.target_size) {
          target.at(output.target_size + i)
            == target.at(output.target_size - distance + i % distance)
        }
      } by {
        copy_repeats(target, output.target_size, distance, size, i)
      }

      match output.piece_from(output.target_size - distance + i % distance) {
        :run(byte, _) | :literal([byte, ..]) => bytes.push(byte)
        else => return false
      }
    }
    :source_copy(_, _) | :literal(_) => return false
  }

  true
}
