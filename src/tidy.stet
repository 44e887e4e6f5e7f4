// Tidies away the fragments that composing leaves, without changing the bytes that a delta makes.
import ./content { Content }
import ./delta { Delta, Piece, copy_repeats, fit_decides_content }

part proofs/tidy

pub fn tidy(delta: Delta) -> Delta {
  claim result.means_the_same_as(delta)
  claim never panics
  claim terminates

  absorb_fragments(simplify(delta))
}

// Rewrites each piece in its most direct form, which lets more of them join their neighbors.
fn simplify(delta: Delta) -> Delta {
  claim result.means_the_same_as(delta)

  var output = Delta(delta.source_size)
  for index in 0..delta.piece_count() {
    invariant output.source_size == delta.source_size
      and output.target_size == delta.size_before(index)
    invariant output.fits(delta.content())

    piece = delta.piece(index)
    match piece {
      :literal(bytes) if bytes.all(byte => byte == bytes[0]) => {
        output.append(:run(bytes[0], bytes.size))
      }
      :output_copy(distance, size) => append_resolved(edit output, distance, size)
      else => output.append(piece)
    }
  }

  proof fit_decides_content(output, delta.content())
  output
}

// Adds an output copy. If all that it reads is one run or one source copy, it's added as that.
fn append_resolved(edit output: Delta, distance: Size, size: Size) {
  proved require output.has_room_for(:output_copy(distance, size)) and size > 0
  claim output.source_size == old output.source_size,
    output.target_size == old output.target_size + size
  claim every target: Content {
    if (old output).fits(target)
        and target.repeats(old output.target_size, output.target_size, distance) {
      output.fits(target)
    }
  }

  pattern_size = min(size, distance)
  original = output.piece_from(output.target_size - distance)
  prove every target: Content {
    if output.fits(target)
        and target.repeats(output.target_size, output.target_size + size, distance) {
      repeats_pattern(target, output.target_size, distance, size)
    }
  } by {
    copy_repeats_pattern(target, output.target_size, distance, size)
  }

  match original {
    _ if original.size() < pattern_size => output.append(:output_copy(distance, size))
    :source_copy(offset, _) if size <= distance => output.append(:source_copy(offset, size))
    :run(byte, _) => output.append(:run(byte, size))
    :literal([byte, ..]) if pattern_size == 1 => output.append(:run(byte, size))
    else => output.append(:output_copy(distance, size))
  }
}

// Spells out the runs and output copies that take no fewer bytes to describe than they make. A
// source copy has to stay however short it is, since its bytes aren't known.
fn absorb_fragments(delta: Delta) -> Delta {
  claim result.means_the_same_as(delta)

  var output = Delta(delta.source_size), bytes = List<u8>()
  for index in 0..delta.piece_count() {
    invariant output.source_size == delta.source_size
      and output.target_size == delta.size_before(index)
    invariant output.fits(delta.content())

    piece = delta.piece(index)

    // A literal takes a byte more than it makes, and saves that for each literal that it joins.
    follows_literal = index > 0 and output.piece(output.piece_count() - 1) is :literal(_)
    precedes_literal = index + 1 < delta.piece_count() and delta.piece(index + 1) is :literal(_)
    literal_cost = 1 + piece.size() - Int(follows_literal) - Int(precedes_literal)

    if literal_cost <= fragment_cost(piece) and spell_out(piece, output, edit bytes) {
      output.append(:literal(bytes))
    } else {
      output.append(piece)
    }
  }

  proof fit_decides_content(output, delta.content())
  output
}

// The bytes that a short run or output copy takes when it's encoded, or 0 for other pieces.
inline fn fragment_cost(piece: Piece) -> Int {
  match piece {
    :run(_, _) => 2
    :output_copy(distance, _) => 1 + u64(distance).bit_width().ceil_div(7)
    :source_copy(_, _) | :literal(_) => 0
  }
}

// Sets `bytes` to what the piece would add to the output. Returns false if they aren't all known.
fn spell_out(piece: Piece, output: Delta, edit bytes: List<u8>) -> Bool {
  proved require output.has_room_for(piece)
  claim if result { bytes.size == piece.size() }
  claim every target: Content {
    if result and output.fits(target) and piece.makes(target, output.target_size) {
      spells(bytes, target, output.target_size)
    }
  }

  bytes.clear()
  match piece {
    :run(byte, size) => bytes.grow_by(size, byte)
    :output_copy(distance, size) => for i in 0..size {
      invariant bytes.size == i

      prove every target: Content {
        if piece.makes(target, output.target_size) {
          target.at(output.target_size + i)
            == target.at(output.target_size - distance + i % distance)
        }
      } by {
        copy_repeats(target, output.target_size, distance, size, i)
      }

      match output.piece_from(output.target_size - distance + i % distance) {
        :run(byte, _) | :literal([byte, ..]) => bytes.push(byte)
        else => return false
      }
    }
    :source_copy(_, _) | :literal(_) => return false
  }

  true
}
