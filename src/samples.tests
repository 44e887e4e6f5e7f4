// What the tests share: a plain model of a delta, and deltas that are made up from generated steps.
import random
import ../test/fixtures { records_changed_by, reversing, unnamed }
import ./delta { Delta, Piece }
import ./patch { Patch, Version }

// Says what pieces mean, a byte at a time.
pub fn plain_apply(pieces: [Piece], source: [u8]) -> List<u8> {
  var target = List<u8>()
  for piece in pieces {
    match piece {
      :source_copy(offset, size) => for i in 0..size { target.push(source[offset + i]) }
      :output_copy(distance, size) => for _ in 0..size {
        target.push(target[target.size - distance])
      }
      :run(byte, size) => for _ in 0..size { target.push(byte) }
      :literal(bytes) => for byte in bytes { target.push(byte) }
    }
  }

  target
}

pub fn delta_of(source_size: Size, pieces: [Piece]) -> Delta {
  var delta = Delta(source_size)
  for piece in pieces { delta.add(piece) }
  delta
}

// With few values, pieces often adjoin and overlap.
pub type Small = Int where 0 <= it < 24
pub type Letter = u8 where 'a' <= it <= 'c'

pub type Step =
  | source_copy(place: u8, size: Small)
  | output_copy(place: u8, size: Small)
  | run(letter: Letter, size: Small)
  | literal(first: u8, size: Small)

pub const every_byte = List.filled_by(256 + 24, i => u8(i % 256))

// Fits each step to the source and to the output so far, so that all the pieces are valid.
pub fn pieces_of(steps: [Step], source_size: Size) -> List<Piece> {
  var pieces = List<Piece>(), made = 0
  for step in steps {
    piece: Piece = match step {
      :source_copy(place, size) => {
        offset = Int(place) % (source_size + 1)
        :source_copy(offset, min(size, source_size - offset))
      }
      :output_copy(_, _) if made == 0 => continue
      :output_copy(place, size) => :output_copy(1 + Int(place) % made, size)
      :run(letter, size) => :run(letter, size)
      :literal(first, size) => :literal(every_byte[first..][..size])
    }

    made += piece.size()
    pieces.push(piece)
  }

  pieces
}

pub fn patch_of(source: [u8], pieces: [Piece]) -> Patch {
  Patch {
    source_digest: Version.of(source).digest,
    target_digest: Version.of(plain_apply(pieces, source)).digest,
    delta: delta_of(source.size, pieces),
  }
}

// Generated chains soon lose their early bytes. These are mostly copies, so traces go a long way.
pub fn chain_of_copies(seed: Int) -> List<List<Step>> {
  var rng = random.new(seed)
  List.filled_by(rng.between(2, 40), _ => List.filled_by(12, _ => random_step(edit rng)))
}

fn random_step(edit rng: random.Rng) -> Step {
  place = u8(rng.below(256))
  size = rng.below(24)
  match rng.below(20) {
    0 => :run(u8('a') + place % 3, size % 5)
    1 => :literal(place, size % 8)
    2..=7 => :output_copy(place, size)
    else => :source_copy(place, size)
  }
}

// How a patch's pieces are chosen: how many in ten are output copies, and how many pieces back
// those may reach.
pub table Tangle | output_copies: Int | reach: Int {
  shuffled       | 0                  | 1
  duplicated     | 3                  | 1000
  nested         | 6                  | 4
}

// Each version has about `size` bytes. Its copies come from anywhere, and often overlap.
pub fn tangled_chain(
  tangle: Tangle,
  seed: Int,
  count: Size,
  pieces: Size,
  size: Size,
) -> List<Patch> {
  var rng = random.new(seed), version_size = size
  mean = size / pieces
  List.filled_by(count, _ => {
    var delta = Delta(version_size)
    while delta.target_size < size {
      length = rng.between(1, 2 * mean)
      choice = rng.below(20)
      if choice < 2 * tangle.output_copies and delta.target_size > 0 {
        delta.add(:output_copy(rng.between(1, min(delta.target_size, tangle.reach * mean)), length))
      } else if choice == 18 {
        delta.add(:literal(rng.bytes(1 + length % 8)))
      } else if choice == 19 {
        delta.add(:run(u8(length % 3), 1 + length % 20))
      } else {
        delta.add(:source_copy(rng.below(version_size - length), length))
      }
    }

    version_size = delta.target_size
    unnamed(delta)
  })
}

pub fn piece_count(chain: [Patch]) -> Int { chain.sum(patch => Int(patch.delta.piece_count())) }

// A patch to follow a chain, which keeps three bytes from the middle of its last version.
pub fn keeping_a_few_bytes(chain: [Patch]) -> Patch {
  size = chain[chain.size - 1].delta.target_size
  unnamed(delta_of(size, [:source_copy(size / 2, 3)]))
}

// A delta that makes records, each a copy of the one before with a byte changed.
pub fn edited_records(source_size: Size, count: Size) -> Delta {
  var rng = random.new(count)
  records_changed_by(source_size, count, () => (rng.between(1, source_size - 2), rng.bytes(1)[0]))
}

// Two patches that tracing alone composes to about count^2 / 4 pieces. The first makes edited
// records, and the second puts them in the opposite order.
pub fn swelling_pair(source_size: Size, count: Size) -> List<Patch> {
  [unnamed(edited_records(source_size, count)), unnamed(reversing(source_size, count))]
}

// README's patch, which makes "cat...hahaha" from "a cat".
pub fn cat_patch() -> Patch {
  patch_of("a cat", [:source_copy(2, 3), :run('.', 3), :literal("ha"), :output_copy(2, 4)])
}

// Its reads and writes alternate, and its last piece is traced back to the source.
pub fn shuffling_patch() -> Patch {
  patch_of("a cat", [:source_copy(2, 3), :run('.', 298), :source_copy(0, 2), :output_copy(303, 3)])
}

// Pieces for a source of 100 bytes, whose copies reach beyond the output that an update keeps.
pub fn far_copies(seed: Int) -> List<Piece> {
  var rng = random.new(seed), pieces: List<Piece> = [:source_copy(0, 100), :output_copy(97, 2000)]
  for _ in 0..6 {
    pieces.push(:literal(every_byte[rng.below(256)..][..3]))
    pieces.push(
      :output_copy(rng.between(1, pieces.sum(piece => Int(piece.size()))), rng.below(3000))
    )
  }

  pieces
}

// Pieces for a source of 100 bytes, which make something like a log. It begins with ten messages,
// each of many pieces. Each later entry repeats one of those, or is the entry before it with a
// scrap from anywhere. `repeats` says how many in ten are of the first kind.
pub fn log_pieces(seed: Int, repeats: Int) -> List<Piece> {
  var rng = random.new(seed), pieces = List<Piece>()
  size = 1000
  for part in 0..100 {
    pieces.push(:source_copy(rng.below(20), 80))
    pieces.push(:output_copy(rng.between(20, part * 100 + 80), 20))
  }

  for entry in 10..300 {
    if rng.below(10) < repeats {
      pieces.push(:literal(every_byte[rng.below(256)..][..10]))
      pieces.push(:output_copy((entry - rng.below(10)) * size, size - 10))
    } else {
      at = rng.below(size - 20)
      pieces.push(:output_copy(size, at))
      pieces.push(:output_copy(rng.between(20, entry * size), 20))
      pieces.push(:output_copy(size, size - at - 20))
    }
  }

  pieces
}
