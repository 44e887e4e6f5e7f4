// Checks that deleted bytes are gone, going by where each byte came from and not by its value.
import ../src/chain { compose_as_trees, fold }
import ../src/delta { Delta, Piece }
import ../src/patch { Patch }
import ../src/samples { Small, Step, chain_of_copies, pieces_of }
import ../src/wire { encode }
import ./fixtures { unnamed }

// A chain's added bytes are numbered in order. A run adds one, however long it is.
type Label = original | added(number: Int)

// Applies the chain to labels in place of bytes, and returns the last version's.
fn last_labels(source_size: Size, chain: [List<Step>]) -> List<Label> {
  var version = List.filled(source_size, Label.original), count = 0
  for steps in chain {
    var next = List<Label>()
    for piece in pieces_of(steps, version.size) {
      match piece {
        :source_copy(offset, size) => next.extend(version[offset..offset + size])
        :output_copy(distance, size) => for _ in 0..size { next.push(next[next.size - distance]) }
        :run(_, size) => next.grow_by(size, :added(count))
        :literal(bytes) => for i in 0..bytes.size { next.push(:added(count + i)) }
      }

      count += added_by(piece)
    }

    version = next
  }

  version
}

fn added_by(piece: Piece) -> Size {
  match piece {
    :source_copy(_, _) | :output_copy(_, _) => 0
    :run(_, _) => 1
    :literal(bytes) => bytes.size
  }
}

// The values that deleted bytes are given. The bytes that are kept are all below 128.
const marker: u8 = 0xff
type Disguise = marked | inverted | like_kept_bytes

// Makes the chain's patches, and disguises each added byte that isn't in the last version.
fn disguised(source_size: Size, chain: [List<Step>], disguise: Disguise) -> List<Patch> {
  last = last_labels(source_size, chain)
  var patches = List<Patch>(), version_size = source_size, count = 0
  for steps in chain {
    var delta = Delta(version_size)
    for piece in pieces_of(steps, version_size) {
      match piece {
        // Runs of equal bytes are joined, so a run's value has a say in where pieces are cut.
        :run(byte, size) =>
          delta.add(:run(if last.has(:added(count)) { byte } else { marker }, size))
        :literal(bytes) => delta.add(:literal(List.filled_by(bytes.size, i => {
          if last.has(:added(count + i)) { bytes[i] % 128 } else { hidden(bytes[i], disguise) }
        })))
        else => delta.add(piece)
      }

      count += added_by(piece)
    }

    version_size = delta.target_size
    patches.push(unnamed(delta))
  }

  patches
}

fn hidden(byte: u8, disguise: Disguise) -> u8 {
  match disguise {
    :marked => marker
    :inverted => ~byte
    :like_kept_bytes => byte % 128
  }
}

// `fold` seldom needs trees for chains as small as these, so they're also tried by themselves.
fn check_deleted_bytes_are_gone(source_size: Size, chain: [List<Step>]) {
  check_folded_by(source_size, chain, patches => fold(patches))
  check_folded_by(source_size, chain, patches => unnamed(compose_as_trees(patches)))
}

fn check_folded_by<E>(source_size: Size, chain: [List<Step>], way: fn([Patch]) -> Patch fails E) {
  last = last_labels(source_size, chain)
  folded = way(disguised(source_size, chain, :marked))
  var start = 0
  for piece in folded.delta.pieces() {
    if piece is :run(byte, _) { expect byte != marker }
    if piece is :literal(bytes) { expect not bytes.has(marker) }
    if added_by(piece) > 0 { expect not last[start..start + piece.size()].has(:original) }
    start += piece.size()
  }

  // Nor does a deleted literal leave a trace in the sizes, the offsets or the choice of pieces.
  for disguise in Disguise.all {
    expect encode(way(disguised(source_size, chain, disguise))) == encode(folded)
  }
}

test "deleted bytes are gone" (first: List<Step>, rest: List<List<Step>>, size: Small) {
  check_deleted_bytes_are_gone(size, [first] + rest)
}

test "deleted bytes are gone from a long chain of copies" (seed: u32) {
  check_deleted_bytes_are_gone(100, chain_of_copies(seed))
}

test "a byte is kept if a copy of it is, and is gone if only its equal is" {
  // The first version is "ababccab", of which the last "ab" is a copy of the first.
  chain: List<List<Step>> = [
    [:literal('a', 2), :literal('a', 2), :run('c', 2), :output_copy(5, 2)],
    [:source_copy(6, 2)],
  ]

  patches = disguised(0, chain, :marked)
  expect patches[0].delta.pieces()
    == [:literal(['a', 'b', marker, marker]), :run(marker, 2), :output_copy(6, 2)]
  expect fold(patches).delta.pieces() == [:literal("ab")]
}
