import ./delta { Piece }
import ./samples {
  Small, Step, chain_of_copies, delta_of, every_byte, piece_count, pieces_of, plain_apply,
  swelling_pair,
}

fn flattened(source_size: Size, chain: [List<Piece>]) -> Delta {
  var forest = Forest(source_size)
  var tree = forest.source()
  for pieces in chain {
    tree = forest.apply(delta_of(forest.size(tree), pieces), tree)
  }

  flatten(forest, tree)
}

fn check_flattened(source: [u8], chain: [List<Step>]) {
  var version = copy source, patches = List<List<Piece>>()
  for steps in chain {
    patches.push(pieces_of(steps, version.size))
    version = plain_apply(patches[patches.size - 1], version)
  }

  delta = flattened(source.size, patches)
  expect plain_apply(delta.pieces(), source) == version
  expect literal_size(delta.pieces()) <= patches.sum(pieces => literal_size(pieces))
}

fn literal_size(pieces: [Piece]) -> Int {
  pieces.sum(piece => if piece is :literal(bytes) { Int(bytes.size) } else { 0 })
}

test "a flattened tree makes the last version" (chain: List<List<Step>>, size: Small) {
  check_flattened(every_byte[..size], chain)
}

test "so does that of a long chain of copies" (seed: u32) {
  check_flattened(every_byte[..100], chain_of_copies(seed))
}

test "a literal's bytes are stored once, however it's cut" {
  cuts: List<Piece> = [:source_copy(2, 4), :run('-', 1), :source_copy(0, 8), :source_copy(1, 6)]
  expect flattened(0, [[:literal("abcdefgh")], cuts]).pieces() == [
    :literal("cdef"),
    :run('-', 1),
    :literal("ab"),
    :output_copy(7, 4),
    :literal("gh"),
    :output_copy(7, 6),
  ]
}

test "a range deep inside an overlapping copy costs one period" {
  repeats: List<Piece> = [:literal("abc"), :output_copy(3, 1 << 50)]
  expect flattened(0, [repeats, [:source_copy(1 << 40, 1 << 45)]]).pieces()
    == [:literal("bca"), :output_copy(3, (1 << 45) - 3)]
}

test "the many trees of a copied range join into one piece" {
  pair = swelling_pair(1 << 30, 400)
  delta = flattened(1 << 30, pair.map(patch => patch.delta.pieces()))

  // The first record has two pieces for each edit, and each of the others has about two of its own.
  expect 2 * delta.piece_count() <= 3 * piece_count(pair)
}
