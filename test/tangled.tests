// Bounds the memory that folding takes, and the pieces that it produces, on tangled chains.
import sim
import ../src/chain { fold }
import ../src/patch { Patch }
import ../src/samples {
  Tangle, delta_of, keeping_a_few_bytes, piece_count, swelling_pair, tangled_chain,
}
import ./fixtures { unnamed }

// Says where each byte of the last version is from: it's an added byte's value, or 256 plus an
// offset in the first version.
fn origins_of(chain: [Patch]) -> List<Int> {
  var version = List.filled_by(chain[0].delta.source_size, offset => 256 + offset)
  for patch in chain {
    var next = List<Int>()
    for piece in patch.delta.pieces() {
      match piece {
        :source_copy(offset, size) => next.extend(version[offset..offset + size])
        :output_copy(distance, size) => for _ in 0..size { next.push(next[next.size - distance]) }
        :run(byte, size) => next.grow_by(size, Int(byte))
        :literal(bytes) => for byte in bytes { next.push(Int(byte)) }
      }
    }

    version = next
  }

  version
}

// How many pieces it takes if you can see every byte, and always choose the longest piece.
fn greedy_piece_count(origins: [Int]) -> Int {
  var count = 0, at = 0, is_in_literal = false
  while at < origins.size {
    var longest = 1
    is_added = origins[at] < 256
    step = if is_added { 0 } else { 1 }
    while origins.get(at + longest) == origins[at] + step * longest { longest += 1 }
    for earlier in 0..at {
      var size = 0
      while origins.get(at + size) == origins[earlier + size] { size += 1 }
      longest = max(longest, size)
    }

    is_literal = is_added and longest < 4
    if not (is_literal and is_in_literal) { count += 1 }
    is_in_literal = is_literal
    at += if is_literal { 1 } else { longest }
  }

  count
}

test "a tangled chain folds to nearly as few pieces as seeing every byte would give" {
  tangle = each(Tangle.all)
  (count, percent) = each((2, 110), (10, 125), (40, 133))
  var folded = 0, greedy = 0
  for seed in 0..4 {
    chain = tangled_chain(tangle, seed, count, pieces: 50, size: 3000)
    folded += fold(chain).delta.piece_count()
    greedy += greedy_piece_count(origins_of(chain))
  }

  expect 100 * folded <= percent * greedy
}

// This counts all that's allocated, freed or not, so it covers every partial result.
fn check_memory(chain: [Patch], bytes_per_piece: Int) {
  var produced = 0
  allocated = sim.bytes_allocated(() => { produced = fold(chain).delta.piece_count() })
  expect allocated <= bytes_per_piece * (piece_count(chain) + produced)
}

test "a tangled chain takes memory in proportion to its pieces and the result's" {
  chain = tangled_chain(each(Tangle.all), 1, each(2, 10, 40), each(25, 100, 400), 1 << 40)
  check_memory(chain, bytes_per_piece: 256)
}

test "so does one whose last patch throws nearly everything away" {
  var chain = tangled_chain(each(Tangle.all), 2, each(3, 39), each(25, 400), 1 << 40)
  chain.push(keeping_a_few_bytes(chain))
  expect fold(chain).delta.piece_count() <= 3
  check_memory(chain, bytes_per_piece: 256)
}

test "a part of the chain that would swell takes little memory, if the last patch throws it away" {
  size = 1 << 30
  unchanged_before = List.filled(each(0..4), unnamed(delta_of(size, [:source_copy(0, size)])))
  count = each(100, 400)
  all = unnamed(delta_of(count * size, [:source_copy(0, count * size)]))
  var chain = unchanged_before + swelling_pair(size, count) + List.filled(each(0..4), all)
  chain.push(keeping_a_few_bytes(chain))

  // The tracing that's given up counts too. Tracing all of the part would take over 8,000.
  check_memory(chain, bytes_per_piece: 1500)
}
