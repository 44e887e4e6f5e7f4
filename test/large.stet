// Runs the package on inputs that are too large for the other tests, through its public names only.
import patchfold { Delta, Patch, Piece, Version }
import random { Rng }
import ./fixtures { records_changed_by }

fn main() {
  var rng = random.new(1)
  tangled_chain(edit rng)
  large_file(edit rng)
  last_of_many_records(edit rng)
}

// Forty patches of thousands of pieces each, whose copies come from anywhere and often overlap.
fn tangled_chain(edit rng: Rng) {
  first = rng.bytes(1 << 20)
  var version = copy first, chain = List<Patch>()
  for _ in 0..40 {
    var delta = Delta(version.size), next = List<u8>()
    while next.size < first.size {
      size = rng.between(1, 600)
      new_bytes = rng.bytes(size % 9)
      piece: Piece = match rng.below(10) {
        0 => :literal(new_bytes)
        1 => :run(u8(size % 3), size % 20)
        2 if next.size > 0 => :output_copy(rng.between(1, min(next.size, 50)), size / 8)
        3 | 4 if next.size > 0 => :output_copy(rng.between(1, next.size), size)
        else => :source_copy(rng.below(version.size - size), size)
      }

      delta.add(piece)
      make_bytes(piece, version, edit next)
    }

    source_digest = Version.of(version).digest
    chain.push(Patch { source_digest, target_digest: Version.of(next).digest, delta })
    version = next
  }

  // It folds to 132,321 bytes today. The limit is close, so that a loss of compactness is noticed.
  check_fold(chain, first, version, max_size: 135_000)
}

fn make_bytes(piece: Piece, source: [u8], edit target: List<u8>) {
  match piece {
    :source_copy(offset, size) => target.extend(source[offset..offset + size])
    :output_copy(distance, size) => for _ in 0..size { target.push(target[target.size - distance]) }
    :run(byte, size) => target.grow_by(size, byte)
    :literal(bytes) => target.extend(bytes)
  }
}

// At this size, `diff` uses larger blocks.
fn large_file(edit rng: Rng) {
  first = rng.bytes(80 << 20)
  second = concat([first[12_345_678..], "added", first[..12_345_678]])
  third = concat([second[..1001], second[2002..]])
  chain = [patchfold.diff(first, second), patchfold.diff(second, third)]
  check_fold(chain, first, third, max_size: 110)
}

// Each record is a copy of the one before with a byte changed, and the next patch keeps the last.
fn last_of_many_records(edit rng: Rng) {
  size = 1 << 16
  first = rng.bytes(size)
  var last = copy first
  records = records_changed_by(size, 40_001, () => {
    at = rng.below(size)
    last[at] = u8(rng.below(256))
    (at, last[at])
  })

  var kept = Delta(records.target_size)
  kept.add(:source_copy(records.target_size - size, size))

  // The version between them has 2.6 GB, so its digest is made up.
  chain = [
    Patch { source_digest: Version.of(first).digest, target_digest: [0; 32], delta: records },
    Patch { source_digest: [0; 32], target_digest: Version.of(last).digest, delta: kept },
  ]

  start = Clock.monotonic()
  check_fold(chain, first, last, max_size: 80_000)
  if Clock.monotonic() - start > 20s { panic("folding took far longer than it should") }
}

fn check_fold(chain: [Patch], first: [u8], last: [u8], max_size: Size) {
  download = patchfold.encode(patchfold.fold(chain))
  if patchfold.decode(download).apply(first) != last { panic("the bytes are wrong") }

  chain_size = chain.sum(patch => Int(patchfold.encode(patch).size))
  Console.print("{chain.size} patches of {chain_size} bytes fold to {download.size}")
  if download.size >= chain_size { panic("the folded patch is no smaller than the chain") }
  if download.size > max_size { panic("the folded patch is less compact than it was") }
}
