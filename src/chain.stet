// Folds a chain of patches into one.
import sorted
import ./compose { compose, compose_within }
import ./content { Content }
import ./delta { Delta }
import ./patch { Patch }
import ./tidy { tidy }

part proofs/chain

// In `broken`, the patch at `index` doesn't start from the version that the one before it makes.
pub type ChainError = empty | broken(index: Size)

ChainError is Shown {
  fn text(self) -> Text {
    match self {
      :empty => "there are no patches to fold"
      :broken(index) => "the patch at index {index} doesn't follow the one before it"
    }
  }
}

pub fn fold(chain: [Patch]) -> Patch fails ChainError {
  claim succeeds == (chain.size > 0 and is_linked(chain))
  claim if fails :empty { chain.size == 0 }
  claim if fails :broken(index) { is_first_gap(chain, index) }
  claim if succeeds { is_composition(result, chain) }
  claim never panics except ["deep recursion", sorted.SortedMap.count_one_more]
  claim terminates

  if chain.is_empty() { fail :empty }
  for index in 1..chain.size {
    if chain[index].source() != chain[index - 1].target() { fail :broken(index) }
  }

  Patch {
    source_digest: chain[0].source_digest,
    target_digest: chain[chain.size - 1].target_digest,
    delta: tidy(compose_all(chain, piece_limit(chain))),
  }
}

// The most pieces that a part of the chain may be composed to, before it's known which of them the
// last version needs. Nearly all parts have about as many as their patches do.
fn piece_limit(chain: [Patch]) -> Size {
  var limit: Size = 0
  for patch in chain {
    limit = min(limit + 2 * patch.delta.piece_count(), Size.largest())
  }

  limit
}

// Composing by halves handles each piece log n times, where one patch at a time would take n.
fn compose_all(chain: [Patch], limit: Size) -> Delta {
  require chain.size > 0
  proved require is_linked(chain)
  claim stands_for(result, chain)
  claim terminates
  decreases chain.size

  half = chain.size / 2
  proof if half > 0 { splits(chain, half) }
  match chain {
    [only] => only.delta
    [earlier, later] => compose(earlier.delta, later.delta)
    else => compose_onto(chain[..half], compose_all(chain[half..], limit), limit)
  }
}

// Composes a part of the chain with all that comes after it. If the part would swell by itself,
// each of its halves goes onto `later` in turn, so that only what the last version needs is traced.
fn compose_onto(part: [Patch], later: Delta, limit: Size) -> Delta {
  require part.size > 0
  proved require is_linked(part) and part[part.size - 1].delta.target_size == later.source_size
  claim result.source_size == part[0].delta.source_size, result.target_size == later.target_size
  claim result.content() == later.content().after(content_of(part))
  claim terminates
  decreases part.size

  if part is [only] { return compose(only.delta, later) }
  if compose_part(part, limit) is some(earlier) { return compose(earlier, later) }
  half = part.size / 2
  proof splits(part, half)
  proof regroups(later.content(), content_of(part[half..]), content_of(part[..half]))
  compose_onto(part[..half], compose_onto(part[half..], later, limit), limit)
}

// Returns none if the result, or one on the way to it, would have more than `limit` pieces.
fn compose_part(part: [Patch], limit: Size) -> Delta? {
  require part.size > 0
  proved require is_linked(part)
  claim if result is some(whole) { stands_for(whole, part) }
  claim terminates
  decreases part.size

  half = part.size / 2
  proof if half > 0 { splits(part, half) }
  match part {
    [only] => only.delta
    [earlier, later] => compose_within(earlier.delta, later.delta, limit)
    else => {
      earlier = try compose_part(part[..half], limit)
      compose_within(earlier, try compose_part(part[half..], limit), limit)
    }
  }
}

// The bytes that the patches' pieces make, one patch after another.
pub spec fn applied(chain: [Patch], source: [u8]) -> [u8] {
  last = chain.last() else return source
  last.made_from(applied(chain[..chain.size - 1], source))
}

// Where each byte of the chain's last version comes from.
pub spec fn content_of(chain: [Patch]) -> Content {
  require chain.size > 0
  decreases chain.size

  last = chain[chain.size - 1].delta.content()
  if chain.size == 1 { last } else { last.after(content_of(chain[..chain.size - 1])) }
}

// Whether a patch names the chain's first and last versions, and takes each byte from where the
// chain does.
pub spec fn is_composition(patch: Patch, chain: [Patch]) -> Bool {
  chain.size > 0
    and patch.source_digest == chain[0].source_digest
    and patch.target_digest == chain[chain.size - 1].target_digest
    and stands_for(patch.delta, chain)
}

spec fn stands_for(delta: Delta, chain: [Patch]) -> Bool {
  chain.size > 0
    and delta.source_size == chain[0].delta.source_size
    and delta.target_size == chain[chain.size - 1].delta.target_size
    and delta.content() == content_of(chain)
}

pub spec fn is_linked(chain: [Patch]) -> Bool {
  every i in 1..chain.size { follows(chain[i - 1], chain[i]) }
}

pub spec fn is_first_gap(chain: [Patch], index: Int) -> Bool {
  0 < index < chain.size
    and is_linked(chain[..index])
    and not follows(chain[index - 1], chain[index])
}

spec fn follows(earlier: Patch, later: Patch) -> Bool {
  earlier.target_digest == later.source_digest
    and earlier.delta.target_size == later.delta.source_size
}
