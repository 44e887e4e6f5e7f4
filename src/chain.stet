// Folds a chain of patches into one.
import sorted
import ./compose { compose }
import ./content { Content }
import ./delta { Delta }
import ./flatten { flatten }
import ./forest { Forest }
import ./patch { Patch }
import ./tidy { tidy }

part proofs/chain

// In `broken`, the patch at `index` doesn't start from the version that the one before it makes.
pub type ChainError = empty | broken(index: Size)

ChainError is Shown {
  fn text(self) -> Text {
    match self {
      :empty => "there are no patches to fold"
      :broken(index) => "the patch at index {index} doesn't follow the one before it"
    }
  }
}

pub fn fold(chain: [Patch]) -> Patch fails ChainError {
  claim succeeds == (chain.size > 0 and is_linked(chain))
  claim if fails :empty { chain.size == 0 }
  claim if fails :broken(index) { is_first_gap(chain, index) }
  claim if succeeds { is_composition(result, chain) }
  claim never panics except ["deep recursion", sorted.SortedMap.count_one_more]
  claim terminates

  if chain.is_empty() { fail :empty }
  for index in 1..chain.size {
    if chain[index].source() != chain[index - 1].target() { fail :broken(index) }
  }

  Patch {
    source_digest: chain[0].source_digest,
    target_digest: chain[chain.size - 1].target_digest,
    delta: tidy(compose_all(chain)),
  }
}

// The steps that tracing may take, and the pieces that it may make, for each piece of the patches
// that it composes. Ordinary chains stay well under both.
const steps_per_piece = 8
const results_per_piece = 2

// Composing by halves handles each piece log n times, where one patch at a time would take n.
fn compose_all(chain: [Patch]) -> Delta {
  require chain.size > 0
  proved require is_linked(chain)
  claim stands_for(result, chain)
  claim terminates
  decreases chain.size

  half = chain.size / 2
  proof if half > 0 { splits(chain, half) }
  match chain {
    [only] => only.delta
    [earlier, later] => compose_halves(chain, earlier.delta, later.delta)
    else => compose_halves(chain, compose_all(chain[..half]), compose_all(chain[half..]))
  }
}

// Composes a chain, given what each of its halves composes to. Tracing is nearly always quicker and
// more compact than trees, but its worst case is quadratic, so they take over if it swells.
fn compose_halves(chain: [Patch], earlier: Delta, later: Delta) -> Delta {
  proved require chain.size > 0 and is_linked(chain) and earlier.target_size == later.source_size
  proved require earlier.source_size == chain[0].delta.source_size
    and later.target_size == chain[chain.size - 1].delta.target_size
    and later.content().after(earlier.content()) == content_of(chain)
  claim stands_for(result, chain)

  pieces = piece_count(chain)
  max_steps = min(steps_per_piece * pieces, Size.largest())
  traced = compose(earlier, later, max_steps) else return compose_as_trees(chain)
  if traced.piece_count() <= results_per_piece * pieces { return traced }
  flattened = compose_as_trees(chain)
  if flattened.piece_count() < traced.piece_count() { flattened } else { traced }
}

// Composes a chain from its own patches, with a few nodes for each piece at each level of a tree.
pub fn compose_as_trees(chain: [Patch]) -> Delta {
  require chain.size > 0
  proved require is_linked(chain)
  claim stands_for(result, chain)

  var forest = Forest(chain[0].delta.source_size)
  var version = forest.source()
  spec first = forest.content(version)
  for index, patch in chain {
    invariant if index == 0 {
      forest.content(version) == first and forest.size(version) == forest.source_size
    } else {
      forest.content(version) == content_of(chain[..index])
        and forest.size(version) == chain[index - 1].delta.target_size
    }

    proof if index == 0 { delta.reads_only_its_source(patch.delta, first) }
    version = forest.apply(patch.delta, version)
  }

  flatten(forest, version)
}

fn piece_count(chain: [Patch]) -> Size {
  var count: Size = 0
  for patch in chain {
    count = min(count + patch.delta.piece_count(), Size.largest())
  }

  count
}

// The bytes that the patches' pieces make, one patch after another.
pub spec fn applied(chain: [Patch], source: [u8]) -> [u8] {
  last = chain.last() else return source
  last.made_from(applied(chain[..chain.size - 1], source))
}

// Where each byte of the chain's last version comes from.
pub spec fn content_of(chain: [Patch]) -> Content {
  require chain.size > 0
  decreases chain.size

  last = chain[chain.size - 1].delta.content()
  if chain.size == 1 { last } else { last.after(content_of(chain[..chain.size - 1])) }
}

// Whether a patch names the chain's first and last versions, and takes each byte from where the
// chain does.
pub spec fn is_composition(patch: Patch, chain: [Patch]) -> Bool {
  chain.size > 0
    and patch.source_digest == chain[0].source_digest
    and patch.target_digest == chain[chain.size - 1].target_digest
    and stands_for(patch.delta, chain)
}

spec fn stands_for(delta: Delta, chain: [Patch]) -> Bool {
  chain.size > 0
    and delta.source_size == chain[0].delta.source_size
    and delta.target_size == chain[chain.size - 1].delta.target_size
    and delta.content() == content_of(chain)
}

pub spec fn is_linked(chain: [Patch]) -> Bool {
  every i in 1..chain.size { follows(chain[i - 1], chain[i]) }
}

pub spec fn is_first_gap(chain: [Patch], index: Int) -> Bool {
  0 < index < chain.size
    and is_linked(chain[..index])
    and not follows(chain[index - 1], chain[index])
}

spec fn follows(earlier: Patch, later: Patch) -> Bool {
  earlier.target_digest == later.source_digest
    and earlier.delta.target_size == later.delta.source_size
}
