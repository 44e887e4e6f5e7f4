// Folds a chain of patches into one.
import ./compose { compose }
import ./delta { Delta }
import ./patch { Patch }
import ./tidy { tidy }

// In `broken`, the patch at `index` doesn't start from the version that the one before it makes.
pub type ChainError = empty | broken(index: Size)

ChainError is Shown {
  fn text(self) -> Text {
    match self {
      :empty => "there are no patches to fold"
      :broken(index) => "the patch at index {index} doesn't follow the one before it"
    }
  }
}

pub fn fold(chain: [Patch]) -> Patch fails ChainError {
  claim succeeds
    == (chain.size > 0 and every i in 1..chain.size { follows(chain[i - 1], chain[i]) })
  claim if succeeds {
    result.source() == chain[0].source() and result.target() == chain[chain.size - 1].target()
  }

  if chain.is_empty() { fail :empty }
  for index in 1..chain.size {
    if chain[index].source() != chain[index - 1].target() { fail :broken(index) }
  }

  Patch {
    source_digest: chain[0].source_digest,
    target_digest: chain[chain.size - 1].target_digest,
    delta: tidy(compose_all(chain)),
  }
}

// Composing by halves handles each piece log n times, where one patch at a time would take n.
fn compose_all(chain: [Patch]) -> Delta {
  require chain.size > 0
  claim result.source_size == chain[0].delta.source_size
  claim result.target_size == chain[chain.size - 1].delta.target_size
  decreases chain.size

  match chain {
    [only] => only.delta
    [earlier, later] => compose(earlier.delta, later.delta)
    else => compose(compose_all(chain[..chain.size / 2]), compose_all(chain[chain.size / 2..]))
  }
}

spec fn follows(earlier: Patch, later: Patch) -> Bool {
  earlier.target_digest == later.source_digest
    and earlier.delta.target_size == later.delta.source_size
}
