// The rules that take several calls to state. They're about the functions that callers use.
import ./patchfold { ApplyError, ChainError, Patch, decode, encode, fold }
import ./src/chain { applied }

// If each patch applies to the version before it, then the chain folds, and the folded patch
// applies to the first version and gives the last.
pub fn apply_folded(patches: [Patch], versions: [List<u8>]) -> List<u8>
    fails ChainError | ApplyError {
  require patches.size > 0, versions.size == patches.size + 1
  claim if every i in 0..patches.size {
    patches[i].apply(versions[i]) returns next and next == versions[i + 1]
  } {
    succeeds and result == versions[patches.size]
  } by {
    steps_make_a_chain(patches, versions)
  }

  fold(patches).apply(versions[0])
}

spec fn leads_to(patch: Patch, source: [u8], target: [u8]) -> Bool {
  patch.accepts(source) and patch.made_from(source) == target
}

proof fn steps_make_a_chain(patches: [Patch], versions: [List<u8>]) {
  require versions.size == patches.size + 1
  require every i in 0..patches.size { leads_to(patches[i], versions[i], versions[i + 1]) }
  claim chain.is_linked(patches) and applied(patches, versions[0]) == versions[patches.size]
  decreases patches.size

  if patches.size > 0 {
    steps_make_a_chain(patches[..patches.size - 1], versions[..patches.size])
  }
}

pub proof fn decoding_undoes_encoding(patch: Patch) { claim decode(encode(patch)) == patch }
