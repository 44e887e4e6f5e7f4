// The rules that take several calls to state. They're about the functions that callers use.
import ./patchfold { Patch, decode, encode, fold }
import ./src/chain { applied, content_of }

// If each patch applies to the version before it, then the chain folds, and the folded patch
// applies to the first version and gives the last.
pub proof fn folding_matches_applying(patches: [Patch], versions: [List<u8>]) {
  require patches.size > 0, versions.size == patches.size + 1
  claim if every i in 0..patches.size {
    patches[i].apply(versions[i]) returns next and next == versions[i + 1]
  } {
    fold(patches).apply(versions[0]) == versions[patches.size]
  } by {
    steps_make_a_chain(patches, versions)
  }
}

spec fn leads_to(patch: Patch, source: [u8], target: [u8]) -> Bool {
  patch.accepts(source) and patch.made_from(source) == target
}

proof fn steps_make_a_chain(patches: [Patch], versions: [List<u8>]) {
  require versions.size == patches.size + 1
  require every i in 0..patches.size { leads_to(patches[i], versions[i], versions[i + 1]) }
  claim chain.is_linked(patches) and applied(patches, versions[0]) == versions[patches.size]
  decreases patches.size

  if patches.size > 0 {
    steps_make_a_chain(patches[..patches.size - 1], versions[..patches.size])
  }
}

// Each byte in a folded patch's literals and runs is the added byte that the chain leaves at that
// place in the last version. So a byte that was deleted isn't among them.
pub proof fn deleted_bytes_are_gone(patches: [Patch], index: Int) {
  claim if fold(patches) returns folded and 0 <= index < folded.delta.piece_count() {
    last_version = content_of(patches).cells[folded.delta.size_before(index)..]
    match folded.delta.piece(index) {
      :literal(bytes) => every i, byte in bytes { last_version[i] == :added(byte) }
      :run(byte, size) => every i in 0..size { last_version[i] == :added(byte) }
      :source_copy(_, _) | :output_copy(_, _) => true
    }
  }
}

pub proof fn decoding_undoes_encoding(patch: Patch) { claim decode(encode(patch)) == patch }
