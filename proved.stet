// The rules that take several calls to state. They're about the functions that callers use.
import ./patchfold { Patch, fold }
import ./src/chain { content_of }

// Each byte in a folded patch's literals and runs is the added byte that the chain leaves at that
// place in the last version. So a byte that was deleted isn't among them.
pub proof fn deleted_bytes_are_gone(patches: [Patch], index: Int) {
  claim if fold(patches) returns folded and 0 <= index < folded.delta.piece_count() {
    last_version = content_of(patches).cells[folded.delta.size_before(index)..]
    match folded.delta.piece(index) {
      :literal(bytes) => every i, byte in bytes { last_version[i] == :added(byte) }
      :run(byte, size) => every i in 0..size { last_version[i] == :added(byte) }
      :source_copy(_, _) | :output_copy(_, _) => true
    }
  }
}
