// Updates one file on disk to another, and picks up where it stopped if it's run again:
// resume_file OLD PATCH NEW. To use it in your own program, copy partial_file.stet too.
import io
import patchfold { PartialError, Patch }
import ./partial_file { PartialFile }

pub fn resume_file(old_path: Path, patch_path: Path, new_path: Path) {
  patch = patchfold.decode(io.read(patch_path))
  source = io.open(old_path)
  var partial = PartialFile.open(new_path, inputs: [old_path, patch_path])
  append_rest(patch, source, edit partial) catch PartialError(error) {
    // Another patch left this file, or a power cut damaged it.
    partial.output.cut_to(if error is :wrong_partial(offset) { offset } else { 0 })
    append_rest(patch, source, edit partial)
  }

  partial.put_in_place()
}

fn append_rest(patch: Patch, source: io.File, edit partial: PartialFile) {
  patchfold.resume(
    patch,
    source.size(),
    (offset, edit bytes) => source.read_at(offset, edit bytes),
    partial.input.size(),
    (offset, edit bytes) => partial.input.read_at(offset, edit bytes),
    block => partial.output.add(block),
    block_size: 1 << 20,
    max_size: 64 << 30,
  )
}

fn main() -> u8 {
  [old_path, patch_path, new_path] = Env.args() else {
    Log.line("usage: resume_file OLD PATCH NEW")
    return 2
  }

  resume_file("{old_path}", "{patch_path}", "{new_path}") catch error {
    Log.line("{error}")
    return 1
  }

  0
}
