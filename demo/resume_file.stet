// Updates one file on disk to another, and picks up where it stopped if it's run again:
// resume_file OLD PATCH NEW. README.md shows this code.
import io
import patchfold { PartialError, Patch }

fn resume_file(old_path: Path, patch_path: Path, new_path: Path) {
  patch = patchfold.decode(io.read(patch_path))
  source = io.open(old_path)

  // A new partial file gets the permissions of the file that it will replace.
  partial_path: Path = "{new_path}.partial"
  io.create_new(partial_path, replacing: new_path).close() catch io.Error { reason: :exists, .. } {}

  // This locks it, and fails if another run already has.
  var output = io.open_appender(partial_path, wait: 0s)
  partial = io.open(partial_path)
  append_rest(patch, source, partial, edit output) catch PartialError(error) {
    // Another patch left this file, or a power cut damaged it.
    output.cut_to(if error is :wrong_partial(offset) { offset } else { 0 })
    append_rest(patch, source, partial, edit output)
  }

  output.sync()
  io.rename(partial_path, new_path)
}

fn append_rest(patch: Patch, source: io.File, partial: io.File, edit output: io.Appender) {
  patchfold.resume(
    patch,
    source.size(),
    (offset, edit bytes) => source.read_at(offset, edit bytes),
    partial.size(),
    (offset, edit bytes) => partial.read_at(offset, edit bytes),
    block => output.add(block),
    block_size: 1 << 20,
    max_size: 64 << 30,
  )
}

fn main() -> u8 {
  [old_path, patch_path, new_path] = Env.args() else {
    Log.line("usage: resume_file OLD PATCH NEW")
    return 2
  }

  resume_file("{old_path}", "{patch_path}", "{new_path}") catch error {
    Log.line("{error}")
    return 1
  }

  0
}
