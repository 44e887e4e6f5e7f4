// Updates one file on disk to another, and picks up where it stopped if it's run again:
// resume_file OLD PATCH NEW. README.md shows this code.
import file_details { metadata, metadata_of }
import io
import patchfold { PartialError, Patch }
import unix { Metadata }

data NotOurs { path: Text, reason: Text }

NotOurs is Shown {
  fn text(self) -> Text { "{@path} can't be the partial file, because {@reason}" }
}

fn resume_file(old_path: Path, patch_path: Path, new_path: Path) {
  patch = patchfold.decode(io.read(patch_path))
  source = io.open(old_path)

  partial_path: Path = "{new_path}.partial"
  var output = open_partial(partial_path, new_path, [old_path, patch_path, new_path])
  partial = io.open(partial_path)
  append_rest(patch, source, partial, edit output) catch PartialError(error) {
    // Another patch left this file, or a power cut damaged it.
    output.cut_to(if error is :wrong_partial(offset) { offset } else { 0 })
    append_rest(patch, source, partial, edit output)
  }

  output.sync() catch error {
    // Bytes that it lost, even an earlier run's, still read back, and no later sync saves them.
    output.cut_to(0) catch cause {
      if cause.reason is not :changed { io.remove(partial_path) }
    }

    fail error
  }

  io.rename(partial_path, new_path)
}

fn append_rest(patch: Patch, source: io.File, partial: io.File, edit output: io.Appender) {
  patchfold.resume(
    patch,
    source.size(),
    (offset, edit bytes) => source.read_at(offset, edit bytes),
    partial.size(),
    (offset, edit bytes) => partial.read_at(offset, edit bytes),
    block => output.add(block),
    block_size: 1 << 20,
    max_size: 64 << 30,
  )
}

// Returns the partial file, locked. `named` has all the files that the user named.
fn open_partial(path: Path, new_path: Path, named: [Path]) -> io.Appender {
  created = create_if_missing(path, new_path)
  output = lock(path)
  found = metadata_of(output.file)
  if created is some(file) and metadata_of(file).is_same_file(found) { return output }

  check_leftover(output.file.name, found, named)
  output
}

// A new partial file gets the permissions of the file that it will replace.
fn create_if_missing(path: Path, new_path: Path) -> io.File? {
  io.create_new(path, replacing: new_path) catch io.Error { reason: :exists, .. } { none }
}

// This fails for a link, for anything else but a regular file, and if another run has the lock.
fn lock(path: Path) -> io.Appender {
  file_details.with_parent(path, (folder, name) => folder.open_appender(name, wait: 0s))
}

fn check_leftover(name: Str, found: Metadata, named: [Path]) {
  if found.links > 1 { fail NotOurs { path: name, reason: "it has a second name" } }
  for path in named {
    if metadata(path, follow: true) is some(other) and other.is_same_file(found) {
      fail NotOurs { path: name, reason: "it's the source, the patch or the new file" }
    }
  }
}

fn main() -> u8 {
  [old_path, patch_path, new_path] = Env.args() else {
    Log.line("usage: resume_file OLD PATCH NEW")
    return 2
  }

  resume_file("{old_path}", "{patch_path}", "{new_path}") catch error {
    Log.line("{error}")
    return 1
  }

  0
}
