// Updates one file on disk to another, and picks up where it stopped if it's run again:
// resume_file OLD PATCH NEW. README.md shows this code.
import file_details { metadata, metadata_of }
import io
import patchfold { PartialError, Patch }
import unix { Metadata }

data NotOurs { path: Path, reason: Text }

NotOurs is Shown {
  fn text(self) -> Text { "{@path} can't be the partial file, because {@reason}" }
}

fn resume_file(old_path: Path, patch_path: Path, new_path: Path) {
  patch = patchfold.decode(io.read(patch_path))
  source = io.open(old_path)
  if FileInfo.check_access(new_path, :write) is :failed(reason) and reason is not :missing {
    fail io.error(new_path, reason)
  }

  partial_path: Path = "{new_path}.partial"
  var output = open_partial(partial_path, new_path, [old_path, patch_path, new_path])
  partial = io.open(partial_path)
  append_rest(patch, source, partial, edit output) catch PartialError(error) {
    // Another patch left this file, or a power cut damaged it.
    output.cut_to(if error is :wrong_partial(offset) { offset } else { 0 })
    append_rest(patch, source, partial, edit output)
  }

  output.sync() catch error {
    // Bytes that it lost, even an earlier run's, still read back, and no later sync saves them.
    output.cut_to(0) catch cause {
      if cause.reason is not :changed { io.remove(partial_path) }
    }

    fail error
  }

  // The new file may have been made private meanwhile.
  if metadata(new_path, follow: true) is some(new) and is_more_open(metadata_of(output.file), new) {
    fail io.error(new_path, :changed)
  }

  io.rename(partial_path, new_path)
}

fn append_rest(patch: Patch, source: io.File, partial: io.File, edit output: io.Appender) {
  patchfold.resume(
    patch,
    source.size(),
    (offset, edit bytes) => source.read_at(offset, edit bytes),
    partial.size(),
    (offset, edit bytes) => partial.read_at(offset, edit bytes),
    block => output.add(block),
    block_size: 1 << 20,
    max_size: 64 << 30,
  )
}

// Returns the partial file, locked, with the permissions that the new file should have. `named` has
// all the files that the user named. Only the run that has the lock may change, move or remove it.
fn open_partial(path: Path, new_path: Path, named: [Path]) -> io.Appender {
  loop {
    created = create_if_missing(path, new_path)
    new = metadata(new_path, follow: true)
    output = lock(path) catch error {
      if created is none and error.reason is :denied and remove_read_only(path, new, named) {
        continue
      }

      fail error
    }

    found = metadata_of(output.file)
    if created is some(file) and metadata_of(file).is_same_file(found) {
      // The mode is narrowed if this user can't keep the group. `save_with` refuses then.
      if new is some(wanted) and found.mode != (wanted.mode & 0o777) {
        fail io.error(new_path, :denied)
      }

      return output
    }

    check_leftover(path, found, new, named)
    if adopt(output.file, path, new_path, new) { return output }
    io.remove(path)
  }
}

// A new partial file gets the permissions of the file that it will replace.
fn create_if_missing(path: Path, new_path: Path) -> io.File? {
  io.create_new(path, replacing: new_path) catch io.Error { reason: :exists, .. } { none }
}

// This fails for a link, for anything else but a regular file, and if another run has the lock.
// If another run has just moved the file, this makes a private one.
fn lock(path: Path) -> io.Appender {
  file_details.with_parent(
    path,
    (folder, name) => folder.open_appender(name, wait: 0s, mode: 0o600),
  ) catch io.Error { reason: :denied, .. } {
    // In a folder that can't be listed, it has to go by the path, which would follow a link.
    found = metadata(path, follow: false) else fail io.error(path, :busy)
    if found.kind is :link { fail io.error(path, :link) }
    output = io.open_appender(path, wait: 0s)
    if not metadata_of(output.file).is_same_file(found) { fail io.error(path, :busy) }
    output
  }
}

fn check_leftover(path: Path, found: Metadata, new: Metadata?, named: [Path]) {
  if found.user != Process.user() and found.user != new?.user {
    fail NotOurs { path, reason: "it belongs to another user" }
  }

  if found.links > 1 { fail NotOurs { path, reason: "it has a second name" } }
  for name in named {
    if metadata(name, follow: true) is some(other) and other.is_same_file(found) {
      fail NotOurs { path, reason: "it's the source, the patch or the new file" }
    }
  }
}

// Removes a leftover whose mode shuts out its owner, and returns false if this isn't one.
fn remove_read_only(path: Path, new: Metadata?, named: [Path]) -> Bool {
  found = metadata(path, follow: false) else return false
  if found.kind is not :file or (found.mode & 0o600) == 0o600 { return false }
  check_leftover(path, found, new, named)

  // It can't be locked until it can be opened.
  file_details.chmod(path, 0o600)
  _lock = lock(path)
  io.remove(path)
  true
}

// Gives a leftover the permissions that a new one would have, or returns false if that won't do.
fn adopt(partial: io.File, path: Path, new_path: Path, new: Metadata?) -> Bool {
  found = metadata_of(partial)
  wanted = new else return has_default_permissions(path, found)
  owner = if Process.user() == 0 { wanted.user } else { Process.user() }

  // A chmod wouldn't shut out someone who already has it open.
  if is_more_open(found, wanted) or found.user != owner { return false }
  file_details.copy_permissions(io.open(new_path), partial)
}

// Whether it lets its group or others read or write where the new file doesn't.
fn is_more_open(partial: Metadata, new: Metadata) -> Bool {
  for_both = (new.mode >> 3) & new.mode & 0o7
  allowed = if partial.group == new.group { new.mode } else { for_both * 0o11 }
  (partial.mode & 0o066 & ~allowed) != 0
}

// Whether it has the mode and group that a file would get if it were created there now.
fn has_default_permissions(path: Path, found: Metadata) -> Bool {
  // The only way to read the umask is to set it.
  umask = ProcessControl.umask(0o077)
  _ = ProcessControl.umask(umask)

  // A folder with the set-group-ID bit gives new files its own group.
  var group = Process.group()
  file_details.with_parent(path, (folder, _) => {
    parent = metadata_of(folder)
    if (parent.mode & 0o2000) != 0 { group = parent.group }
  }) catch io.Error { reason: :denied, .. } {}

  found.mode == (0o666 & ~umask) and found.group == group
}

fn main() -> u8 {
  [old_path, patch_path, new_path] = Env.args() else {
    Log.line("usage: resume_file OLD PATCH NEW")
    return 2
  }

  resume_file("{old_path}", "{patch_path}", "{new_path}") catch error {
    Log.line("{error}")
    return 1
  }

  0
}
