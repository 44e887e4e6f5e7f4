// Looks after the partial file of resume_file.stet, from opening it to putting it in place.
//
// Anyone who can write to the folder may have left something under its name. So what's there is
// used only if writing to it can change no other file, and shows the bytes to nobody new. Only the
// run that has its lock may change, move or remove it.
import file_details { metadata, metadata_of }
import io
import unix { Metadata }

const root = 0
const owner_read_write = 0o600
const everyone_read_write = 0o666
const all_permissions = 0o777
const set_group_id = 0o2000
const private_umask = 0o077

// `input` reads the bytes that are there, and `output` adds to them or cuts them off.
pub type PartialFile { pub readonly input: io.File, pub output: io.Appender, paths: Paths }

// `named` has all the files that the user named.
data Paths { partial: Path, new: Path, named: List<Path> }

data NotOurs { path: Path, reason: Text }

NotOurs is Shown {
  fn text(self) -> Text { "{@path} can't be the partial file, because {@reason}" }
}

// Opens and locks the partial file for `new_path`, with the permissions that the new file should
// have. It's empty, unless an earlier run left one that can be used. It's never one of the
// `inputs`.
pub fn PartialFile.open(new_path: Path, inputs: [Path]) -> PartialFile {
  if FileInfo.check_access(new_path, :write) is :failed(reason) and reason is not :missing {
    fail io.error(new_path, reason)
  }

  paths = Paths { partial: "{new_path}.partial", new: new_path, named: inputs + [new_path] }
  loop {
    candidate = acquire(paths)
    if candidate.prepare(paths) {
      return PartialFile { input: io.open(paths.partial), output: take candidate.output, paths }
    }

    io.remove(paths.partial)
  }
}

// Makes sure that its bytes are on the disk, and then gives it the new file's name.
pub fn PartialFile.put_in_place(take self) {
  @output.sync() catch error {
    // Bytes that it lost, even an earlier run's, still read back, and no later sync saves them.
    @output.cut_to(0) catch cause {
      if cause.reason is not :changed { io.remove(@paths.partial) }
    }

    fail error
  }

  // The new file may have been made private meanwhile.
  if metadata(@paths.new, follow: true) is some(new)
      and is_more_open(metadata_of(@output.file), new) {
    fail io.error(@paths.new, :changed)
  }

  io.rename(@paths.partial, @paths.new)
}

// A locked file that has the partial file's name, and what the new file was like just before.
data Candidate { output: io.Appender, origin: Origin, new: Metadata? }

// A leftover is `shut_out` if its mode didn't let its owner both read and write.
type Origin = created(found: Metadata) | leftover | shut_out

// Locks the file that has the partial file's name, and creates it first if there's none. It refuses
// a leftover that isn't this program's to change.
fn acquire(paths: Paths) -> Candidate {
  created = create_if_missing(paths)
  new = metadata(paths.new, follow: true)
  output = lock(paths.partial) catch error {
    if created is none and error.reason is :denied and lock_shut_out(paths, new) is some(output) {
      return Candidate { output, origin: :shut_out, new }
    }

    fail error
  }

  found = metadata_of(output.file)
  if created is some(file) and metadata_of(file).is_same_file(found) {
    return Candidate { output, origin: :created(found), new }
  }

  check_leftover(found, new, paths)
  Candidate { output, origin: :leftover, new }
}

// Sees that it has the permissions that the new file should have. Returns false if it can't be
// given those safely, and so has to be replaced.
fn Candidate.prepare(self, paths: Paths) -> Bool {
  match @origin {
    :created(found) => {
      // The mode is narrowed if this user can't keep the group. `save_with` refuses then.
      if @new is some(new) and found.mode != (new.mode & all_permissions) {
        fail io.error(paths.new, :denied)
      }

      true
    }
    :leftover => adopt(@output.file, @new, paths)
    :shut_out => false
  }
}

// A new partial file gets the permissions of the file that it will replace.
fn create_if_missing(paths: Paths) -> io.File? {
  io.create_new(paths.partial, replacing: paths.new) catch io.Error { reason: :exists, .. } { none }
}

// This fails for a link, for anything else but a regular file, and if another run has the lock.
// If another run has just moved the file, this makes a private one.
fn lock(path: Path) -> io.Appender {
  file_details.with_parent(
    path,
    (folder, name) => folder.open_appender(name, wait: 0s, mode: owner_read_write),
  ) catch io.Error { reason: :denied, .. } {
    // In a folder that can't be listed, it has to go by the path, which would follow a link.
    found = metadata(path, follow: false) else fail io.error(path, :busy)
    if found.kind is :link { fail io.error(path, :link) }
    output = io.open_appender(path, wait: 0s)
    if not metadata_of(output.file).is_same_file(found) { fail io.error(path, :busy) }
    output
  }
}

// Locks a leftover whose mode shuts out its owner, and returns none if this isn't one.
fn lock_shut_out(paths: Paths, new: Metadata?) -> io.Appender? {
  found = try metadata(paths.partial, follow: false)
  if found.kind is not :file or (found.mode & owner_read_write) == owner_read_write { return none }
  check_leftover(found, new, paths)

  // It can't be locked until it can be opened.
  file_details.chmod(paths.partial, owner_read_write)
  lock(paths.partial)
}

fn check_leftover(found: Metadata, new: Metadata?, paths: Paths) {
  path = paths.partial
  if found.user != Process.user() and found.user != new?.user {
    fail NotOurs { path, reason: "it belongs to another user" }
  }

  if found.links > 1 { fail NotOurs { path, reason: "it has a second name" } }
  for name in paths.named {
    if metadata(name, follow: true) is some(other) and other.is_same_file(found) {
      fail NotOurs { path, reason: "it's the source, the patch or the new file" }
    }
  }
}

// Gives a leftover the permissions that a new one would have, or returns false if that won't do.
fn adopt(leftover: io.File, new: Metadata?, paths: Paths) -> Bool {
  found = metadata_of(leftover)
  wanted = new else return has_default_permissions(paths.partial, found)
  owner = if Process.user() == root { wanted.user } else { Process.user() }

  // A chmod wouldn't shut out someone who already has it open.
  if is_more_open(found, wanted) or found.user != owner { return false }
  file_details.copy_permissions(io.open(paths.new), leftover)
}

// The bits of a mode that give each kind of access to a file's group, and to everyone else.
table Access | group_bit: Int | others_bit: Int {
  reading    | 0o040          | 0o004
  writing    | 0o020          | 0o002
}

fn Access.for_group(self, file: Metadata) -> Bool { (file.mode & @group_bit) != 0 }
fn Access.for_others(self, file: Metadata) -> Bool { (file.mode & @others_bit) != 0 }

// Whether it lets its group or others read or write where the new file doesn't.
fn is_more_open(partial: Metadata, new: Metadata) -> Bool {
  Access.all.any(access => {
    if partial.group == new.group {
      (access.for_group(partial) and not access.for_group(new))
        or (access.for_others(partial) and not access.for_others(new))
    } else {
      // Anyone whom it lets in may be inside the new file's group, or outside it.
      (access.for_group(partial) or access.for_others(partial))
        and not (access.for_group(new) and access.for_others(new))
    }
  })
}

// Whether it has the mode and group that a file would get if it were created there now.
fn has_default_permissions(path: Path, found: Metadata) -> Bool {
  // The only way to read the umask is to set it.
  umask = ProcessControl.umask(private_umask)
  _ = ProcessControl.umask(umask)

  // A folder with the set-group-ID bit gives new files its own group.
  var group = Process.group()
  file_details.with_parent(path, (folder, _) => {
    parent = metadata_of(folder)
    if (parent.mode & set_group_id) != 0 { group = parent.group }
  }) catch io.Error { reason: :denied, .. } {}

  found.mode == (everyone_read_write & ~umask) and found.group == group
}
