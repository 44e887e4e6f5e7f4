// Sets up the resuming example's files, and looks at them afterward.
import file_details { chmod, chown }
import io
import patchfold { Patch }
import system
import ./resume_file { resume_file }

pub type Few = Int where 0 <= it < 16

pub fn cat_patch() -> Patch { patchfold.diff("a cat", "cat...hahaha") }

// Every test starts with this, which saves "old" and "patch", and any other files that it's given.
pub fn save_files(
  source: [u8] = "a cat",
  patch: Patch = cat_patch(),
  new: Str? = none,
  partial: Str? = none,
) {
  io.save("old", source)
  io.save("patch", patchfold.encode(patch))
  if new is some(text) { io.save("new", text) }
  if partial is some(text) { io.save("new.partial", text) }
}

pub fn save_as(path: Path, bytes: [u8], mode: Int, user: Int = 0, group: Int = 0) {
  io.save(path, bytes)
  chown(path, user, group)
  chmod(path, mode)
}

pub fn run_succeeds(old_path: Path = "old", patch_path: Path = "patch") -> Bool {
  resume_file(old_path, patch_path, "new") catch _ { return false }
  true
}

// All that a user could see of a name. A link's bytes are where it leads.
pub data Seen { kind: system.FileKind, mode: Int, user: Int, group: Int, bytes: List<u8> }

pub fn look_at(path: Path) -> Seen? {
  found = try file_details.metadata(path, follow: false)
  bytes: List<u8> = match found.kind {
    :file => io.read(path)
    :link => file_details.link_target(path)
    else => []
  }

  Seen { kind: found.kind, mode: found.mode, user: found.user, group: found.group, bytes }
}

pub fn look_at_all() -> Map<Text, Seen?> {
  Map.of(io.list_names("."), name => (name, look_at("./{name}")))
}

pub fn target_at(mode: Int) -> Seen {
  Seen { kind: :file, mode, user: 0, group: 0, bytes: "cat...hahaha" }
}
