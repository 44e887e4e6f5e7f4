// Links, owners and modes. These tests run the whole example on a simulated disk.
import file_details { chmod, chown, make_hard_link, make_pipe, make_symlink }
import ./files { Few, Seen, look_at, look_at_all, run_succeeds, save_as, save_files, target_at }
import ./resume_file { resume_file }

with partial_file

fn expect_partial_refused(old_path: Path, patch_path: Path) {
  before = look_at_all()
  resume_file(old_path, patch_path, "new") catch error {
    expect "{error}".contains("new.partial")
    expect look_at_all() == before
    return
  }

  panic("it wasn't refused")
}

test "a partial file that's a link, has a second name or isn't a regular file is refused" {
  save_files()
  io.save("notes", "precious")
  if each(false, true) { io.save("new", "what was there") }
  if each(false, true) { chmod("old", 0o444) }
  match each(0..7) {
    0 => make_symlink("notes", "new.partial")
    1 => make_symlink("new", "new.partial")
    2 => make_symlink("nothing", "new.partial")
    3 => make_hard_link("notes", "new.partial")
    4 => make_hard_link("old", "new.partial")
    5 => make_pipe("new.partial", 0o644)
    else => io.make_folders("new.partial")
  }

  expect_partial_refused("old", "patch")
}

test "a partial file that's the source, the patch or the new file is refused" {
  save_files(new: "what was there")
  name = each("old", "patch", "new")
  io.rename("./{name}", "new.partial")
  make_symlink("new.partial", "./{name}")
  expect_partial_refused("old", "patch")
  if name == "old" { expect_partial_refused("new.partial", "patch") }
  if name == "patch" { expect_partial_refused("old", "new.partial") }
}

table Name | path: Path {
  source   | "old"
  patch    | "patch"
  target   | "new"
  partial  | "new.partial"
  notes    | "notes"
}

// Each makes a name, unless that's taken.
type Naming = file(Name) | moved(Name, Name) | link(Name, Name) | hard_link(Name, Name)

fn Naming.make(self) {
  match self {
    :file(name) => io.save_new(name.path, "cat.. is precious")
    :moved(from, to) => io.rename_new(from.path, to.path)
    :link(from, to) => make_symlink(from.path, to.path)
    :hard_link(from, to) => make_hard_link(from.path, to.path)
  }
}

// Whether the partial file is missing, or is a plain file that the user didn't name as another.
fn is_own_partial(inputs: [Path]) -> Bool {
  found = file_details.metadata("new.partial", follow: false) else return true
  found.kind == :file
    and found.links == 1
    and not inputs.any(input => io.is_same_file(input, "new.partial") catch _ { false })
}

test "however names are linked, it changes only the new file and its own partial file" (
  namings: List<Naming>,
) {
  save_files()
  for naming in namings {
    naming.make() catch io.Error { reason: :exists | :missing, .. } {}
  }

  (old_path, patch_path) = each(
    (Name.source.path, Name.patch.path),
    (Name.target.path, Name.patch.path),
    (Name.partial.path, Name.patch.path),
    (Name.source.path, Name.partial.path),
  )

  var expected = look_at_all()
  is_own = is_own_partial([old_path, patch_path, "new"])
  has_succeeded = run_succeeds(old_path, patch_path)

  var seen = look_at_all()
  if has_succeeded {
    made = seen.swap_remove("new") else panic("there's no new file")
    expect made is some(file) and file.kind == :file and file.bytes == "cat...hahaha".bytes
    _ = expected.swap_remove("new")
  }

  if is_own {
    _ = seen.swap_remove("new.partial")
    _ = expected.swap_remove("new.partial")
  }

  expect seen == expected
}

test "the new file keeps its mode, whatever the partial file's was" {
  save_files()
  mode = each(0o600, 0o755)
  save_as("new", "what was there", mode)
  save_as("new.partial", "cat..", 0o644)
  resume_file("old", "patch", "new")
  expect look_at("new") == target_at(mode)
}

test "a stranger's partial file is refused" {
  save_files()
  if each(true, false) { save_as("new", "what was there", 0o600) }
  save_as("new.partial", "cat..", 0o666, user: 1001)
  expect_partial_refused("old", "patch")
}

type Digit = Int where 0 <= it < 8
data Rights { owner: Person, group: Person, digits: (Digit, Digit, Digit) }

fn Rights.mode(self) -> Int { @digits.0 * 64 + @digits.1 * 8 + @digits.2 }

fn Rights.give(self, path: Path, bytes: [u8]) {
  save_as(path, bytes, @mode(), @owner.id, @group.id)
}

// Whether someone who owns neither file may read (4) or write (2) this one.
fn Rights.lets(self, their_group: Person?, bit: Int) -> Bool {
  digit = if their_group == @group { @digits.1 } else { @digits.2 }
  (digit & bit) != 0
}

fn Rights.is_wider_than(self, other: Rights) -> Bool {
  groups: List<Person?> = [none, :root, :alice, :bob]
  groups.any(group => [4, 2].any(bit => @lets(group, bit) and not other.lets(group, bit)))
}

test "the new file gets what a plain save gives it, and no byte goes into a more open file" (
  runner: Person,
  new: Rights?,
  leftover: Rights?,
) {
  become(:root)
  save_files()
  chmod(".", 0o777)
  if new is some(rights) {
    rights.give("new", "what was there")
    rights.give("plain", "what was there")
  }

  // Someone who has opened the leftover can go on reading it, whatever its mode becomes.
  var opened: io.File? = none
  if leftover is some(rights) {
    rights.give("new.partial", "cat..")
    opened = io.open("new.partial")
  }

  before = look_at("new")
  _ = ProcessControl.umask(each(0o022, 0o077))
  become(runner)
  has_succeeded = run_succeeds()
  io.save("plain", "cat...hahaha") catch _ {}

  become(:root)
  seen = look_at("new")
  if not has_succeeded {
    expect seen == before
  } else if runner != :root
      and new is some(rights)
      and leftover?.group == rights.group
      and seen?.group == rights.group.id {
    // The leftover already had the right group, even if this user couldn't give a file that one.
    expect seen == Seen { ..target_at(rights.mode()), user: runner.id, group: rights.group.id }
  } else {
    expect seen == look_at("plain")
  }

  if leftover is some(left) and opened is some(file) {
    is_strangers = left.owner != runner and left.owner != new?.owner
    if is_strangers { expect not has_succeeded }
    if is_strangers or (new is some(rights) and left.is_wider_than(rights)) {
      expect file.read_all() == "cat..".bytes
    }
  }
}

test "a partial file that's no more open than the new one isn't written again" {
  save_files()
  (new_mode, partial_mode) = each((0o600, 0o600), (0o644, 0o600), (0o755, 0o644), (0o644, 0o755))
  save_as("new", "what was there", new_mode)
  save_as("new.partial", "cat..", partial_mode)
  resume_file("old", "patch", "new")
  expect appended() == [".hahaha"]
  expect look_at("new") == target_at(new_mode)
}

test "a run that met a read-only file doesn't stop the next" {
  save_files()
  (read_only, writable) = each((0o444, 0o644), (0o555, 0o755))
  save_as("new", "what was there", read_only)

  // A run has left this if the file became read-only just as it began.
  if each(false, true) { save_as("new.partial", "", read_only) }
  expect resume_file("old", "patch", "new") fails io.Error { reason: :denied, .. }
  expect io.read_text("new") == "what was there"

  chmod("new", writable)
  resume_file("old", "patch", "new")
  expect look_at("new") == target_at(writable)
  expect io.list_names(".") == ["new", "old", "patch"]
}

test "whatever a user's earlier run left, the next succeeds once the new file is writable" (
  new: Rights,
  leftover: (Digit, Digit, Digit)?,
  failing_change: Few,
) {
  user = Person.alice.id
  become(:root)
  save_files()
  new.give("new", "what was there")
  if leftover is some(digits) {
    Rights { owner: :alice, group: :alice, digits }.give("new.partial", "cat..")
  }

  become(:alice)
  Fs.failing_changes = [failing_change]
  _ = run_succeeds()

  Fs.failing_changes = []
  io.remove("new")
  if each(true, false) { io.save("new", "what was there") }
  resume_file("old", "patch", "new")
  expect look_at("new") == Seen { ..target_at(0o644), user, group: user }
  expect io.list_names(".") == ["new", "old", "patch"]
}

test "a folder that can be written but not listed is no different" {
  save_files()
  io.save("notes", "precious")
  make_symlink("notes", "new.partial")
  chmod(".", 0o300)
  expect resume_file("old", "patch", "new") fails io.Error { reason: :link, .. }
  expect io.read_text("notes") == "precious"

  io.rename("notes", "new.partial")
  if each(false, true) { io.remove("new.partial") }
  resume_file("old", "patch", "new")
  expect look_at("new") == target_at(0o644)
}

test "a leftover of a file that's since been removed is refused, until it's removed too" {
  save_files()
  save_as("new.partial", "cat..", 0o644, user: Person.alice.id)
  expect_partial_refused("old", "patch")

  io.remove("new.partial")
  resume_file("old", "patch", "new")
  expect look_at("new") == target_at(0o644)
}

test "with no new file, a leftover is used only if it has the default mode and group" {
  group = Person.bob.id
  (leftover_mode, leftover_group, written) =
    each((0o640, group, ".hahaha"), (0o644, group, "cat...hahaha"), (0o640, 0, "cat...hahaha"))

  save_files()
  chown(".", 0, group)
  chmod(".", 0o2755)
  _ = ProcessControl.umask(0o027)
  save_as("new.partial", "cat..", leftover_mode, group: leftover_group)
  resume_file("old", "patch", "new")
  expect appended() == [written]
  expect look_at("new") == Seen { ..target_at(0o640), group }
}

test "if the new file's name is a link, the link is replaced" {
  save_files()
  io.save("real", "before")
  make_symlink("real", "new")
  resume_file("old", "patch", "new")
  expect look_at("new") == target_at(0o644)
  expect io.read_text("real") == "before"
}

test "a new file that its owner can't read is refused, and doesn't stop the next run" {
  save_files()
  save_as("new", "before", 0o200)
  expect resume_file("old", "patch", "new") fails io.Error { reason: :denied, .. }
  expect file_details.metadata("new", follow: false)?.mode == 0o200

  chmod("new", 0o600)
  expect io.read_text("new") == "before"
  resume_file("old", "patch", "new")
  expect look_at("new") == target_at(0o600)
  expect io.list_names(".") == ["new", "old", "patch"]
}
