// Links, owners and modes. These tests run the whole example on a simulated disk.
import file_details { chmod, chown, make_hard_link, make_pipe, make_symlink }
import ./files { Few, Seen, look_at, look_at_all, run_succeeds, save_as, save_files, target_at }
import ./resume_file { resume_file }

with partial_file

fn expect_partial_refused(old_path: Path, patch_path: Path) {
  before = look_at_all()
  resume_file(old_path, patch_path, "new") catch error {
    expect "{error}".contains("new.partial")
    expect look_at_all() == before
    return
  }

  panic("it wasn't refused")
}

// What may have the partial file's name, and isn't a file of the example's own.
type Impostor =
  | link_to_notes
  | link_to_new_file
  | link_to_nothing
  | second_name_of_notes
  | second_name_of_source
  | pipe
  | folder

test "a partial file that's a link, has a second name or isn't a regular file is refused" {
  save_files()
  io.save("notes", "precious")
  if each(false, true) { io.save("new", "what was there") }
  if each(false, true) { chmod("old", 0o444) }
  match each(Impostor.all) {
    :link_to_notes => make_symlink("notes", "new.partial")
    :link_to_new_file => make_symlink("new", "new.partial")
    :link_to_nothing => make_symlink("nothing", "new.partial")
    :second_name_of_notes => make_hard_link("notes", "new.partial")
    :second_name_of_source => make_hard_link("old", "new.partial")
    :pipe => make_pipe("new.partial", 0o644)
    :folder => io.make_folders("new.partial")
  }

  expect_partial_refused("old", "patch")
}

test "a partial file that's the source, the patch or the new file is refused" {
  save_files(new: "what was there")
  name = each("old", "patch", "new")
  io.rename("./{name}", "new.partial")
  make_symlink("new.partial", "./{name}")
  expect_partial_refused("old", "patch")
  if name == "old" { expect_partial_refused("new.partial", "patch") }
  if name == "patch" { expect_partial_refused("old", "new.partial") }
}

table Name | path: Path {
  source   | "old"
  patch    | "patch"
  target   | "new"
  partial  | "new.partial"
  notes    | "notes"
}

// Each makes a name, unless that's taken.
type Naming = file(Name) | moved(Name, Name) | link(Name, Name) | hard_link(Name, Name)

fn Naming.make(self) {
  match self {
    :file(name) => io.save_new(name.path, "cat.. is precious")
    :moved(from, to) => io.rename_new(from.path, to.path)
    :link(from, to) => make_symlink(from.path, to.path)
    :hard_link(from, to) => make_hard_link(from.path, to.path)
  }
}

// Whether the partial file is missing, or is a plain file that the user didn't name as another.
fn is_own_partial(inputs: [Path]) -> Bool {
  found = file_details.metadata("new.partial", follow: false) else return true
  found.kind == :file
    and found.links == 1
    and not inputs.any(input => io.is_same_file(input, "new.partial") catch _ { false })
}

test "however names are linked, it changes only the new file and its own partial file" (
  namings: List<Naming>,
) {
  save_files()
  for naming in namings {
    naming.make() catch io.Error { reason: :exists | :missing, .. } {}
  }

  (old_path, patch_path) = each(
    (Name.source.path, Name.patch.path),
    (Name.target.path, Name.patch.path),
    (Name.partial.path, Name.patch.path),
    (Name.source.path, Name.partial.path),
  )

  var expected = look_at_all()
  is_own = is_own_partial([old_path, patch_path, "new"])
  has_succeeded = run_succeeds(old_path, patch_path)

  var seen = look_at_all()
  if has_succeeded {
    made = seen.swap_remove("new") else panic("there's no new file")
    expect made is some(file) and file.kind == :file and file.bytes == "cat...hahaha".bytes
    _ = expected.swap_remove("new")
  }

  if is_own {
    _ = seen.swap_remove("new.partial")
    _ = expected.swap_remove("new.partial")
  }

  expect seen == expected
}

test "the new file keeps its mode, whatever the partial file's was" {
  save_files()
  mode = each(0o600, 0o755)
  save_as("new", "what was there", mode)
  save_as("new.partial", "cat..", 0o644)
  resume_file("old", "patch", "new")
  expect look_at("new") == target_at(mode)
}

test "a stranger's partial file is refused" {
  save_files()
  if each(true, false) { save_as("new", "what was there", 0o600) }
  save_as("new.partial", "cat..", 0o666, user: 1001)
  expect_partial_refused("old", "patch")
}

type Digit = Int where 0 <= it < 8
data Rights { owner: Person, group: Person, digits: (Digit, Digit, Digit) }

fn Rights.mode(self) -> Int { @digits.0 * 64 + @digits.1 * 8 + @digits.2 }

fn Rights.give(self, path: Path, bytes: [u8]) {
  save_as(path, bytes, @mode(), @owner.id, @group.id)
}

// Whether someone who owns neither file may read (4) or write (2) this one.
fn Rights.lets(self, their_group: Person?, bit: Int) -> Bool {
  digit = if their_group == @group { @digits.1 } else { @digits.2 }
  (digit & bit) != 0
}

fn Rights.singles_out_its_group(self) -> Bool { @digits.1 != @digits.2 }

fn Rights.is_wider_than(self, other: Rights) -> Bool {
  groups: List<Person?> = [none, :root, :alice, :bob]
  groups.any(group => [4, 2].any(bit => @lets(group, bit) and not other.lets(group, bit)))
}

// Who runs the example, and the rights of the files that are there.
data Situation { runner: Person, new: Rights?, leftover: Rights? }

data Outcome {
  has_succeeded: Bool,
  new_before: Seen?,
  new_after: Seen?,
  // What a plain save by the same user made of a file like the new one.
  plainly_saved: Seen?,
  // What someone who had the leftover open can now read there, whatever its mode has become.
  leftover_bytes: List<u8>?,
}

fn Situation.run(self, umask: Int) -> Outcome {
  become(:root)
  save_files()
  chmod(".", 0o777)
  if @new is some(rights) {
    rights.give("new", "what was there")
    rights.give("plain", "what was there")
  }

  var opened: io.File? = none
  if @leftover is some(rights) {
    rights.give("new.partial", "cat..")
    opened = io.open("new.partial")
  }

  new_before = look_at("new")
  _ = ProcessControl.umask(umask)
  become(@runner)
  has_succeeded = run_succeeds()
  io.save("plain", "cat...hahaha") catch _ {}

  become(:root)
  Outcome {
    has_succeeded,
    new_before,
    new_after: look_at("new"),
    plainly_saved: look_at("plain"),
    leftover_bytes: opened.map(file => file.read_all()),
  }
}

const umasks = [0o022, 0o077]

// Whether the runner finds a leftover, and isn't allowed to give it the new file's group.
fn Situation.cannot_regroup_leftover(self) -> Bool {
  @leftover is not none and @new is some(new) and @runner != :root and @runner != new.group
}

test "a run that fails leaves the new file as it was" (situation: Situation) {
  outcome = situation.run(each(umasks))
  if not outcome.has_succeeded { expect outcome.new_after == outcome.new_before }
}

test "the new file gets what a plain save gives it" (situation: Situation) {
  // The next test has these.
  if situation.cannot_regroup_leftover() { return }
  outcome = situation.run(each(umasks))
  if outcome.has_succeeded { expect outcome.new_after == outcome.plainly_saved }
}

test "a leftover that can't be given the new file's group keeps its own, if that does no harm" (
  new: Rights,
  leftover: Rights,
) {
  runner = each(Person.alice, Person.bob)
  situation = Situation { runner, new, leftover }
  if not situation.cannot_regroup_leftover() { return }
  outcome = situation.run(each(umasks))
  if not outcome.has_succeeded { return }

  was_replaced = outcome.leftover_bytes == "cat..".bytes
  if was_replaced {
    expect outcome.new_after == outcome.plainly_saved
  } else {
    expect outcome.new_after
      == Seen { ..target_at(new.mode()), user: runner.id, group: leftover.group.id }
    expect leftover.group == new.group or not new.singles_out_its_group()
  }
}

test "such a leftover is resumed if it has that group already, or the group makes no difference" {
  (new, group) = each(
    (Rights { owner: :alice, group: :root, digits: (6, 4, 0) }, Person.root),
    (Rights { owner: :root, group: :root, digits: (4, 6, 6) }, Person.bob),
  )

  leftover = Rights { owner: :alice, group, digits: (6, 0, 0) }
  outcome = Situation { runner: :alice, new, leftover }.run(umasks[0])
  expect appended() == [".hahaha"]
  expect outcome.new_after
    == Seen { ..target_at(new.mode()), user: Person.alice.id, group: group.id }
}

test "no run succeeds with a stranger's leftover, or writes to it" (
  runner: Person,
  new: Rights?,
  leftover: Rights,
) {
  if leftover.owner == runner or leftover.owner == new?.owner { return }
  outcome = Situation { runner, new, leftover }.run(each(umasks))
  expect not outcome.has_succeeded
  expect outcome.leftover_bytes == "cat..".bytes
}

test "no byte goes into a leftover that's more open than the new file" (
  runner: Person,
  new: Rights,
  leftover: Rights,
) {
  if not leftover.is_wider_than(new) { return }
  outcome = Situation { runner, new, leftover }.run(each(umasks))
  expect outcome.leftover_bytes == "cat..".bytes
}

test "a partial file that's no more open than the new one isn't written again" {
  save_files()
  (new_mode, partial_mode) = each((0o600, 0o600), (0o644, 0o600), (0o755, 0o644), (0o644, 0o755))
  save_as("new", "what was there", new_mode)
  save_as("new.partial", "cat..", partial_mode)
  resume_file("old", "patch", "new")
  expect appended() == [".hahaha"]
  expect look_at("new") == target_at(new_mode)
}

test "a run that met a read-only file doesn't stop the next" {
  save_files()
  (read_only, writable) = each((0o444, 0o644), (0o555, 0o755))
  save_as("new", "what was there", read_only)

  // A run has left this if the file became read-only just as it began.
  if each(false, true) { save_as("new.partial", "", read_only) }
  expect resume_file("old", "patch", "new") fails io.Error { reason: :denied, .. }
  expect io.read_text("new") == "what was there"

  chmod("new", writable)
  resume_file("old", "patch", "new")
  expect look_at("new") == target_at(writable)
  expect io.list_names(".") == ["new", "old", "patch"]
}

test "whatever a user's earlier run left, the next succeeds once the new file is writable" (
  new: Rights,
  leftover: (Digit, Digit, Digit)?,
  failing_change: Few,
) {
  user = Person.alice.id
  become(:root)
  save_files()
  new.give("new", "what was there")
  if leftover is some(digits) {
    Rights { owner: :alice, group: :alice, digits }.give("new.partial", "cat..")
  }

  become(:alice)
  Fs.failing_changes = [failing_change]
  _ = run_succeeds()

  Fs.failing_changes = []
  io.remove("new")
  if each(true, false) { io.save("new", "what was there") }
  resume_file("old", "patch", "new")
  expect look_at("new") == Seen { ..target_at(0o644), user, group: user }
  expect io.list_names(".") == ["new", "old", "patch"]
}

test "a folder that can be written but not listed is no different" {
  save_files()
  io.save("notes", "precious")
  make_symlink("notes", "new.partial")
  chmod(".", 0o300)
  expect resume_file("old", "patch", "new") fails io.Error { reason: :link, .. }
  expect io.read_text("notes") == "precious"

  io.rename("notes", "new.partial")
  if each(false, true) { io.remove("new.partial") }
  resume_file("old", "patch", "new")
  expect look_at("new") == target_at(0o644)
}

test "a leftover of a file that's since been removed is refused, until it's removed too" {
  save_files()
  save_as("new.partial", "cat..", 0o644, user: Person.alice.id)
  expect_partial_refused("old", "patch")

  io.remove("new.partial")
  resume_file("old", "patch", "new")
  expect look_at("new") == target_at(0o644)
}

test "with no new file, a leftover is used only if it has the default mode and group" {
  group = Person.bob.id
  (leftover_mode, leftover_group, written) =
    each((0o640, group, ".hahaha"), (0o644, group, "cat...hahaha"), (0o640, 0, "cat...hahaha"))

  save_files()
  chown(".", 0, group)
  chmod(".", 0o2755)
  _ = ProcessControl.umask(0o027)
  save_as("new.partial", "cat..", leftover_mode, group: leftover_group)
  resume_file("old", "patch", "new")
  expect appended() == [written]
  expect look_at("new") == Seen { ..target_at(0o640), group }
}

test "if the new file's name is a link, the link is replaced" {
  save_files()
  io.save("real", "before")
  make_symlink("real", "new")
  resume_file("old", "patch", "new")
  expect look_at("new") == target_at(0o644)
  expect io.read_text("real") == "before"
}

test "a new file that its owner can't read is refused, and doesn't stop the next run" {
  save_files()
  save_as("new", "before", 0o200)
  expect resume_file("old", "patch", "new") fails io.Error { reason: :denied, .. }
  expect file_details.metadata("new", follow: false)?.mode == 0o200

  chmod("new", 0o600)
  expect io.read_text("new") == "before"
  resume_file("old", "patch", "new")
  expect look_at("new") == target_at(0o600)
  expect io.list_names(".") == ["new", "old", "patch"]
}
