// Resuming, faults and runs at the same time. These tests run the example on a simulated disk, or
// its real main on a simulated machine. partial_file.tests has those about links, owners and modes.
import file_details { chmod }
import patchfold { Version }
import random
import server/scenarios { read_file, run_command }
import ../src/streaming { WriteFailed }
import ./files { Few, cat_patch, look_at, run_succeeds, save_as, save_files }
import ./partial_file { appended }

const command = "old patch new"

// Runs a scene on a simulated machine that has the files, and an earlier new file too.
fn on_machine(partial: Str?, patch: Patch = cat_patch(), scene: fn()) {
  scenarios.run(main, autostart: false, () => {
    change_files(() => save_files(patch: patch, new: "what was there", partial: partial))
    scene()
  })
}

fn change_files<E: Shown>(change: fn() fails E) {
  scenarios.main_host().run_function(() => change() catch error { panic("{error}") })
}

test "the new file is put in place, whatever an earlier run left" with scenarios {
  partial: Str? = each(none, "", "cat..", "cat...hahaha", "cat!!", "cat...hohoho", "cat...hahaha!")
  on_machine(partial, () => {
    expect run_command(command).exit_code == 0
    expect read_file("new") == "cat...hahaha"
    expect read_file("new.partial") is none
  })
}

test "the partial file's good start isn't written again" with partial_file {
  save_files(partial: each("cat..", "cat..!!"))
  resume_file("old", "patch", "new")
  expect appended() == [".hahaha"]
}

test "an update that's refused leaves the new file and the partial one as they were"
    with scenarios {
  wrong = Version.of("a dog").digest
  patch = each(
    Patch { ..cat_patch(), source_digest: wrong },
    Patch { ..cat_patch(), target_digest: wrong },
  )
  on_machine("cat..", patch, () => {
    expect run_command(command).exit_code == 1
    expect read_file("new") == "what was there"
    expect read_file("new.partial") == "cat.."
  })
}

test "after a kill, a power cut or a failing disk, running it again finishes" with scenarios {
  partial: Str? = each(none, "cat..", "cat!!")
  on_machine(partial, () => scenarios.check_all_or_nothing(command, ignored_files: ["new.partial"]))
}

test "two runs at once act as if one ran after the other" with scenarios {
  on_machine("cat..", () => scenarios.check_concurrent(command, command, busy: ["busy"]))
}

test "an update in place succeeds" with partial_file {
  save_files()
  resume_file("old", "patch", "old")
  expect io.read_text("old") == "cat...hahaha"
  expect io.list_names(".") == ["old", "patch"]
}

// A source of random bytes, and a target that has "v2" before them.
fn large_versions(size: Size) -> (List<u8>, List<u8>) {
  var rng = random.new(1)
  source = rng.bytes(size)
  (source, concat(["v2", source]))
}

test "a run after a full disk and then a failed sync puts all of the target on the disk"
    with partial_file {
  (source, target) = large_versions(3 << 20)
  save_files(source, patchfold.diff(source, target))
  Fs.free_bytes = 5 << 19
  expect resume_file("old", "patch", "old") fails WriteFailed { cause } and cause.reason == :full
  expect io.read("old.partial").size == 2 << 20

  Fs.free_bytes = 1 << 30
  has_sync_failed = each(false, true)
  if has_sync_failed {
    Fs.failing_syncs = 1
    expect resume_file("old", "patch", "old") fails io.Error { reason: :other, .. }
    expect Version.of(io.read("old")) == Version.of(source)
  }

  earlier = FileControl.append.calls.size
  resume_file("old", "patch", "old")
  written = FileControl.append.calls[earlier..].sum(call => Int(call.args.data.size))
  if not has_sync_failed { expect written == 1_048_578 }

  Fs.restart(0)
  expect Version.of(io.read("old")) == Version.of(target)
}

// What happens to one run. A number counts the calls of that kind that work first.
type Mishap =
  | killed_while_writing
  | full_disk
  | failing_syncs(Few)
  | failing_change(Few)
  | two_failing_changes(Few)
  | power_cut(Few, u8)

test "whatever befell earlier runs, one that succeeds has put the target on the disk" (
  mishaps: [Mishap; 4],
) with partial_file {
  (source, target) = large_versions(12_000)
  save_files(source, patchfold.diff(source, target))
  var has_succeeded = false
  for mishap in mishaps {
    match mishap {
      :killed_while_writing => {
        var partial = PartialFile.open("new", [])
        partial.output.add(target[partial.output.size..].first_items(5000))
        continue
      }
      :full_disk => Fs.free_bytes = 100
      :failing_syncs(count) => Fs.syncs_before_failure = count
      :failing_change(count) => Fs.failing_changes = [count]
      :two_failing_changes(count) => Fs.failing_changes = [count, 0]
      :power_cut(count, _) => Fs.power_loss_after = count
    }

    has_succeeded = run_succeeds()
    if mishap is :power_cut(_, seed) { Fs.restart(seed) }
    Fs.free_bytes = 1 << 30
    Fs.syncs_before_failure = none
    Fs.failing_changes = []
    Fs.power_loss_after = -1
    if has_succeeded { break }
  }

  if not has_succeeded { resume_file("old", "patch", "new") }
  Fs.restart(0)
  expect Version.of(io.read("new")) == Version.of(target)
}

// Runs the real main, but for the command "show", which prints the new file's mode and bytes.
fn main_or_show() -> u8 {
  if Env.args().size > 1 { return main() }
  Console.print("{look_at("new")  catch _ { return 1 } else return 1}")
  0
}

test "two runs at once leave a private file private" with scenarios {
  has_leftover = each(false, true)
  scenarios.run(main_or_show, autostart: false, () => {
    change_files(() => {
      save_files()
      save_as("new", "what was there", 0o600)
      if has_leftover { save_as("new.partial", "cat..", 0o600) }
    })

    scenarios.check_concurrent(command, command, reads: ["show"], busy: ["busy"])
  })
}

test "a file that's made private during a run stays private" with scenarios {
  on_machine(none, () => {
    scenarios.set_disk_fault(:slow(1s))
    run = scenarios.start_command(command)
    scenarios.wait_for(1m, () => read_file("new.partial") == "cat...hahaha")
    change_files(() => chmod("new", 0o600))
    expect run.wait_for_exit(1m) == 1
    expect read_file("new") == "what was there"
    expect run_command(command).exit_code == 0
  })
}
