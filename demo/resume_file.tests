// These tests run the real main on a simulated machine.
import patchfold { Version }
import system { FakeDisk }
import server/scenarios { read_file, run_command, write_file }

const command = "old patch new"

fn cat_patch() -> Patch { patchfold.diff("a cat", "cat...hahaha") }

fn with_files(partial: Str?, scene: fn()) {
  scenarios.run(main, autostart: false, () => {
    write_file("old", "a cat")
    write_file("patch", patchfold.encode(cat_patch()))
    write_file("new", "what was there")
    if partial is some(bytes) { write_file("new.partial", bytes) }
    scene()
  })
}

test "the new file is put in place, whatever an earlier run left" with scenarios {
  partial: Str? = each(none, "", "cat..", "cat...hahaha", "cat!!", "cat...hohoho", "cat...hahaha!")
  with_files(partial, () => {
    expect run_command(command).exit_code == 0
    expect read_file("new") == "cat...hahaha"
    expect read_file("new.partial") is none
  })
}

test "the partial file's good start isn't written again"
    with Fs, Disk, FileInfo, FileControl = FakeDisk.new() {
  Fs.files["old"] = "a cat"
  Fs.files["patch"] = patchfold.encode(cat_patch())
  Fs.files["new.partial"] = copy each("cat..", "cat..!!").bytes
  resume_file("old", "patch", "new")
  expect FileControl.append.calls.map(call => call.args.data.utf8_lossy()) == [".hahaha"]
}

test "an update that's refused leaves the new file and the partial one as they were"
    with scenarios {
  wrong = Version.of("a dog").digest
  patch = each(
    Patch { ..cat_patch(), source_digest: wrong },
    Patch { ..cat_patch(), target_digest: wrong },
  )
  with_files("cat..", () => {
    write_file("patch", patchfold.encode(patch))
    expect run_command(command).exit_code == 1
    expect read_file("new") == "what was there"
    expect read_file("new.partial") == "cat.."
  })
}

test "after a kill, a power cut or a failing disk, running it again finishes" with scenarios {
  partial: Str? = each(none, "cat..", "cat!!")
  with_files(partial, () => scenarios.check_all_or_nothing(command, ignored_files: ["new.partial"]))
}

test "two runs at once act as if one ran after the other" with scenarios {
  with_files("cat..", () => scenarios.check_concurrent(command, command, busy: ["busy"]))
}
