import file_details
import patchfold { Patch, Version }
import system { FakeDisk }

with Fs, Disk, FileInfo, FileControl = FakeDisk.new()

// It's over two blocks, so some are written before the target can be checked.
fn new_version() -> List<u8> { "a cat".bytes.repeat(500_000) }

fn save_files(patch: Patch) {
  io.save("old", "a cat")
  io.save("patch", patchfold.encode(patch))
  io.save("new", "what was there")
}

test "the new file is put in place" {
  save_files(patchfold.diff("a cat", new_version()))
  update_file("old", "patch", "new")
  expect io.read("new") == new_version()
}

test "an update that's refused leaves the folder as it was" {
  patch = patchfold.diff("a cat", new_version())
  save_files(Patch { ..patch, target_digest: Version.of("a dog").digest })
  expect update_file("old", "patch", "new") fails :wrong_target
  expect io.read("new") == "what was there".bytes
  expect io.list_names(".") == ["new", "old", "patch"]
}

test "if the new file's name is a link, the file that it leads to is updated" {
  save_files(patchfold.diff("a cat", "cat...hahaha"))
  io.remove("new")
  io.save("real", "before")
  file_details.make_symlink("real", "new")
  update_file("old", "patch", "new")
  expect file_details.link_target("new") == "real".bytes
  expect io.read_text("real") == "cat...hahaha"
}
