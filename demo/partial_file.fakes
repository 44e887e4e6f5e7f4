// A simulated disk, and the process that uses it. A test gets them by saying `with partial_file`.
import system { Disks, FakeDisk }
import unix { FakeProcess }

with Fs, Disk, FileInfo, FileControl, Disks = FakeDisk.new()
with Process, ProcessControl = FakeProcess.new()

// Each is a user, and also the one group that the user is in.
pub table Person | id: Int {
  root           | 0
  alice          | 1000
  bob            | 1001
}

// A test starts as root, but is held to the modes of root's own files until it calls this.
pub fn become(person: Person) {
  Fs.user = person.id
  Fs.group = person.id
  Fs.ignores_modes = person == :root
  Process.own_user = person.id
  Process.own_group = person.id
}

// What's been added to partial files so far, a block at a time.
pub fn appended() -> List<Text> {
  FileControl.append.calls.map(call => call.args.data.utf8_lossy())
}
