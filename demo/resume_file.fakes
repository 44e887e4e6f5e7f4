// A simulated disk, and the process that uses it. A test gets them by saying `with resume_file`.
import system { Disks, FakeDisk }
import unix { FakeProcess }

with Fs, Disk, FileInfo, FileControl, Disks = FakeDisk.new()
with Process, ProcessControl = FakeProcess.new()
