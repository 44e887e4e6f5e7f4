import system { FakeLog, FakeStdout }

test "the demo folds forty patches, and refuses a chain with a gap" {
  var stdout = FakeStdout.new()
  code = with Console = edit stdout, Log = FakeLog.new() { main() }
  expect code == 0
  expect stdout.out.utf8_lossy().lines() == [
    "40 patches take 5283 bytes",
    "folded into one, they take 280 bytes",
    "applied to release 0, it gives all 50939 bytes of release 40",
    "with one patch missing: the patch at index 17 doesn't follow the one before it",
  ]
}
