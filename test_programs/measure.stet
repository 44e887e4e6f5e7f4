// Measures one call on a patch from an empty file, in a process of its own, for test/logs.py.
// `measure diff` turns a file on standard input into that patch. `measure apply` and
// `measure update` read the patch, and print the call's microseconds and the peak memory's bytes.
import io
import patchfold
import unix

fn main() {
  [call] = Env.args() else panic("usage: measure diff|apply|update")
  if "{call}" == "diff" {
    io.write_stdout(patchfold.encode(patchfold.diff([], io.read_stdin())))
    return
  }

  patch = patchfold.decode(io.read_stdin())
  start = Clock.monotonic()
  if "{call}" == "apply" {
    _ = patch.apply([])
  } else {
    patchfold.update(patch, 0, (_, edit _bytes) => 0, _ => {}, block_size: 1 << 20)
  }

  elapsed = Clock.monotonic() - start
  :ok(_, _, peak) = Process.resource_usage() else panic("the system doesn't give the peak memory")
  Console.print("{elapsed.micros()} {peak}")
}
