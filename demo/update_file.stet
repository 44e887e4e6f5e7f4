// Updates one file on disk to another: update_file OLD PATCH NEW. README.md shows `update_file`.
import io
import patchfold

// `save_with` writes to a temporary file, and puts that in place only if the update succeeds.
fn update_file(old_path: Path, patch_path: Path, new_path: Path) {
  patch = patchfold.decode(io.read(patch_path))
  source = io.open(old_path)
  io.save_with(new_path, write => {
    patchfold.update(
      patch,
      source.size(),
      (offset, edit bytes) => source.read_at(offset, edit bytes),
      write,
      block_size: 1 << 20,
      max_size: 64 << 30,
    )
  })
}

fn main() -> u8 {
  [old_path, patch_path, new_path] = Env.args() else {
    Log.line("usage: update_file OLD PATCH NEW")
    return 2
  }

  update_file("{old_path}", "{patch_path}", "{new_path}")
  0
}
