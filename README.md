# patchfold
patchfold is a Stet package that makes binary patches, applies them, and folds a long chain of them into one. With it, someone who is forty releases behind downloads and applies a single patch. Folding works from the patches alone and never rebuilds a version, so it's as quick for a terabyte as for a kilobyte.

The package can also update a file that doesn't fit in memory, and resume an update that was interrupted. It opens no files itself, and needs no permissions.

## Folding a chain of patches
Make a program and add the package to it, where DIR is this folder:

```sh
stet new hello tool empty
cd hello
stet add DIR local/patchfold
```

Put this in src/main.stet, and run it with `stet run src/main.stet`. It prints the text of `v3`.

```stet
import local/patchfold

fn main() {
  v1 = "The quick brown fox jumps over the lazy dog, and then it runs far away."
  v2 = "DRAFT: {v1}"
  v3 = "{v1} The end."

  chain = [patchfold.diff(v1, v2), patchfold.diff(v2, v3)]
  download = patchfold.encode(patchfold.fold(chain))  // "DRAFT" isn't in it.

  latest = patchfold.decode(download).apply(v1, max_size: 1 << 20)
  Console.print(latest.utf8_lossy())
}
```

A patch turns one version of a file, its *source*, into another, its *target*. It names each by its size and SHA-256, so one patch follows another when it starts from exactly the bytes that the other makes.

| Call | What it does | It fails with |
|-|-|-|
| `diff(source, target)` | Makes a patch from two versions | |
| `fold(patches)` | Merges a chain, oldest first, into one patch, which can be folded again | `:empty`, `:broken(index)` |
| `patch.apply(source, max_size)` | Returns the target | `:wrong_source`, `:wrong_target`, `:over_limit(size)` |
| `encode(patch)`, `decode(bytes)` | Turn a patch into bytes and back | `:not_a_patch`, `:bad_checksum`, `:malformed(offset)` |
| `patch.source()`, `patch.target()` | Give a version's size and SHA-256, to compare with `Version.of(bytes)` | |
| `patch.delta.pieces()` | Lists the pieces | |

Pass `max_size` for any patch that you don't trust, and see [Limits](#limits) for why. demo/main.stet is a longer example, with forty releases. To try it, run `stet run demo/main.stet` in this folder.

## Making a patch from pieces
If you already know what changed, or have patches in another format, add the pieces yourself. `add` fails if a piece reads bytes that don't exist.

```stet
import local/patchfold { Delta, Patch, Version }

fn main() {
  var delta = Delta(source_size: 5)
  delta.add(:source_copy(2, 3))  // 3 bytes from offset 2 of the source
  delta.add(:run('.', 3))
  delta.add(:literal("ha"))
  delta.add(:output_copy(2, 4))  // 4 bytes from 2 back in the output, so it overlaps itself

  source_digest = Version.of("a cat").digest
  patch = Patch { source_digest, target_digest: Version.of("cat...hahaha").digest, delta }
  Console.print(patch.apply("a cat").utf8_lossy())
}
```

## Files that don't fit in memory
`diff` and `apply` hold both versions in memory. The calls below get the source from a *reader* instead, which is a function of yours that fills the bytes that it's given from an offset, and returns how many it filled. This program updates one file to another, as demo/update_file.stet does. If your package.stet lists a program's limits, `stet needs src/main.stet --fix` adds the files to them.

```stet
import io
import local/patchfold

// `save_with` writes to a temporary file, and puts that in place only if the update succeeds.
fn update_file(old_path: Path, patch_path: Path, new_path: Path) {
  patch = patchfold.decode(io.read(patch_path))
  source = io.open(old_path)
  io.save_with(new_path, write => {
    patchfold.update(
      patch,
      source.size(),
      (offset, edit bytes) => source.read_at(offset, edit bytes),
      write,
      block_size: 1 << 20,
      max_size: 64 << 30,
    )
  })
}

fn main() { update_file("old", "patch", "new") }
```

| Call | What it does | It's refused with, in this order |
|-|-|-|
| `update(patch, source_size, reader, writer, block_size, max_size)` | Gives the writer the target, a block at a time | `ZeroBlockSize`, `:over_limit(size)`, `:wrong_source`, `:wrong_target` |
| `Ranges(patch).read(source, reader, offset, size)` | Returns a range of the target, given the source's version | `:wrong_source`, `:past_end(size)` |
| `read_version(size, reader, block_size)` | Returns what `Version.of` would | `ZeroBlockSize`, even for an empty file |

If the reader fails, the call fails with `:read_failed(cause)`, and if it gives too few bytes, with `:short_read(offset)`. If the writer fails, the call fails with `WriteFailed { cause }`. The cause is your own error, and neither function is called again.

**An update** reads the whole source to check it, and then reads the parts that the patch copies, each with a call of its own. No read is longer than a block. Every block that it writes has the block size, but the last may be shorter. That one is held back until the whole target has been checked, so a refused update never leaves a full-sized file. But the earlier blocks aren't checked when they're written, so use none of them until the update succeeds.

**A range** reads only the source bytes that end up in it, and an empty one at the target's very end is fine. Keep the `Ranges` to read many, since it holds what it has prepared:

```stet
var ranges = patchfold.Ranges(patch)
header = ranges.read(version, (offset, edit bytes) => source.read_at(offset, edit bytes), 0, 512)
```

## Resuming an update
`resume` takes what `update` does, and also the size and a reader of the *partial file* that an earlier attempt left. The writer gets the target from that size on, for you to append.

The partial file may end anywhere, and the block size may differ from last time, since blocks count from where it ends. With an empty one, `resume` is the same as `update`. With the whole target, it makes its checks and writes nothing.

| It's refused with, in this order | When | Before |
|-|-|-|
| `ZeroBlockSize` | The block size is 0 | Any read |
| `:over_limit(size)` | The whole target is over `max_size`, however little is left | Any read |
| `:too_long(size)` | The partial file is longer than the target, whose size this gives | Any read |
| `:wrong_source` | The source isn't the one that the patch names | Any write, or any read if its size is wrong |
| `:wrong_partial(offset)` | The partial file isn't what the patch makes, and first differs at this offset | Any write |
| `:wrong_target` | The patch doesn't make the version that it names | The last block |

`update` makes the refusals that it shares with `resume` at the same points, and its reader and writer fail in the same ways. The partial file's reader has the same rules, but its failures are `:partial_read_failed(cause)` and `:partial_short_read(offset)`. Both readers and the writer share one error type.

**Resuming saves the writing, but not the reading.** A power cut can leave wrong bytes in a file, so `resume` makes the start of the target again, and compares all of the partial file with it. After `:wrong_partial`, cut the file to that offset and resume.

### The resuming example
[demo/resume_file.stet](demo/resume_file.stet) is a whole program that picks up its partial file when it's run again. It puts the new file in place only on success, once the target is on the disk, and gives it the mode and owner that `update_file` would. To run it from this folder:

```sh
stet build demo/resume_file.stet -o tmp/resume_file
tmp/resume_file OLD PATCH NEW
```

To use it in your own program, copy that file and [demo/partial_file.stet](demo/partial_file.stet), which looks after `NEW.partial`, and change `import patchfold` to `import local/patchfold`. It opens the partial file through its folder, so a program that lists its limits needs `may edit anything`. It also sets the umask for a moment, to read it.

It refuses, and changes nothing, if what has the partial file's name:
- is a symbolic link, has a second name or isn't a regular file
- is the source, the patch or the new file
- belongs to neither the running user nor the new file's owner. That's so even if the same user's run left it, as when root was updating someone's file that has since been removed. Remove the partial file, and run the example again.

It removes the partial file and starts again if that file:
- is open to more users than the new file, since someone may already have it open
- doesn't have the owner that the result should have
- has a mode that shuts out its owner, unless root runs the example
- lacks the default mode and group, when there's no new file yet

## Limits
### Limits of the package
- **There's no `max_size` by default,** since any number would refuse someone's real file. Without one, a forged patch of 90 bytes can end `apply`'s program by asking for a petabyte, or have an update write until its writer fails.
- **Folding, ranges and some updates can take gigabytes on patches of millions of pieces,** even honest ones, and more than `apply` would. That happens when they turn to trees (see [How it works](#how-it-works)), which a `Ranges` may do after many quick reads. Trees usually take 1 to 2 KB for each piece of the patches, and can give several times as many pieces as the patches have. Patches that are built to be hard, with repeats of repeats in versions of petabytes, have made them take 70 KB for each. So limit the size of patches, above all those that strangers may supply, or give these calls limits on CPU time and memory.
- **A range believes the version that you state,** and can't be checked against the target's digest. So if the reader gives another file's bytes, or the patch is forged, you get wrong bytes and no error.
- **`fold` believes that each patch makes the target that it names.** Applying the folded patch checks the first version and the last, but not those in between.
- **Nothing else may change a partial file while you resume.** It isn't read once writing has begun, so another program's changes go unnoticed. The resuming example would put them in place.
- **`diff` can lose its place** in a file with few different values, such as a table of 0s and 1s. The patch is still right, but can be needlessly large.
- **A patch isn't signed.** Its checksum and digests only catch accidents.

### Limits of the resuming example
- **A later run can't always know of a failed sync.** When its sync fails, the example throws away the partial file's bytes, and the next run writes them all again. But they stay if the run is killed first, if the disk lets it neither empty nor remove the file, or if the sync was another program's. The lost bytes still read back, so a run may succeed with a file that a power cut will damage. If that may have happened, remove the partial file yourself.
- It needs a mode that lets the new file's owner read and write, unless root runs it. `update_file` doesn't need that.
- Like `update_file`, it refuses a new file that this user may not write, or whose group matters and can't be kept.
- It fails if the new file is made more private during the run, and the next run starts again.
- If the new file's name is a symbolic link, it replaces the link, and the file that the link led to stays as it was. `update_file` updates that file instead.
- Given the wrong patch, it may cut or empty the partial file before it refuses, and so lose its progress.
- A new file that didn't exist gets the default mode, and not the source's. That's so of `update_file` too. Where the default doesn't come from the umask, as on FAT or under a default ACL, each run for such a file may start from the beginning.
- If the folder can't be synced after the rename, it fails though the new file is in place. Running an update in place again is then refused, since its source is gone.

## What's proved, and what's tested
Below, a patch's *output* is the bytes that its pieces make. That's the target that it names, unless the patch is forged or was made wrongly. The claims are in patchfold.stet and proved.stet, and on `Delta`, `Delta.add`, `Patch.apply` and `Ranges.read`. What a piece means is defined by `Piece.makes` in src/delta.stet.

These are proved:
- A folded patch makes exactly the bytes that the chain makes, from any source. If each patch applies to the version before it, then the chain folds, and the folded patch applies to the first version and gives the last.
- `fold` refuses a chain exactly when it's empty, or a patch doesn't start from the version that the one before it names as its target. `:broken` gives the first such patch. What it returns names the chain's first source and last target.
- Each byte in a folded patch's literals and runs is the added byte that the chain leaves at that place in the last version, and it stores no other literal bytes. So deleted bytes aren't among them.
- `fold` ends on any patches, including all that `decode` accepts. It doesn't panic unless it runs out of stack, or a map reaches 2^48 entries.
- Adjoining copies are joined in every patch, however it was made. Those are neighbors of the same kind, where the second starts to read where the first stopped. Neighboring literals are joined too, and so are neighboring runs of the same byte.
- A patch's pieces cover its target with no gaps, and read only bytes that exist. `add` refuses exactly the pieces that read other bytes or go past 2^56. Otherwise the target gains that piece's bytes, however it's joined.
- `apply` returns the patch's output. It refuses exactly when the target is over `max_size`, the source isn't the one that the patch names, or the output isn't the target that it names. It ends, and doesn't panic.
- `encode` writes the format above, and `decode` undoes it for every patch. On any input `decode` ends without a panic, and it accepts none whose checksum is wrong.

These are proved if each reader gave the bytes of one unchanging file of the stated size:
- Unless a read or a write fails, `update` succeeds exactly when `apply` would and the block size isn't 0. Each block that it writes is the next part of the output, and it writes none unless the file is the patch's source.
- Unless a read or a write fails, `resume` succeeds exactly when `apply` would, the block size isn't 0, and the partial file is the start of the target. It writes nothing unless the source is the patch's, and the partial file is the start of the output.
- Each block that `resume` writes is the next part of the output, counting from the partial file's end. So it never writes a byte that's already there. If you append each block, the file is the start of the output wherever it's stopped.
- `:wrong_partial` gives the first byte at which the partial file differs from the output.
- A range is exactly that part of the output.
- `read_version` gives the file's version.

These are proved whatever the readers give:
- The blocks of `update` and `resume` have the block size, but for a shorter last one, and none is empty. A call that succeeds has written them all. A call that fails hasn't written the last one, unless it was the writer that failed.
- No read goes outside the source or the partial file, and only a range's may be longer than a block. `resume` doesn't read the partial file after a write.
- After a failed or short read, or a failed write, there's no other read or write, and the call fails.
- `update` and `resume` read nothing if the block size is 0, the target is over `max_size` or the partial file is too long.
- A range is refused before any read if the version that you state isn't the patch's source, or if it goes past the end. Otherwise it fails only if a read does.
- `read_version` fails only for a block size of 0, or if a read does.

The proofs leave these out:
- **Time and memory.** A call that's proved to end without a panic may still be slow, or run out of memory, which ends the program.
- **Your files.** The proofs stop at the blocks that your writer is given, and nothing reads those back. The two file-to-file examples are only tested.
- **The calls to your readers and writer.** What's said of reads and writes is proved of `read_source`, `read_partial` and `write_target`, three small functions that call yours. That they do so rightly, and that nothing else calls yours, is only tested. The claims about updates, ranges and `read_version` cover calls that return, with readers and writers that don't themselves call this package.
- **Stet's libraries.** Their claims are taken as given, including those on SHA-256, CRC-32C, varints and SortedMap.

These are checked on every call:
- `apply` compares the source and the result with the sizes and SHA-256 digests that the patch names.
- `update` and `resume` make the same comparisons, on the source before the first write and on the target before the last. That's what catches a source that changes midway.

These are only tested:
- Folding's memory goes by the pieces, and not by the versions' sizes. On tangled chains it allocates at most 256 bytes for each piece of the patches and the result, even if the last patch throws nearly everything away, and no partial result has over a quarter more pieces than its patches. On chains that rearrange 400 deeply nested records, it allocates at most 5,000 bytes for each piece of the patches. The trees stay balanced, which keeps their recursions shallow.
- The result is compact. On tangled chains it has at most a third more pieces than a greedy choice that sees every byte, and on those nested records at most five times the patches' pieces. Tidying adds no pieces, and on tangled patches it adds no bytes unless it joins some.
- The values in a deleted literal have no effect at all on the folded patch's pieces. A deleted run's value may change where they're cut.
- `diff` makes a patch that gives its target.
- A range reads no source byte that doesn't end up in it.
- A whole series of interrupted attempts ends with the same file as one update, since the proofs are about one call at a time.
- On a simulated disk, the resuming example changes no file but the new one and its own partial file, and gives the new one the mode and owner that a plain save would. After kills, power cuts and a failing disk, even several in a row, a run succeeds and the target is on the disk, unless it can't know of a failed sync. Two runs at once act as if one ran after the other, or one fails as busy.
- An update of each long log that test/logs.py makes takes at most twice as long as `apply`, and less memory.
- Updates, resumed or not, and ranges end without a panic, and are quick on the patches in test_programs/streamed.stet. A range at the end of 2^56 bytes comes at once.
- On a patch of a few pieces, an update's memory doesn't grow with the versions or with how far back a copy reaches.
- `update`, `resume`, `Ranges.read` and `read_version` give the right reason when they fail, with the caller's own error in it.
- The checksum catches a patch that's cut short or has a bit flipped, `decode` reads what another writer left unjoined, and `apply`, `decode` and `add` give the right reason when they refuse.

## How it works
**Folding** folds each half of the chain, and composes the two results: every range that the later one copies is traced back through the earlier one's pieces (src/compose.stet). Of a copy that overlaps its own output, only one period is traced. A range that's needed again is copied from the output, so duplicated data doesn't multiply the pieces. Neighboring pieces are joined as they're added (src/delta.stet), and a last pass tidies away fragments (src/tidy.stet).

Where output copies nest deeply, tracing could take the square of the pieces. So it has a limit (src/chain.stet), and a part of the chain that goes over it is composed another way: each version is described by a balanced tree of pieces, which shares what it copies (src/forest.stet), and the last tree is written out (src/flatten.stet).

**An update** holds the patch, a few blocks, and up to 256 bytes of earlier output for each output copy in the patch (src/history.stet). That's the most recent output, unless copies reach further back but read little between them, as in a log. Then it's mostly excerpts of just the parts that they'll read. A copy of bytes that aren't held, like one from before a range, is traced to the pieces that made them (src/maker.stet). Once that has cost too much, the patch is turned into the trees that folding uses (src/unpack.stet).

### Times
These were measured on one core, with bench/main.stet, the scripts in test/ and the demo.

| Work | Time |
|-|-|
| Folding 40 patches of 2,000 edits to a 64 MB file | 0.02 s |
| Making one of those patches | 0.15 s |
| Applying the folded patch | 0.08 s |
| Folding 40 patches of 50,000 edits to a 1 TB file, which is 4 million pieces | 0.7 s, or 1.7 s with many far copies |
| Folding 10,000 patches of 100 edits | 0.9 s |
| Folding a reversal of 10,000 records, each an edited copy of the one before | 0.1 s |
| Updating a 1 GiB file on disk by a 27 KB patch, in blocks of 1 MiB | 1.3 s and 3 MB, which is as long as `apply` takes |
| Updating 64 MB by a folded patch of 150,000 pieces | 0.09 s, which is also as long as `apply` takes |
| Writing a 915 MB error log, by a patch of 1.5 million pieces | 0.7 s and 150 MB, where `apply` takes 0.8 s and 960 MB |
| Writing a 213 MB log of states, by a patch of 1.1 million pieces | 0.16 s and 66 MB, where `apply` takes 0.18 s and 245 MB |
| Writing 768 MiB, with a copy from 256 MiB back | 0.6 s and 4 MB |
| Resuming that after 600 MB | 0.6 s and 6 MB |
| Writing 10,000 records of 4 KB, each an edited copy of the one before | 0.03 s |
| Reading 1,000 ranges from the last of those records | 0.01 s |

### The format
Numbers are unsigned LEB128 varints. A version has at most 2^56 bytes.

| Part | Bytes |
|-|-|
| Magic | `PFD1` |
| The source, and then the target | Each is a size, and then 32 bytes of SHA-256 |
| Pieces, until they make the target's size | Each is the number `(size - 1) * 4 + kind`, and then what its kind has below |
| Checksum | The CRC-32C of all that comes before, in 4 bytes, lowest first |

| Kind | Piece | What follows |
|-|-|-|
| 0 | Source copy | Its offset less the end of the last source copy (0 at first), as a zigzag number |
| 1 | Output copy | Its distance back, which is at least 1 |
| 2 | Run | The byte |
| 3 | Literal | The bytes |

## Working on the package
`stet test` runs the tests. A change has to pass `stet prove --thorough`, and then `stet test --thorough --scripts`. NOTES.md has the rules that it has to keep.

| Place | What's there |
|-|-|
| patchfold.stet, proved.stet | The public calls and their claims |
| src/ | The modules, each with its tests beside it. Their lemmas are in src/proofs/ |
| test/ | Tests of folding as a whole, the scripts that try large inputs, and helpers that they share |
| test_programs/ | The programs that those scripts build and run |
| demo/ | The examples and their tests |
| bench/ | A benchmark that no check depends on |
