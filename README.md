# patchfold
Binary patches, and a way to merge a long chain of them into one. Someone forty releases behind downloads and applies a single patch. Folding works from the patches alone, and never rebuilds a version, so it's as quick for a terabyte as for a kilobyte.

Add it to a Stet program with `stet add DIR local/patchfold`, where DIR is this folder.

```stet
import local/patchfold

fn main() {
  v1 = "The quick brown fox jumps over the lazy dog, and then it runs far away."
  v2 = "DRAFT: {v1}"
  v3 = "{v1} The end."

  chain = [patchfold.diff(v1, v2), patchfold.diff(v2, v3)]
  download = patchfold.encode(patchfold.fold(chain))  // "DRAFT" isn't in it.

  latest = patchfold.decode(download).apply(v1, max_size: 1 << 20)
  Console.print(latest.utf8_lossy())  // This prints v3.
}
```

| Call | What it does | It fails with |
|-|-|-|
| `diff(source, target)` | Makes a patch from two versions | |
| `fold(patches)` | Merges a chain, oldest first, into one patch, which can be folded again | `:empty`, `:broken(index)` |
| `patch.apply(source, max_size)` | Returns the target | `:wrong_source`, `:wrong_target`, `:over_limit(size)` |
| `encode(patch)`, `decode(bytes)` | Turn a patch into bytes and back | `:not_a_patch`, `:bad_checksum`, `:malformed(offset)` |
| `patch.source()`, `patch.target()` | Give a version's size and SHA-256, to compare with `Version.of(bytes)` | |
| `patch.delta.pieces()` | Lists the pieces | |

`diff` and `apply` hold both versions in memory. A tiny patch can describe a huge target, so pass `max_size` for one that you don't trust. There's no limit by default.

demo/main.stet is a longer example. Build it with `stet build demo/main.stet -o tmp/demo`.

## Making a patch from pieces
If you already know what changed, or have patches in another format, add the pieces yourself. `add` fails if a piece reads bytes that don't exist.

```stet
import local/patchfold { Delta, Patch, Version }

fn main() {
  var delta = Delta(source_size: 5)
  delta.add(:source_copy(2, 3))  // 3 bytes from offset 2 of the source
  delta.add(:run('.', 3))
  delta.add(:literal("ha"))
  delta.add(:output_copy(2, 4))  // 4 bytes from 2 back in the output, so it overlaps itself

  source_digest = Version.of("a cat").digest
  patch = Patch { source_digest, target_digest: Version.of("cat...hahaha").digest, delta }
  Console.print(patch.apply("a cat").utf8_lossy())
}
```

## How folding works
Each half of the chain is folded, and the two results are composed: every range that the later one copies is traced back through the earlier one's pieces (src/compose.stet). Of a copy that overlaps its own output, only one period is traced. A range that's needed again is copied from the output, so duplicated data doesn't multiply the pieces. Neighboring pieces are joined as they're added (src/delta.stet), and a last pass tidies away fragments (src/tidy.stet).

These times are from bench/main.stet, on one core:

| Work | Time |
|-|-|
| Folding 40 patches of 2,000 edits to a 64 MB file | 0.04 s |
| Making one of those patches | 0.25 s |
| Applying the folded patch | 0.13 s |
| Folding 40 patches of 50,000 edits to a 1 TB file, which is 4 million pieces | 0.9 s, or 2 s with many far copies |
| Folding 10,000 patches of 100 edits | 1.2 s |

The worst case for time is quadratic, and takes output copies that nest very deeply: picking 3,000 separate bytes from the end of 3,000 nested copies takes 1 s, though only 5 MB. So give `fold` a CPU limit if strangers supply the patches.

## The format
Numbers are unsigned LEB128 varints. A version has at most 2^56 bytes.

| Part | Bytes |
|-|-|
| Magic | `PFD1` |
| The source, and then the target | Each is a size, and then 32 bytes of SHA-256 |
| Pieces, until they make the target's size | Each is the number `(size - 1) * 4 + kind`, and then what its kind has below |
| Checksum | The CRC-32C of all that comes before, in 4 bytes, lowest first |

| Kind | Piece | What follows |
|-|-|-|
| 0 | Source copy | Its offset less the end of the last source copy (0 at first), as a zigzag number |
| 1 | Output copy | Its distance back, which is at least 1 |
| 2 | Run | The byte |
| 3 | Literal | The bytes |

The checksum and the digests catch accidents. They aren't a signature.

## What's proved, and what's tested
Proved:
- `fold` refuses a chain exactly when it's empty, or a patch doesn't start from the version that the one before it names as its target. What it returns names the chain's first source and last target.
- No patch, however it was made, holds two neighboring copies of which the second starts to read where the first stopped, whether they're both from the source or both from the output. Nor does it hold neighboring literals, or neighboring runs of one byte.
- A patch's pieces cover its target with no gaps, and read only bytes that exist. It stores just as many literal bytes as its pieces write.
- No input makes `decode` panic.

Checked on every call:
- `apply` returns bytes only if the source and the result have the sizes and SHA-256 digests that the patch names, and the result is within `max_size`.

Only tested:
- A folded patch gives exactly the bytes that the chain gives, and `fold` ends without a panic. This is compared with a plain model that works a byte at a time, on generated chains and on a large tangled one.
- Bytes that were added and later deleted aren't in the folded patch.
- Folding's memory doesn't depend on the versions' sizes, and its result is compact.
- `diff` makes a patch that gives its target, `apply` accepts a sound patch, `decode` undoes `encode`, and a damaged patch is refused.
