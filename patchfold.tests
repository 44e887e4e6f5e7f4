import random

// Each release changes a few places in the one before.
fn releases(seed: Int, count: Size) -> List<List<u8>> {
  var rng = random.new(seed)
  var version = rng.bytes(3000)
  List.filled_by(count, _ => {
    for _ in 0..3 {
      at = rng.below(version.size - 100)
      added = match rng.below(3) {
        0 => rng.bytes(rng.below(60))
        1 => rng.bytes(rng.between(1, 4)).repeat(rng.below(30))
        else => copy version[rng.below(version.size - 100)..][..rng.below(100)]
      }

      version.replace_range(at, at + rng.below(60), added)
    }

    version
  })
}

fn patches_between(versions: [List<u8>]) -> List<Patch> {
  List.filled_by(versions.size - 1, i => decode(encode(diff(versions[i], versions[i + 1]))))
}

test "someone forty releases behind gets the latest from one smaller patch" {
  versions = releases(each(0..5), 41)
  patches = patches_between(versions)
  download = encode(fold(patches))
  expect decode(download).apply(versions[0]) == versions[40]
  expect download.size < patches.sum(each_patch => encode(each_patch).size) / 2
}

test "a folded patch can be folded again" {
  versions = releases(7, 13)
  patches = patches_between(versions)
  cut = each(1..12)
  expect fold([fold(patches[..cut]), fold(patches[cut..])]).apply(versions[0]) == versions[12]
}

test "a secret that was added and later deleted isn't in the folded patch" {
  var rng = random.new(1)
  base = rng.bytes(500)
  versions = [
    base,
    concat([base[..200], "user=ann password=hunter2 port=80", base[200..]]),
    concat(["password=hunter2 port=80", base[..200], "user=ann password=hunter2", base[200..]]),
    concat([" port=80", base[..200], "user=ann ", base[200..]]),
  ]

  patches = patches_between(versions)
  expect encode(patches[0]).contains("hunter2")
  folded = fold(patches)
  expect folded.apply(base) == versions[3]
  expect folded.delta.pieces()
    == [:literal(" port=80"), :source_copy(0, 200), :literal("user=ann "), :source_copy(200, 300)]

  expect not encode(folded).contains("hunter2")
}

test "a change that's reverted folds to one copy" {
  versions = releases(9, 2)
  folded =
    fold(patches_between([versions[0], versions[0][..100] + [1] + versions[0][100..], versions[0]]))
  expect folded.delta.pieces() == [:source_copy(0, versions[0].size)]
}

test "a failure's message gives its details" {
  expect "{ChainError.empty}" == "there are no patches to fold"
  expect "{BadPiece.outside_source}" == "a copy reaches past the end of the source"
  expect "{ApplyError.over_limit(9)}" == "the patch makes 9 bytes, which is over max_size"
  expect "{DecodeError.malformed(71)}" == "the patch is malformed at byte 71"
  expect "{RangeError.past_end(12)}" == "the range goes past the end of the target's 12 bytes"

  read_error: ReadError<Text> = :read_failed("no disk")
  expect "{read_error}" == "can't read the source: no disk"
  write_error: WriteFailed<Text> = WriteFailed { cause: "disk full" }
  expect "{write_error}" == "can't write the target: disk full"

  expect "{PartialError.too_long(12)}" == "the partial file is longer than the target's 12 bytes"
  expect "{PartialError.wrong_partial(7)}"
    == "byte 7 of the partial file isn't what the patch makes"
  partial_error: PartialReadError<Text> = :partial_read_failed("no disk")
  expect "{partial_error}" == "can't read the partial file: no disk"
}
