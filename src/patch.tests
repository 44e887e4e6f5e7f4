import codec
import ./samples { Small, Step, every_byte, patch_of, pieces_of, plain_apply }

test "a version's digest is its SHA-256" {
  expect codec.hex(Version.of("abc").digest)
    == "ba7816bf8f01cfea414140de5dae2223b00361a396177a9cb410ff61f20015ad"
}

test "each kind of piece makes its bytes" {
  patch = patch_of("a cat", [:source_copy(2, 3), :run('.', 3), :literal("ha"), :output_copy(2, 5)])
  expect patch.apply("a cat") == "cat...hahahah".bytes
}

test "applying matches the plain model" (steps: List<Step>, source_size: Small) {
  source = every_byte[..source_size]
  pieces = pieces_of(steps, source_size)
  expect patch_of(source, pieces).apply(source) == plain_apply(pieces, source)
}

test "another source is refused, even if the patch doesn't read the part that differs" {
  patch = patch_of("a cat", [:source_copy(2, 3)])
  expect patch.apply(each("A cat", "a ca", "a cats", "")) fails :wrong_source
}

test "a patch that doesn't make its target is refused" {
  patch = Patch { ..patch_of("", [:literal("cat")]), target_digest: Version.of("dog").digest }
  expect patch.apply("") fails :wrong_target
}

test "a target over the caller's limit is refused before it's made" {
  var patch = patch_of("", [:run(0, 3)])
  expect patch.apply("", max_size: 3) == [0, 0, 0]
  expect patch.apply("", max_size: 2) fails :over_limit(3)
  patch.delta.add(:run(0, 1 << 50))
  expect patch.apply("", max_size: 1 << 20) fails :over_limit(_)
}
