// What tidying needs to know of an output copy, to write it in another form.
part of tidy

// Whether these are the target's bytes from `start` on, whatever the source is.
spec fn spells(bytes: [u8], target: Content, start: Int) -> Bool {
  every at in start..start + bytes.size { target.at(at) == :added(bytes[at - start]) }
}

spec fn repeats_pattern(target: Content, start: Int, distance: Int, size: Int) -> Bool {
  require distance >= 1

  every at in start..start + size {
    target.at(at) == target.at(start - distance + (at - start) % distance)
  }
}

proof fn copy_repeats_pattern(target: Content, start: Int, distance: Int, size: Int) {
  require distance >= 1, target.repeats(start, start + size, distance)
  claim repeats_pattern(target, start, distance, size) by {
    prove every at in start..start + size {
      target.at(at) == target.at(start - distance + (at - start) % distance)
    } by {
      copy_repeats(target, start, distance, size, at - start)
    }
  }
}
