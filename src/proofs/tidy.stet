// What tidying needs to know of an output copy, to write it in another form.
part of tidy

// Whether these are the target's bytes from `start` on, whatever the source is.
spec fn spells(bytes: [u8], target: Content, start: Int) -> Bool {
  every at in start..start + bytes.size { target.at(at) == :added(bytes[at - start]) }
}
