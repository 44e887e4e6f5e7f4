// Shows where the bytes of an output copy can be found.
part of maker

spec fn Trees.describe(self, delta: Delta) -> Bool {
  @forest.has(@target)
    and @forest.source_size == delta.source_size
    and @forest.nodes[@target].size == delta.target_size
    and @forest.content(@target) == delta.content()
}

// A part of a copy that stays within one period is also in the period before the copy.
proof fn hop_lands(target: Content, start: Int, distance: Int, skipped: Int, size: Int) {
  require distance >= 1, skipped >= 0, 0 <= size <= distance - skipped % distance
  require target.repeats(start, start + skipped + size, distance)
  claim target.matches(start - distance + skipped % distance, target, start + skipped, size)

  prove every at in start + skipped..start + skipped + size {
    target.at(at) == target.at(at - skipped - distance + skipped % distance)
  } by {
    copy_repeats(target, start, distance, skipped + size, at - start)
  }
}
