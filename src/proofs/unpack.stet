// Says what it means for the nodes that are remembered to be where they're said to be.
part of unpack

spec fn Unpacker.remembers_only_before(self, end: Int) -> Bool {
  every tree, at in @starts { @forest.has(tree) and at + @forest.nodes[tree].size <= end }
}

spec fn Unpacker.remembers_rightly(self, source: [u8], bytes: [u8]) -> Bool {
  every tree, at in @starts {
    @forest.content(tree).gives(0, @forest.content(tree).cells.size, source, bytes, at)
  }
}

// A stretch of a repeat is the end of the pattern, then its start, and then those over again.
proof fn period_wraps(whole: Content, pattern: Content, skipped: Int, size: Int, head: Int) {
  spec period = pattern.cells.size

  require period > 0, skipped >= 0, size > 0, head == min(period - skipped % period, size)
  require every at in 0..skipped + size { whole.at(at) == pattern.at(at % period) }

  claim pattern.matches(skipped % period, whole, skipped, head)
  claim pattern.matches(0, whole, skipped + head, min(period, size) - head)
  claim every at in skipped..skipped + size {
    whole.at(at) == whole.at(skipped + (at - skipped) % period)
  }
}
