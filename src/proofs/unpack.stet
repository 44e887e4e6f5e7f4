// Says what it means for the nodes that are remembered to be where they're said to be.
part of unpack

spec fn Unpacker.remembers_only_before(self, end: Int) -> Bool {
  every tree, at in @starts { @forest.has(tree) and at + @forest.nodes[tree].size <= end }
}

spec fn Unpacker.remembers_rightly(self, source: [u8], bytes: [u8]) -> Bool {
  every tree, at in @starts {
    @forest.content(tree).gives(0, @forest.content(tree).cells.size, source, bytes, at)
  }
}
