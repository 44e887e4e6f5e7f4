// Shows that flattening makes the root's bytes. The output always fits the start of them, and each
// node or literal that's remembered is really there.
part of flatten

spec fn Writer.target(self) -> Content { @forest.content(@root) }

// The forest's literals, as if they were one version.
spec fn Writer.added(self) -> Content {
  claim every at in 0..@forest.literals.size { result.at(at) == :added(@forest.literals[at]) }

  Content { cells: @forest.literals.map(byte => :added(byte)) }
}

// Whether the target has a tree's bytes at a position.
spec fn Writer.has_tree(self, tree: Int, position: Int) -> Bool {
  @forest.content(tree).matches(0, @target(), position, @forest.content(tree).cells.size)
}

// Whether a tree is what the output needs next.
spec fn Writer.is_next(self, tree: Int) -> Bool {
  @forest.has(tree)
    and @output.target_size + @forest.nodes[tree].size <= @target().cells.size
    and @has_tree(tree, @output.target_size)
}

// Whether all that's been done so far is right.
spec fn Writer.is_sound(self) -> Bool {
  @forest.has(@root)
    and @output.source_size == @forest.source_size
    and @output.fits(@target())
    and @literals.agrees_with(Facts {
      version: @added(),
      output: @target(),
      output_size: @output.target_size,
    })
    and @ends.size == @forest.nodes.size
    and every tree, end in @ends {
      start = end - @forest.nodes[tree].size
      end == 0 or (0 <= start and end <= @output.target_size and @has_tree(tree, start))
    }
}

// Whether it's at the same job, and the output is longer by this many bytes.
spec fn Writer.has_grown_by(self, before: Writer, size: Int) -> Bool {
  identical(@forest, before.forest)
    and @root == before.root
    and @output.target_size == before.output.target_size + size
}

// Once a repeat's first period is written, the rest is a copy of the output.
proof fn pattern_repeats(pattern: Content, target: Content, start: Int, size: Int, period: Int) {
  require period > 0
  require every at in start..start + size { target.at(at) == pattern.at((at - start) % period) }
  claim target.repeats(start + period, start + size, period)
}
