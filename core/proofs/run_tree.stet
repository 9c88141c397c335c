// Lemmas that relate a RunTree's nodes to its members.
part of run_tree

spec fn RunTree.is_fresh_below(self, height: Int) -> Bool {
  every lower, level in @levels {
    if lower < height {
      every index: Int { not level.stale.has(index) }
    }
  }
}

// When a child changes, only its own parent has to be marked.
proof fn one_child_changed(level: Level, marked: Level, before: [Runs], after: [Runs], at: Int) {
  require level.follows(before), 0 <= at < before.size, after.size == before.size
  require every other in 0..before.size { other == at or after[other] == before[other] }
  require marked.nodes == level.nodes, marked.stale.leaves().size == level.stale.leaves().size
  require every index: Int {
    marked.stale.has(index) == (index == at >> 6 or level.stale.has(index))
  }

  claim marked.follows(after)

  prove every index in 0..level.nodes.size {
    index == at >> 6 or identical(children_of(after, index), children_of(before, index))
  }
}

// A level's first nodes have the same runs as their children.
proof fn same_as_children(tree: RunTree, height: Int, count: Int) {
  require 0 <= height < tree.levels.size, tree.is_fresh_below(height + 1)
  require 0 <= count <= tree.levels[height].nodes.size
  decreases count

  spec all = children(tree.members, tree.levels, height)
  claim joined(tree.levels[height].nodes[..count]) == joined(all[..min(count * 64, all.size)])

  if count > 0 {
    same_as_children(tree, height, count - 1)
    prove not tree.levels[height].stale.has(count - 1)
    runs.joined_in_two(all[..min(count * 64, all.size)], (count - 1) * 64)
  }
}

// So each whole level has the same runs as the leaves.
proof fn same_as_leaves(tree: RunTree, height: Int) {
  require 0 <= height <= tree.levels.size, tree.is_fresh_below(height)
  decreases height

  claim joined(children(tree.members, tree.levels, height))
    == joined(children(tree.members, tree.levels, 0))

  if height > 0 {
    same_as_leaves(tree, height - 1)
    same_as_children(tree, height - 1, tree.levels[height - 1].nodes.size)
  }
}

// So joining some children can't overflow.
proof fn sizes_are_small(tree: RunTree, height: Int, start: Int, end: Int) {
  require 0 <= height <= tree.levels.size, tree.is_fresh_below(height)

  spec all = children(tree.members, tree.levels, height)

  require 0 <= start <= end <= all.size

  claim joined(all[start..end]).size <= tree.leaves().size * 64

  same_as_leaves(tree, height)
  leaves_are_described(tree, tree.leaves().size)
  runs.joined_in_two(all, end)
  runs.joined_in_two(all[..end], start)
}

// What the runs of the first leaves say about the members.
proof fn leaves_are_described(tree: RunTree, count: Int) {
  require 0 <= count <= tree.leaves().size
  decreases count

  spec all = children(tree.members, tree.levels, 0)
  spec sum = joined(all[..count])
  spec end = count * 64
  claim sum.size == end
  claim tree.has_all(end - sum.tail, sum.tail) and not tree.has(end - sum.tail - 1)
  claim every start: Int {
    if start + sum.longest < end { not tree.has_all(start, sum.longest + 1) }
  }

  if count > 0 {
    leaves_are_described(tree, count - 1)
    bits_are_members(tree, count - 1)
    spec word = tree.leaves()[count - 1]
    spec last = Runs.of_word(word)
    spec edge = end - 64

    // A longer run can't lie within the last leaf.
    prove every start in edge..end {
      not tree.has_all(start, sum.longest + 1) or start + sum.longest >= end
    } by {
      prove not has_run(word, start - edge, last.longest + 1)
    }
  }
}

proof fn bits_are_members(tree: RunTree, index: Int) {
  require 0 <= index < tree.leaves().size

  claim every at in 0..64 {
    has_bit(tree.leaves()[index], at) == tree.has(index * 64 + at)
  }
}
