// Lemmas about which runs a request for data takes.
part of free_space

// What's free afterward is what was free, apart from these extents.
spec fn FreeSpace.has_given(self, extents: [Extent], after: FreeSpace) -> Bool {
  (every extent in extents { extent.count > 0 and @is_all_free(extent) }) and every block: Int {
    after.is_free(block) == (@is_free(block) and not any_has(extents, block))
  }
}

// One step of the rule.
spec fn FreeSpace.is_next_run(self, next: Extent, wanted: Int) -> Bool {
  0 < next.count <= wanted
    and @is_all_free(next)
    and (next.count == wanted or @is_whole_run(next))
    and every other: Extent {
      if @is_all_free(other) and other.count >= next.count {
        next.start <= other.start and (next.count == wanted or other.count == next.count)
      }
    }
}

// A search changes the tree's nodes, but not which blocks are free.
proof fn found_run_is_next(space: FreeSpace, searched: FreeSpace, next: Extent, wanted: Int) {
  require searched.blocks.leaves() == space.blocks.leaves()
  require 0 < next.count <= wanted, searched.blocks.is_lowest_run(next.start, next.count)
  require next.count == wanted or searched.blocks.has_none_longer(next.count)

  claim space.is_next_run(next, wanted)

  prove every other: Extent {
    if space.is_all_free(other) and other.count >= next.count {
      next.start <= other.start and (next.count == wanted or other.count == next.count)
    }
  } by {
    prove searched.blocks.has_all(other.start, next.count)
    prove other.count == next.count or searched.blocks.has_all(other.start, next.count + 1)
  }

  if next.count < wanted {
    prove not searched.blocks.has_all(next.start - 1, next.count + 1)
    prove not searched.blocks.has_all(next.start, next.count + 1)
  }
}

proof fn next_run_keeps_rule(
  space: FreeSpace,
  now: FreeSpace,
  taken: [Extent],
  next: Extent,
  wanted: Int,
) {
  require space.has_given(taken, now),
    are_spaced_in_any_order(taken),
    space.are_longest_runs(taken, none)
  require now.is_next_run(next, wanted)

  spec all = taken + [next]
  claim are_spaced_in_any_order(all) and space.is_all_free(next)
  claim if next.count < wanted {
    space.are_longest_runs(all, none)
  } else {
    space.takes_longest_first(all)
  }

  prove next.has(next.start) and next.has(next.start + next.count - 1)

  // Only whole runs have been taken, so the others are as they were.
  prove every other: Extent {
    if space.is_left_by(taken, none, other) { now.is_all_free(other) }
  }

  if next.count == wanted { prove space.is_lowest_fit(all, next) }
}

// Any run of free blocks is either within a whole run, or spaced from it.
proof fn whole_run_contains_or_avoids(space: FreeSpace, run: Extent, other: Extent) {
  require space.is_whole_run(run), run.count > 0, space.is_all_free(other), other.count > 0

  claim if run.has(other.start) {
    other.start + other.count <= run.start + run.count
  } else {
    run.is_spaced_from(other)
  }

  prove space.is_free(run.start) and space.is_free(run.start + run.count - 1)
}

proof fn order_is_ignored(space: FreeSpace, after: FreeSpace, taken: [Extent], sorted: [Extent]) {
  require space.has_given(taken, after),
    are_spaced_in_any_order(taken),
    space.takes_longest_first(taken)
  require is_permutation(sorted, taken), sorted.sorted((a, b) => a.start < b.start)

  claim space.has_given(sorted, after)
    and are_spaced_in_order(sorted)
    and space.takes_longest_first(sorted)

  prove every extent in sorted { taken.has(extent) }
  prove are_spaced_in_any_order(sorted)
  prove every rest in taken {
    if space.are_longest_runs(taken, rest) and space.is_lowest_fit(taken, rest) {
      space.are_longest_runs(sorted, rest) and space.is_lowest_fit(sorted, rest)
    }
  } by {
    prove every other: Extent {
      space.is_left_by(sorted, rest, other) == space.is_left_by(taken, rest, other)
    }
  }
}

// If the longest runs don't hold enough, nor does any other choice of that many extents.
//
// Allow each extent as many blocks as the shortest of the runs has. An extent with more lies within
// one of the runs, so all that a choice has over its allowance is part of what the runs have over
// theirs.
proof fn one_more_is_needed(space: FreeSpace, longest: [Extent], count: Int) {
  require space.are_longest_runs(longest, none), every run in longest { run.count > 0 }
  require longest.sum(run => run.count) < count, longest.size <= Size.max_items()

  claim space.needs_extents(count, longest.size + 1)

  if longest.min_by(run => run.count) is some(shortest) {
    prove every choice: List<Extent> {
      if space.could_give(choice) and 0 < choice.size <= longest.size {
        choice.sum(extent => extent.count) < count
      }
    } by {
      spec last = choice[choice.size - 1]
      choice_is_limited(space, longest, shortest, choice, last.start + last.count)
      excess_is_limited(longest, shortest.count, last.start + last.count)
    }
  }
}

// What these runs have over their allowance, in the blocks below `end`.
spec fn excess(all: [Extent], allowance: Int, end: Int) -> Int {
  claim result >= 0

  run = all.last() else return 0
  excess(all[..all.size - 1], allowance, end) + max(min(run.count, end - run.start) - allowance, 0)
}

proof fn excess_is_limited(all: [Extent], allowance: Int, end: Int) {
  require every run in all { run.count >= allowance }
  decreases all.size

  claim all.size * allowance + excess(all, allowance, end) <= all.sum(run => run.count)

  if all.size > 0 { excess_is_limited(all[..all.size - 1], allowance, end) }
}

proof fn excess_grows(all: [Extent], allowance: Int, start: Int, end: Int) {
  require allowance >= 0, start <= end
  decreases all.size

  spec gain = excess(all, allowance, end) - excess(all, allowance, start)
  claim gain >= 0
  claim every run in all {
    if run.start <= start and end <= run.start + run.count { gain >= end - start - allowance }
  }

  if all.size > 0 { excess_grows(all[..all.size - 1], allowance, start, end) }
}

proof fn choice_is_limited(
  space: FreeSpace,
  longest: [Extent],
  shortest: Extent,
  choice: [Extent],
  end: Int,
) {
  require space.are_longest_runs(longest, none),
    longest.has(shortest),
    every run in longest { run.count > 0 }
  require space.could_give(choice),
    if choice.last() is some(last) { last.start + last.count <= end }
  decreases choice.size

  claim choice.sum(extent => extent.count)
    <= choice.size * shortest.count + excess(longest, shortest.count, end)

  if choice.last() is some(last) {
    choice_is_limited(space, longest, shortest, choice[..choice.size - 1], last.start)
    excess_grows(longest, shortest.count, last.start, last.start + last.count)
    excess_grows(longest, shortest.count, last.start + last.count, end)
    if longest.first_where(run => run.has(last.start)) is some(run) {
      whole_run_contains_or_avoids(space, run, last)
    } else {
      prove space.is_left_by(longest, none, last)
    }
  }
}
