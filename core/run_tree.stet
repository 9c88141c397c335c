// A BitTree that can also find a run of members, however many shorter ones come before it.
//
// Each node sums up the runs in its 64 children, and the lowest nodes' children are the BitTree's
// leaves. A change only marks its node as stale, and the next search brings the nodes up to date.
// So a volume's groups can come and go without paying for searches that they never make.
import ./bit_tree { BitTree }
import ./bits
import ./runs { Runs, has_run, joined }

part proofs/run_tree

type Level { nodes: List<Runs>, stale: BitTree }

// The lowest level comes first, and the last is the root alone.
pub type RunTree { members: BitTree, levels: List<Level> } where levels.size > 0
  claim @levels[@levels.size - 1].nodes.size == 1
  claim every height, level in @levels { level.follows(children(@members, @levels, height)) }

pub fn RunTree.full(limit: Size) -> RunTree {
  claim result.leaves().size == max(limit.ceil_div(64), 1)
  claim every at, leaf in result.leaves() { leaf == bits.first(min(limit - at * 64, 64)) }
  claim every number: Int { result.has(number) == (0 <= number < limit) }

  members = BitTree.full(limit)
  levels = bit_tree.level_sizes(members.leaf_count()).map(children => {
    size = children.ceil_div(64)
    Level { nodes: List.filled(size, Runs.empty()), stale: BitTree.full(size) }
  })

  RunTree { members, levels }
}

pub fn RunTree.lowest(self) -> Int? { @members.lowest() }

pub fn RunTree.leaf_count(self) -> Size { @members.leaf_count() }

pub fn RunTree.leaf(self, index: Int) -> u64 { @members.leaf(index) }

pub fn RunTree.set_leaf(edit self, index: Int, members: u64) {
  require 0 <= index < @leaf_count()

  claim never panics
  claim @leaves() == (old self).leaves().with_item_at(index, members)

  @members.set_leaf(index, members)
  @levels[0].stale.add(index >> 6)
  proof one_child_changed(
    (old @levels)[0],
    @levels[0],
    children(old @members, old @levels, 0),
    children(@members, @levels, 0),
    index,
  )
}

// The first `wanted` members of the lowest run that has so many, or else all of the longest run,
// the lowest of equals. Returns their start and their count, or none if the tree is empty.
pub fn RunTree.find_run(edit self, wanted: Size) -> (Int, Int)? {
  require wanted > 0

  claim never panics
  claim terminates
  claim @leaves() == (old self).leaves()
  claim if result is none {
    every number: Int { not @has(number) }
  }

  claim if result is some((start, count)) {
    0 < count <= wanted
      and @is_lowest_run(start, count)
      and (count == wanted or @has_none_longer(count))
  }

  @refresh()
  length = min(@levels[@levels.size - 1].nodes[0].longest, wanted)
  proof same_as_leaves(self, @levels.size)
  proof leaves_are_described(self, @leaves().size)
  if length == 0 {
    prove every number: Int { not @has(number) } by { prove not @has_all(number, 1) }
    return none
  }

  (@lowest_run(length), length)
}

fn RunTree.refresh(edit self) {
  claim never panics
  claim terminates
  claim @leaves() == (old self).leaves() and @is_fresh_below(@levels.size)

  for height in 0..@levels.size {
    invariant @leaves() == (old self).leaves() and @levels.size == old @levels.size
    invariant @is_fresh_below(height)

    spec var done = 0
    while @levels[height].stale.lowest() is some(index) {
      invariant @leaves() == (old self).leaves() and @levels.size == old @levels.size
      invariant @is_fresh_below(height)
      invariant done <= @levels[height].nodes.size
      invariant every lower in 0..done { not @levels[height].stale.has(lower) }
      decreases @levels[height].nodes.size - done

      spec done = index + 1
      node = @join_children(height, index)
      @levels[height].stale.remove(index)
      has_changed = replace(edit @levels[height].nodes[index], node) != node
      if has_changed and height + 1 < @levels.size { @levels[height + 1].stale.add(index >> 6) }
    }
  }
}

fn RunTree.join_children(self, height: Int, index: Int) -> Runs {
  spec all = children(@members, @levels, height)

  require 0 <= height < @levels.size, 0 <= index < @levels[height].nodes.size
  proved require @is_fresh_below(height)

  claim never panics
  claim result.exact() == joined(children_of(all, index))

  var node = Runs.empty()
  for at in index * 64..min(index * 64 + 64, @child_count(height)) {
    invariant node.exact() == joined(all[index * 64..at])

    proof sizes_are_small(self, height, index * 64, at + 1)
    node = node.then(@child(height, at))
  }

  node
}

// Goes down to the first leaf by which some run has reached this length.
fn RunTree.lowest_run(self, length: Int) -> Int {
  require 0 < length <= @levels[@levels.size - 1].nodes[0].longest
  proved require @is_fresh_below(@levels.size)

  claim never panics
  claim terminates
  claim @is_lowest_run(result, length)

  var before = Runs.empty(), at = 0
  for height in reverse 0..@levels.size {
    invariant 0 <= at < children(@members, @levels, height).size
    invariant before.exact() == joined(children(@members, @levels, height)[..at])
    invariant before.longest
      < length
      <= joined(children(@members, @levels, height)[..at + 1]).longest

    spec all = children(@members, @levels, height)
    spec end = min(at * 64 + 64, all.size)
    proof same_as_children(self, height, at)
    proof same_as_children(self, height, at + 1)
    at *= 64
    loop {
      invariant 0 <= at < end and before.exact() == joined(all[..at]) and before.longest < length
      decreases end - at

      proof sizes_are_small(self, height, 0, at + 1)
      through = before.then(@child(height, at))
      prove through.exact() == joined(all[..at + 1])
      if through.longest >= length { break }
      before = through
      at += 1
    }
  }

  proof leaves_are_described(self, at)
  start = before.start_of_run(@leaf(at), length)
  proof bits_are_members(self, at)
  start
}

// The children of a whole level are numbered together.
fn RunTree.child(self, height: Int, at: Int) -> Runs {
  require 0 <= height < @levels.size, 0 <= at < @child_count(height)

  claim result == children(@members, @levels, height)[at]

  if height == 0 { Runs.of_word(@leaf(at)) } else { @levels[height - 1].nodes[at] }
}

fn RunTree.child_count(self, height: Int) -> Size {
  if height == 0 { @leaf_count() } else { @levels[height - 1].nodes.size }
}

// The claims are written in these terms.

pub spec fn RunTree.leaves(self) -> [u64] { @members.leaves() }

pub spec fn RunTree.has(self, number: Int) -> Bool { @members.has(number) }

pub spec fn RunTree.has_all(self, start: Int, count: Int) -> Bool {
  every number in start..start + count { @has(number) }
}

// No run of `count` members starts before this one.
pub spec fn RunTree.is_lowest_run(self, start: Int, count: Int) -> Bool {
  @has_all(start, count) and every other: Int {
    if @has_all(other, count) { start <= other }
  }
}

pub spec fn RunTree.has_none_longer(self, count: Int) -> Bool {
  every start: Int { not @has_all(start, count + 1) }
}

// Each node sums up its children, unless it's marked as stale.
spec fn Level.follows(self, all: [Runs]) -> Bool {
  @nodes.size == all.size.ceil_div(64)
    and @nodes.size <= @stale.leaves().size * 64
    and (every index: Int {
      if @stale.has(index) { index < @nodes.size }
    })
    and every index, node in @nodes {
      @stale.has(index) or node.exact() == joined(children_of(all, index))
    }
}

// The children of all the nodes at this height.
spec fn children(members: BitTree, levels: [Level], height: Int) -> [Runs] {
  require 0 <= height <= levels.size

  if height == 0 {
    members.leaves().map(leaf => Runs.of_word(leaf))
  } else {
    levels[height - 1].nodes
  }
}

spec fn children_of(all: [Runs], index: Int) -> [Runs] {
  require 0 <= index * 64 <= all.size

  all[index * 64..min(index * 64 + 64, all.size)]
}
