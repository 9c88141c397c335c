// A BitTree that can also find a run of members, however many shorter ones come before it.
//
// Each node sums up the runs in its 64 children, and the lowest nodes' children are the BitTree's
// leaves. A change only marks its node as stale, and the next search brings the nodes up to date.
// So a volume's groups can come and go without paying for searches that they never make.
import ./bit_tree { BitTree }
import ./runs { Runs }

type Level { nodes: List<Runs>, stale: BitTree }

// The lowest level comes first, and the last is the root alone.
pub type RunTree { members: BitTree, levels: List<Level> }

pub fn RunTree.full(limit: Size) -> RunTree {
  members = BitTree.full(limit)
  levels = bit_tree.level_sizes(members.leaf_count()).map(children => {
    size = children.ceil_div(64)
    Level { nodes: List.filled(size, Runs.empty()), stale: BitTree.full(size) }
  })

  RunTree { members, levels }
}

pub fn RunTree.lowest(self) -> Int? { @members.lowest() }

pub fn RunTree.leaf_count(self) -> Size { @members.leaf_count() }

pub fn RunTree.leaf(self, index: Int) -> u64 { @members.leaf(index) }

pub fn RunTree.set_leaf(edit self, index: Int, members: u64) {
  require 0 <= index < @leaf_count()

  @members.set_leaf(index, members)
  @levels[0].stale.add(index >> 6)
}

// The first `wanted` members of the lowest run that has so many, or else all of the longest run,
// the lowest of equals. Returns their start and their count. The tree mustn't be empty.
pub fn RunTree.find_run(edit self, wanted: Size) -> (Int, Int) {
  require wanted > 0

  @refresh()
  length = min(@levels[@levels.size - 1].nodes[0].longest, wanted)
  (@lowest_run(length), length)
}

fn RunTree.refresh(edit self) {
  for height in 0..@levels.size {
    while @levels[height].stale.lowest() is some(index) {
      runs = @join_children(height, index)
      @levels[height].stale.remove(index)
      has_changed = replace(edit @levels[height].nodes[index], runs) != runs
      if has_changed and height + 1 < @levels.size { @levels[height + 1].stale.add(index >> 6) }
    }
  }
}

fn RunTree.join_children(self, height: Int, index: Int) -> Runs {
  var runs = Runs.empty()
  for at in index * 64..min(index * 64 + 64, @child_count(height)) {
    runs = runs.then(@child(height, at))
  }

  runs
}

// Goes down to the first leaf by which some run has reached this length.
fn RunTree.lowest_run(self, length: Int) -> Int {
  var before = Runs.empty(), at = 0
  for height in reverse 0..@levels.size {
    at *= 64
    loop {
      through = before.then(@child(height, at))
      if through.longest >= length { break }
      before = through
      at += 1
    }
  }

  before.start_of_run(@leaf(at), length)
}

// The children of a whole level are numbered together.
fn RunTree.child(self, height: Int, at: Int) -> Runs {
  if height == 0 { Runs.of_word(@leaf(at)) } else { @levels[height - 1].nodes[at] }
}

fn RunTree.child_count(self, height: Int) -> Size {
  if height == 0 { @leaf_count() } else { @levels[height - 1].nodes.size }
}

// The claims are written in these terms.

pub spec fn RunTree.leaves(self) -> [u64] { @members.leaves() }

pub spec fn RunTree.has(self, number: Int) -> Bool { @members.has(number) }
