// A set of numbers below a fixed limit, kept as a tree with 64 children to a node.
//
// Each node is one word. A leaf has a bit for each of 64 numbers, and any other node has a bit for
// each child that isn't empty. So the lowest member is found with one load for each level, and 2^32
// numbers take six levels.
import ./bits

// The leaves come first, and the last level is the root alone.
pub type BitTree { levels: List<List<u64>> } where levels.size > 0

pub fn BitTree.empty(limit: Size) -> BitTree {
  BitTree { levels: level_sizes(limit).map(size => List.filled(word_count(size), u64(0))) }
}

pub fn BitTree.full(limit: Size) -> BitTree {
  BitTree { levels: level_sizes(limit).map(size => full_level(size)) }
}

// The number of bits that each level uses.
fn level_sizes(limit: Size) -> List<Size> {
  claim result.size > 0

  var sizes: List<Size> = [limit], size = limit
  while size > 64 {
    decreases size

    size = size.ceil_div(64)
    sizes.push(size)
  }

  sizes
}

// Even a tree with no numbers has a root.
fn word_count(bit_count: Size) -> Size { max(bit_count.ceil_div(64), 1) }

fn full_level(bit_count: Size) -> List<u64> {
  List.filled_by(word_count(bit_count), word => bits.first(min(bit_count - word * 64, 64)))
}

pub fn BitTree.lowest(self) -> Int? {
  var at = 0
  for level in reverse @levels {
    word = level[at]
    if word == 0 { return none }
    at = at * 64 + bits.lowest(word)
  }

  at
}

// The members among the 64 numbers that start at 64 * index.
pub fn BitTree.leaf(self, index: Int) -> u64 { @levels[0][index] }

pub fn BitTree.set_leaf(edit self, index: Int, members: u64) {
  var at = index
  edit leaf = @levels[0][at]
  was_empty = leaf == 0
  leaf = members
  if was_empty == (members == 0) { return }

  // A parent changes only when its child has become empty, or has stopped being so.
  for height in 1..@levels.size {
    child = bits.bit(at & 63)
    at >>= 6
    edit node = @levels[height][at]
    node ^= child
    if node & ~child != 0 { return }
  }
}

pub fn BitTree.add(edit self, number: Int) {
  @set_leaf(number >> 6, @leaf(number >> 6) | bits.bit(number & 63))
}

pub fn BitTree.remove(edit self, number: Int) {
  @set_leaf(number >> 6, @leaf(number >> 6) & ~bits.bit(number & 63))
}
