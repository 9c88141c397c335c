// A set of numbers below a fixed limit, kept as a tree with 64 children to a node.
//
// Each node is one word. A leaf has a bit for each of 64 numbers, and any other node has a bit for
// each child that isn't empty. So the lowest member is found with one load for each level, and 2^32
// numbers take six levels.
import ./bits

part proofs/bit_tree

// The leaves come first, and the last level is the root alone.
pub type BitTree { levels: List<List<u64>> } where levels.size > 0
  claim @levels[@levels.size - 1].size == 1
  claim every height in 1..@levels.size { summarizes(@levels[height], @levels[height - 1]) }

pub fn BitTree.empty(limit: Size) -> BitTree {
  claim result.leaves().size == max(limit.ceil_div(64), 1)
  claim every leaf in result.leaves() { leaf == 0 }

  BitTree { levels: level_sizes(limit).map(size => List.filled(word_count(size), u64(0))) }
}

pub fn BitTree.full(limit: Size) -> BitTree {
  claim result.leaves().size == max(limit.ceil_div(64), 1)
  claim every at, leaf in result.leaves() { leaf == bits.first(min(limit - at * 64, 64)) }
  claim every number: Int { result.has(number) == (0 <= number < limit) }

  BitTree { levels: level_sizes(limit).map(size => full_level(size)) }
}

// The number of bits that each level uses.
pub fn level_sizes(limit: Size) -> List<Size> {
  claim result.size > 0 and result[0] == limit and result[result.size - 1] <= 64
  claim every height in 1..result.size {
    result[height - 1] > 64 and result[height] == result[height - 1].ceil_div(64)
  }

  var sizes: List<Size> = [limit], size = limit
  while size > 64 {
    invariant sizes.size > 0 and sizes[0] == limit and sizes[sizes.size - 1] == size

    decreases size

    size = size.ceil_div(64)
    sizes.push(size)
  }

  sizes
}

// Even a tree with no numbers has a root.
fn word_count(bit_count: Size) -> Size { max(bit_count.ceil_div(64), 1) }

fn full_level(bit_count: Size) -> List<u64> {
  claim result.size == word_count(bit_count)
  claim every at, word in result { word == bits.first(min(bit_count - at * 64, 64)) }

  List.filled_by(word_count(bit_count), word => bits.first(min(bit_count - word * 64, 64)))
}

pub fn BitTree.lowest(self) -> Int? {
  claim never panics
  claim if result is some(lowest) { @has(lowest) }
  claim every number: Int {
    if @has(number) { result is some(lowest) and lowest <= number }
  }

  var at = 0
  for height, level in reverse @levels {
    invariant if height == @levels.size { at == 0 } else { is_lowest(@levels[height], at) }

    word = level[at]
    if word == 0 {
      proof empty_below(self, height)
      return none
    }

    at = at * 64 + bits.lowest(word)
  }

  at
}

pub fn BitTree.leaf_count(self) -> Size { @levels[0].size }

// The members among the 64 numbers that start at 64 * index.
pub fn BitTree.leaf(self, index: Int) -> u64 { @levels[0][index] }

pub fn BitTree.set_leaf(edit self, index: Int, members: u64) {
  require 0 <= index < @leaf_count()

  claim never panics
  claim @leaves() == (old self).leaves().with_item_at(index, members)

  var at = index
  edit leaf = @levels[0][at]
  was_empty = leaf == 0
  leaf = members
  if was_empty == (members == 0) { return }

  // A parent changes only when its child has become empty, or has stopped being so.
  for height in 1..@levels.size {
    invariant every h in 1..@levels.size { h == height or summarizes(@levels[h], @levels[h - 1]) }
    invariant if height < @levels.size { is_stale_at(@levels[height], @levels[height - 1], at) }

    proof flip_mends(@levels[height], @levels[height - 1], at)
    child = bits.bit(at & 63)
    at >>= 6
    edit node = @levels[height][at]
    node ^= child
    prove (node & ~child != 0) == ((node != 0) == (node ^ child != 0))
    if node & ~child != 0 { return }
  }
}

pub fn BitTree.add(edit self, number: Int) {
  require 0 <= number >> 6 < @leaf_count()

  claim never panics
  claim @leaves().size == (old self).leaves().size
  claim every other: Int { @has(other) == (other == number or (old self).has(other)) }

  @set_leaf(number >> 6, @leaf(number >> 6) | bits.bit(number & 63))
}

pub fn BitTree.remove(edit self, number: Int) {
  require 0 <= number >> 6 < @leaf_count()

  claim never panics
  claim @leaves().size == (old self).leaves().size
  claim every other: Int { @has(other) == (other != number and (old self).has(other)) }

  @set_leaf(number >> 6, @leaf(number >> 6) & ~bits.bit(number & 63))
}

// The claims are written in these terms.

pub spec fn BitTree.leaves(self) -> [u64] { @levels[0] }

pub spec fn BitTree.has(self, number: Int) -> Bool { level_has(@levels[0], number) }

spec fn level_has(level: [u64], number: Int) -> Bool {
  0 <= number < level.size * 64 and has_bit(level[number / 64], number % 64)
}

// There's a bit for each child, which is set exactly if that child isn't empty.
spec fn summarizes(parents: [u64], children: [u64]) -> Bool {
  children.size <= parents.size * 64 and every child in 0..parents.size * 64 {
    level_has(parents, child) == (child < children.size and children[child] != 0)
  }
}
