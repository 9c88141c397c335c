// Lemmas about a BitTree's levels.
part of bit_tree

// Like `summarizes`, but one child's bit is wrong, as it is partway through `set_leaf`.
spec fn is_stale_at(parents: [u64], children: [u64], stale: Int) -> Bool {
  children.size <= parents.size * 64 and every child in 0..parents.size * 64 {
    (level_has(parents, child) == (child < children.size and children[child] != 0))
      == (child != stale)
  }
}

spec fn is_lowest(level: [u64], number: Int) -> Bool {
  level_has(level, number) and every lower in 0..number { not level_has(level, lower) }
}

// Flipping the wrong bit brings a level up to date.
proof fn flip_mends(parents: [u64], children: [u64], stale: Int) {
  require 0 <= stale < children.size, is_stale_at(parents, children, stale)

  spec flipped = parents.with_item_at(stale / 64, parents[stale / 64] ^ bits.bit(stale % 64))
  claim summarizes(flipped, children)
}

// If a level is empty, so are the leaves.
proof fn empty_below(tree: BitTree, height: Int) {
  require 0 <= height < tree.levels.size, every word in tree.levels[height] { word == 0 }
  decreases height

  claim every word in tree.levels[0] { word == 0 }

  if height > 0 { empty_below(tree, height - 1) }
}
