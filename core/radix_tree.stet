// A map from numbers to values, kept as a tree of two levels, like a page table.
//
// A leaf is made when its first value comes and released when its last one goes. The root reaches
// as far as the highest key there has been, so this suits keys that are handed out lowest first.
const leaf_shift = 8
const leaf_size = 1 << leaf_shift

type Leaf<T: Owned> { count: Int, values: List<T?> } where values.size == leaf_size
  claim @count == @values.count(value => value is not none)

fn Leaf.new() -> Leaf<T> {
  Leaf { count: 0, values: List<T?>.filled_by(leaf_size, _ => none) }
}

pub type RadixTree<T: Owned> {
  leaves: List<Leaf<T>?>,
  // The last leaf to be emptied, so that a value that comes and goes doesn't build one each time.
  spare: Leaf<T>? = none,
}
  claim if @spare is some(leaf) { leaf.count == 0 }

pub fn RadixTree.new() -> RadixTree<T> { RadixTree { leaves: [] } }

pub fn RadixTree.get(self, key: Int) -> edit T? {
  edit place = try @leaves.get(key >> leaf_shift)
  edit leaf = try place
  try leaf.values[key & (leaf_size - 1)]
}

pub fn RadixTree.put(edit self, key: Size, take value: T) {
  claim identical(@get(key), some(old value))
  claim every other: Int {
    other == key or identical(@get(other), (old self).get(other))
  }

  index = key >> leaf_shift
  while @leaves.size <= index {
    decreases index - @leaves.size

    @leaves.push(none)
  }

  edit place = @leaves[index]
  if place is none { place = @spare.take() else Leaf<T>.new() }
  edit leaf = place else panic("the leaf was just made")
  if replace(edit leaf.values[key & (leaf_size - 1)], value) is none { leaf.count += 1 }
}

pub fn RadixTree.remove(edit self, key: Int) {
  claim @get(key) is none
  claim every other: Int {
    other == key or identical(@get(other), (old self).get(other))
  }

  edit place = @leaves.get(key >> leaf_shift) else return
  edit leaf = place else return
  if leaf.values[key & (leaf_size - 1)].take() is none { return }
  leaf.count -= 1
  if leaf.count == 0 { @spare = place.take() }
}
