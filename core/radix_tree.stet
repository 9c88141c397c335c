// A map from numbers to values, kept as a tree of three levels, like a page table.
//
// A branch or a leaf is made when its first value comes and released when its last one goes. The
// root reaches as far as the highest key there has been, which for a key of 32 bits takes 2 MB.
const node_shift = 8
const node_size = 1 << node_shift

// A leaf's slots hold values, and a branch's hold leaves.
type Node<T: Owned> { count: Int, slots: List<T?> } where slots.size == node_size
  claim @count == @slots.count(slot => slot is not none)

fn Node.new() -> Node<T> {
  Node { count: 0, slots: List<T?>.filled_by(node_size, _ => none) }
}

pub type RadixTree<T: Owned> {
  branches: List<Node<Node<T>>?>,
  // The last ones to be emptied, so that a value that comes and goes doesn't build them anew.
  spare_branch: Node<Node<T>>? = none,
  spare_leaf: Node<T>? = none,
}
  // No empty node stays in the tree.
  claim every place in @branches {
    if place is some(branch) {
      branch.count > 0 and every slot in branch.slots {
        if slot is some(leaf) { leaf.count > 0 }
      }
    }
  }
  claim if @spare_branch is some(branch) { branch.count == 0 }
  claim if @spare_leaf is some(leaf) { leaf.count == 0 }

pub fn RadixTree.new() -> RadixTree<T> { RadixTree { branches: [] } }

fn branch_index(key: Int) -> Int { key >> (2 * node_shift) }

fn leaf_index(key: Int) -> Int { (key >> node_shift) & (node_size - 1) }

fn value_index(key: Int) -> Int { key & (node_size - 1) }

pub fn RadixTree.get(self, key: Int) -> edit T? {
  edit place = try @branches.get(branch_index(key))
  edit branch = try place
  edit leaf = try branch.slots[leaf_index(key)]
  try leaf.slots[value_index(key)]
}

pub fn RadixTree.put(edit self, key: Size, take value: T) {
  claim identical(@get(key), some(old value))
  claim every other: Int {
    other == key or identical(@get(other), (old self).get(other))
  }

  index = branch_index(key)
  while @branches.size <= index {
    decreases index - @branches.size

    @branches.push(none)
  }

  edit place = @branches[index]
  if place is none { place = @spare_branch.take() else Node<Node<T>>.new() }
  edit branch = place else panic("the branch was just made")
  if branch.slots[leaf_index(key)] is none {
    branch.slots[leaf_index(key)] = @spare_leaf.take() else Node<T>.new()
    branch.count += 1
  }

  edit leaf = branch.slots[leaf_index(key)] else panic("the leaf was just made")
  if replace(edit leaf.slots[value_index(key)], value) is none { leaf.count += 1 }
}

pub fn RadixTree.remove(edit self, key: Int) {
  claim @get(key) is none
  claim every other: Int {
    other == key or identical(@get(other), (old self).get(other))
  }

  edit place = @branches.get(branch_index(key)) else return
  edit branch = place else return
  edit leaf = branch.slots[leaf_index(key)] else return
  if leaf.slots[value_index(key)].take() is none { return }
  leaf.count -= 1
  if leaf.count > 0 { return }

  @spare_leaf = branch.slots[leaf_index(key)].take()
  branch.count -= 1
  if branch.count == 0 { @spare_branch = place.take() }
}
