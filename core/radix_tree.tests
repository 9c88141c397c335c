import sim

// These lie on both sides of the edges of leaves and branches.
const keys: List<Size> = [0, 1, 255, 256, 511, 65_535, 65_536, 70_000, 200_000]

type Pick = Int where 0 <= it < 9
type Step = put(Pick, u8) | remove(Pick)

fn RadixTree.leaf_count(self) -> Int {
  @branches.sum(place => if place is some(branch) {
    branch.slots.count(leaf => leaf is not none)
  } else {
    0
  })
}

test "it behaves like a Map, and no empty node stays in the tree" (steps: List<Step>) {
  var tree = RadixTree<u8>.new(), model = Map<Int, u8>()
  for step in steps {
    match step {
      :put(pick, value) => {
        tree.put(keys[pick], value)
        model[keys[pick]] = value
      }
      :remove(pick) => {
        tree.remove(keys[pick])
        _ = model.swap_remove(keys[pick])
      }
    }

    for key in keys { expect tree.get(key) == model.get(key) }
    expect tree.get(-1) is none and tree.get(Int.max_value()) is none
    leaves_needed = Set.of(model.keys().map(key => key / 256)).size
    branches_needed = Set.of(model.keys().map(key => key / 65_536)).size
    expect tree.leaf_count() == leaves_needed
    expect tree.branches.count(branch => branch is not none) == branches_needed
  }
}

// A key may be any block of the largest disk.
test "a value takes a few megabytes at most, however high its key is" {
  key = each(0, 1 << 16, 1 << 24, 1 << 28, (1 << 32) - 1)
  var tree = RadixTree<u8>.new()
  expect sim.bytes_allocated(() => tree.put(key, 1)) <= 32 * 1024 + key / 512
}
