import sim

// These lie on both sides of the edges of leaves.
const keys: List<Size> = [0, 1, 255, 256, 511, 70_000]

type Pick = Int where 0 <= it < 6
type Step = put(Pick, u8) | remove(Pick)

test "it behaves like a Map, and no empty leaf stays in the tree" (steps: List<Step>) {
  var tree = RadixTree<u8>.new(), model = Map<Int, u8>()
  for step in steps {
    match step {
      :put(pick, value) => {
        tree.put(keys[pick], value)
        model[keys[pick]] = value
      }
      :remove(pick) => {
        tree.remove(keys[pick])
        _ = model.swap_remove(keys[pick])
      }
    }

    for key in keys { expect tree.get(key) == model.get(key) }
    expect tree.get(-1) is none and tree.get(Int.max_value()) is none
    leaves_needed = Set.of(model.keys().map(key => key / 256)).size
    expect tree.leaves.count(leaf => leaf is not none) == leaves_needed
  }
}

// A key may be any block of the largest disk.
test "a value takes a few megabytes at most, however high its key is" {
  key = each(0, 1 << 16, 1 << 24, 1 << 28, (1 << 32) - 1)
  var tree = RadixTree<u8>.new()
  expect sim.bytes_allocated(() => tree.put(key, 1)) <= 32 * 1024 + key / 512
}
