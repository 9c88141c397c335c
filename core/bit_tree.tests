test "a full tree gives up each of its numbers in order, and no others" {
  limit = each(0, 1, 63, 64, 65, 4096, 4097)
  var tree = BitTree.full(limit)
  for number in 0..limit {
    expect tree.lowest() == number
    tree.remove(number)
  }

  expect tree.lowest() is none
  expect tree == BitTree.empty(limit)
}

// These lie on both sides of the edge of a node at each of four levels.
const edges: List<Int> = [0, 1, 63, 64, 65, 4095, 4096, 4160, 262_143, 262_144]

type Edge = Int where 0 <= it < 10
type Step = add(Edge) | remove(Edge)

test "the lowest member is a plain set's" (steps: List<Step>) {
  var tree = BitTree.empty(262_145), model = Set<Int>()
  for step in steps {
    match step {
      :add(edge) => {
        tree.add(edges[edge])
        _ = model.add(edges[edge])
      }
      :remove(edge) => {
        tree.remove(edges[edge])
        _ = model.swap_remove(edges[edge])
      }
    }

    expect tree.lowest() == model.keys().min()
  }
}
