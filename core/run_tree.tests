import random

fn RunTree.set(edit self, start: Int, end: Int, are_members: Bool) {
  for index in start / 64..end.ceil_div(64) {
    mask = bits.first(min(end - index * 64, 64)) & ~bits.first(max(start - index * 64, 0))
    @set_leaf(index, if are_members { @leaf(index) | mask } else { @leaf(index) & ~mask })
  }
}

test "a full tree is one run" {
  limit = each(1, 63, 64, 65, 4096, 4097, 262_144, 262_145)
  var tree = RunTree.full(limit)
  expect tree.find_run(1) == (0, 1)
  expect tree.find_run(limit + 1) == (0, limit)
}

test "an empty tree has no run" {
  var tree = RunTree.full(each(0, 4097))
  tree.set(0, tree.leaf_count() * 64, false)
  expect tree.find_run(1) is none
}

// These lie on both sides of the edge of a node at each of three levels.
const edges: List<Int> = [
  0, 1, 63, 64, 65, 4095, 4096, 4097, 8192, 262_143, 262_144, 262_145, 266_240, 524_288, 524_289,
]

test "the run that's found is a plain list's" (seed: u32) {
  var rng = random.new(seed), tree = RunTree.full(edges[edges.size - 1])

  // Whether the numbers from each edge to the next are members.
  var pieces = List.filled(edges.size - 1, rng.below(2) == 0)
  tree.set(0, edges[edges.size - 1], pieces[0])
  for _ in 0..12 {
    for _ in 0..rng.below(4) {
      piece = rng.below(pieces.size)
      pieces[piece] = not pieces[piece]
      tree.set(edges[piece], edges[piece + 1], pieces[piece])
    }

    var plain = List<(Int, Int)>()
    for piece, is_member in pieces {
      if not is_member { continue }
      if piece == 0 or not pieces[piece - 1] { plain.push((edges[piece], 0)) }
      plain[plain.size - 1].1 += edges[piece + 1] - edges[piece]
    }

    longest = plain.min_by(((start, count)) => (-count, start)) else {
      expect tree.find_run(1) is none
      continue
    }

    for wanted in plain.flat_map(run => List.filled_by(2, extra => run.1 + extra)) {
      fit = plain.first_where(run => run.1 >= wanted)
      expect tree.find_run(wanted) == if fit is some(run) { (run.0, wanted) } else { longest }
    }
  }
}
