// A disk with eight blocks to a group, on which only these extents are free.
fn space_with(block_count: Size, free: [(Int, Int)]) -> FreeSpace {
  var space = FreeSpace.new(Geometry.new(block_count, 4096, 512))
  _ = space.take_extents(block_count)
  for (start, count) in free { space.return_extent(Extent { start, count }) }
  space
}

test "a whole span is preferred to scraps that come before it" {
  var space = space_with(200, [(1, 2), (5, 1), (136, 8)])
  expect space.take_for_group() == GroupBlocks { group: 17, mask: 0xff }
  expect space.take_for_group() == GroupBlocks { group: 0, mask: 0b10_0110 }
  expect space.take_for_group() is none and space.count == 0
}

test "a run that straddles two spans is taken in two parts" {
  var space = space_with(200, [(60, 8)])
  expect space.take_for_group() == GroupBlocks { group: 7, mask: 0xf0 }
  expect space.take_for_group() == GroupBlocks { group: 8, mask: 0x0f }
}

test "every block of a disk of any size goes to a group, and can come back" {
  block_count = each(0..=140)
  geometry = Geometry.new(block_count, 64, each(1, 8, 64))
  var space = FreeSpace.new(geometry), taken = List<GroupBlocks>()
  while space.take_for_group() is some(blocks) { taken.push(blocks) }
  expect taken.map(blocks => Int(blocks.group)) == List.filled_by(geometry.group_count(), i => i)
  expect taken.sum(blocks => blocks.mask.count_ones()) == block_count

  for blocks in taken { space.return_from_group(blocks) }
  expect space == FreeSpace.new(geometry)
}

test "the longest run is taken first, across leaves, and the rest from the lowest that holds it" {
  var space = space_with(300, [(3, 1), (60, 140), (250, 20)])
  expect space.take_extents(146)
    == [Extent { start: 60, count: 140 }, Extent { start: 250, count: 6 }]
  expect space.count == 15
}

test "an extent overlaps free space if even one of its blocks is free" {
  space = space_with(300, [(130, 1)])
  expect space.overlaps(Extent { start: each(0, 128, 130), count: 170 })
  expect not space.overlaps(Extent { start: 0, count: 130 })
  expect not space.overlaps(Extent { start: 131, count: 169 })
}

test "a run is taken up to what's wanted, a block in use, or the end of the disk" {
  block_count = each(300, 320)
  var space = space_with(block_count, [(60, 140), (290, block_count - 290)])
  expect space.take_from(59, 5) == Extent { start: 59, count: 0 }
  expect space.take_from(62, 70) == Extent { start: 62, count: 70 }
  expect space.take_from(132, 99) == Extent { start: 132, count: 68 }
  expect space.take_from(290, 99) == Extent { start: 290, count: block_count - 290 }
  expect space.take_from(block_count, 1) == Extent { start: block_count, count: 0 }
  expect space.count == 2
}
