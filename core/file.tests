import ../support/volumes { extents_of }

fn file_of(pairs: [(Int, Int)]) -> File {
  var file = File.new()
  for extent in extents_of(pairs) { file.append(extent) }
  file
}

fn listed(extents: [Extent]) -> List<Int> {
  extents.flat_map(extent => List.filled_by(extent.count, i => extent.start + i))
}

test "a new file has no blocks" {
  file = File.new()
  expect file.block_count() == 0 and file.extents() == [] and file.next_block() is none
}

test "extents keep the file's order, and join only where one ends at the next one's start" {
  file = file_of([(4, 2), (6, 2), (0, 4), (9, 1)])
  expect file.extents() == extents_of([(4, 4), (0, 4), (9, 1)])
  expect List.filled_by(file.block_count(), i => file.block(i)) == [4, 5, 6, 7, 0, 1, 2, 3, 9]
  expect file.next_block() == 10
}

test "a cut returns just the blocks past it, wherever it falls" {
  count = each(0..=9)
  var file = file_of([(4, 4), (0, 4), (9, 1)])
  blocks = listed(file.extents())
  expect listed(file.cut(count).reversed()) == blocks[count..]
  expect listed(file.extents()) == blocks[..count] and file.block_count() == count
  expect file.extents().all(extent => extent.count > 0)
}
