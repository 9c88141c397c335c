test "a number says where its record is" {
  geometry = Geometry.new(100, 4096, 512)
  expect geometry.locate(RecordNumber(0)) == Location { block: 0, offset: 0 }
  expect geometry.locate(RecordNumber(67)) == Location { block: 8, offset: 1536 }
  expect geometry.locate(RecordNumber(799)) == Location { block: 99, offset: 3584 }
  expect not geometry.covers(RecordNumber(each(-1, 800, Int.max_value(), Int.min_value())))
}

test "a group that the end of the disk cuts short is counted" {
  expect Geometry.new(96, 4096, 512).group_count() == 12
  expect Geometry.new(97, 4096, 512).group_count() == 13
}

test "a block can hold from 1 to 64 records" {
  per_block = each(1, 2, 4, 8, 16, 32, 64)
  geometry = Geometry.new(each(0, max_blocks), 4096, 4096 / per_block)
  expect geometry.records_per_block() == per_block
  expect (1 << geometry.group_shift()) * per_block == records_per_group
}

test "a bad block count is refused" {
  expect Geometry.new(each(-1, max_blocks + 1), 4096, 512) fails :block_count
}

test "a bad block size is refused" {
  expect Geometry.new(8, each(Int.min_value(), -4096, 0, 3072), 512) fails :block_size
}

test "a bad record size is refused" {
  expect Geometry.new(8, 4096, each(-512, 0, 32, 500, 8192, Int.max_value())) fails :record_size
}

test "a number splits into its group and its slot, and joins again" {
  (number, group, slot) = each((0, 0, 0), (63, 0, 63), (64, 1, 0), (1 << 38, 1 << 32, 0))
  expect split_number(RecordNumber(number)) == (group, slot)
  expect join_number(group, slot) == RecordNumber(number)
}
