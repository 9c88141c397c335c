// A block holds 8 records, so a whole group has 8 blocks.
fn allocator_of(block_count: Int) -> Allocator {
  Allocator.new(Geometry.new(block_count, 4096, 512))
}

fn Allocator.allocate_many(edit self, count: Int) -> List<Int> {
  var numbers = List<Int>()
  for _ in 0..count { numbers.push(Int(@allocate_record())) }
  numbers
}

test "a group is made only when the last one is full" {
  var allocator = allocator_of(100)
  expect allocator.usage().record_blocks == 0
  expect allocator.allocate_many(64) == List.filled_by(64, i => i)
  expect allocator.usage().record_blocks == 8
  expect allocator.allocate_many(1) == [64]
  expect allocator.usage().record_blocks == 16
}

test "free records are used before a new group is made" {
  var allocator = allocator_of(100)
  _ = allocator.allocate_many(192)
  for number in [130, 7] { allocator.release_record(RecordNumber(number)) }
  expect allocator.allocate_many(2) == [7, 130]
  expect allocator.usage().groups == 3
}

test "a group returns its blocks with its last record" {
  var allocator = allocator_of(100)
  _ = allocator.allocate_many(65)
  for number in 0..63 { allocator.release_record(RecordNumber(number)) }
  expect allocator.usage().free_blocks == 84
  allocator.release_record(RecordNumber(63))
  expect allocator.usage().free_blocks == 92
  expect allocator.allocate_many(1) == [65]
}

test "the end of the disk is used for a partial group" {
  var allocator = allocator_of(11)
  _ = allocator.allocate_many(88)
  expect allocator.usage().partial_groups == 1
  expect allocator.allocate_record() fails Full {}
}

test "a number that isn't a record's is rejected, with the reason" {
  var allocator = allocator_of(100)
  _ = allocator.allocate_many(2)
  expect allocator.locate(RecordNumber(1)) == Location { block: 0, offset: 512 }
  expect allocator.locate(RecordNumber(2)) fails :not_in_use
  expect allocator.locate(RecordNumber(64)) fails :no_group
  expect allocator.locate(RecordNumber(each(-1, 800))) fails :out_of_range

  allocator.release_record(RecordNumber(1))
  expect allocator.release_record(RecordNumber(1)) fails :not_in_use
}
