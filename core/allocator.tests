// A block holds 8 records, so a whole group has 8 blocks.
fn allocator_of(block_count: Int) -> Allocator {
  Allocator.new(Geometry.new(block_count, 4096, 512))
}

fn Allocator.allocate_many(edit self, count: Int) -> List<Int> {
  var numbers = List<Int>()
  for _ in 0..count { numbers.push(Int(@allocate_record())) }
  numbers
}

test "a group is made only when the last one is full" {
  var allocator = allocator_of(100)
  expect allocator.usage().record_blocks == 0
  expect allocator.allocate_many(64) == List.filled_by(64, i => i)
  expect allocator.usage().record_blocks == 8
  expect allocator.allocate_many(1) == [64]
  expect allocator.usage().record_blocks == 16
}

test "free records are used before a new group is made" {
  var allocator = allocator_of(100)
  _ = allocator.allocate_many(192)
  for number in [130, 7] { allocator.release_record(RecordNumber(number)) }
  expect allocator.allocate_many(2) == [7, 130]
  expect allocator.usage().groups == 3
}

test "a group returns its blocks with its last record" {
  var allocator = allocator_of(100)
  _ = allocator.allocate_many(65)
  for number in 0..63 { allocator.release_record(RecordNumber(number)) }
  expect allocator.usage().free_blocks == 84
  allocator.release_record(RecordNumber(63))
  expect allocator.usage().free_blocks == 92
  expect allocator.allocate_many(1) == [65]
}

test "the end of the disk is used for a partial group" {
  var allocator = allocator_of(11)
  _ = allocator.allocate_many(88)
  expect allocator.usage().partial_groups == 1
  expect allocator.allocate_record() fails Full {}
}

test "a number that isn't a record's is rejected, with the reason" {
  var allocator = allocator_of(100)
  _ = allocator.allocate_many(2)
  expect allocator.locate(RecordNumber(1)) == Location { block: 0, offset: 512 }
  expect allocator.locate(RecordNumber(2)) fails :not_in_use
  expect allocator.locate(RecordNumber(64)) fails :no_group
  expect allocator.locate(RecordNumber(each(-1, 800))) fails :out_of_range

  allocator.release_record(RecordNumber(1))
  expect allocator.release_record(RecordNumber(1)) fails :not_in_use
}

// A disk that's full of data, apart from these blocks.
fn allocator_with_free(blocks: [Int]) -> Allocator {
  var allocator = allocator_of(100)
  _ = allocator.allocate_blocks(100)
  for start in blocks { allocator.release_blocks(Extent { start, count: 1 }) }
  allocator
}

test "scattered blocks make a partial group, whose gaps are rejected" {
  var allocator = allocator_with_free([9, 14])
  numbers = allocator.allocate_many(16)
  expect numbers == List.filled_by(8, i => 72 + i) + List.filled_by(8, i => 112 + i)
  expect allocator.allocate_record() fails Full {}

  in_gap = RecordNumber(each(64, 71, 80, 111, 120, 127))
  expect allocator.locate(in_gap) fails :gap
  expect allocator.release_record(in_gap) fails :gap
}

test "blocks that come free in a group's gaps join it, until it's whole" {
  var allocator = allocator_with_free([9])
  _ = allocator.allocate_many(8)
  allocator.release_blocks(Extent { start: 8, count: 1 })
  expect allocator.locate(RecordNumber(64)) fails :gap
  expect allocator.allocate_many(1) == [64]
  expect allocator.usage().groups == 1 and allocator.usage().partial_groups == 1

  allocator.release_blocks(Extent { start: 10, count: 6 })
  _ = allocator.allocate_many(8)
  expect allocator.usage().groups == 1 and allocator.usage().partial_groups == 0
}

test "an empty partial group returns its own blocks, and not the data in its gaps" {
  var allocator = allocator_with_free([9, 14])
  allocator.release_record(allocator.allocate_record())
  expect allocator.allocate_blocks(3) fails Full {}
  expect allocator.allocate_blocks(2).map(extent => extent.start) == [9, 14]
}

test "only data blocks can be released" {
  var allocator = allocator_with_free([9, 50])
  _ = allocator.allocate_record()
  expect allocator.release_blocks(Extent { start: 0, count: 10 }) fails :holds_records
  expect allocator.release_blocks(Extent { start: 10, count: 41 }) fails :not_in_use
  expect allocator.release_blocks(Extent { start: 10, count: 40 }) succeeds
}

test "an extent that isn't on the disk is refused" {
  var allocator = allocator_with_free([])
  (start, count) = each((-1, 2), (99, 2), (5, -1), (101, 0), (Int.max_value(), Int.max_value()))
  expect allocator.release_blocks(Extent { start, count }) fails :out_of_range
}

test "growth takes the blocks straight after a file, and then the rest as a request does" {
  var allocator = allocator_with_free([3, 20, 21, 22, 50, 51, 70])
  before = copy allocator
  expect allocator.allocate_growth(50, 8) fails Full {}
  expect allocator == before

  expect allocator.allocate_growth(50, 6).map(extent => (extent.start, extent.count))
    == [(50, 2), (3, 1), (20, 3)]
  last = if each(true, false) {
    allocator.allocate_growth(23, 1)
  } else {
    allocator.allocate_blocks(1)
  }

  expect last == [Extent { start: 70, count: 1 }]
}
