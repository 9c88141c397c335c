// A record's file, as a caller sees it.
import records { BadBlock, BadNumber, Extent, Full, RecordNumber, Volume }
import sim
import tasks

fn Volume.pairs(self, number: RecordNumber) -> List<(Int, Int)> {
  @file_extents(number).map(extent => (extent.start, extent.count))
}

test "a file grows in place while it can, and a cut frees its blocks" {
  var volume = Volume.new(40)
  number = volume.create("")
  expect number == RecordNumber(0)
  expect volume.file_length(number) == 0 and volume.pairs(number) == []
  volume.set_file_length(number, 8192)
  expect volume.pairs(number) == [(4, 2)]

  expect volume.allocate_blocks(3) == [Extent { start: 6, count: 3 }]
  expect volume.allocate_blocks(1) == [Extent { start: 9, count: 1 }]
  volume.release_blocks(Extent { start: 6, count: 3 })
  volume.write_file(number, 8192, "x")
  expect volume.pairs(number) == [(4, 3)]
  volume.set_file_length(number, 36_864)
  expect volume.pairs(number) == [(4, 5), (10, 4)] and volume.usage().data_blocks == 10
  volume.set_file_length(number, 4097)
  expect volume.pairs(number) == [(4, 2)] and volume.usage().free_blocks == 33
  expect volume.file_length(number) == 4097 and volume.reads() == 0
}

test "a length that needs more blocks than are free is refused, however large" {
  var volume = Volume.new(12)
  number = volume.create("")
  volume.set_file_length(number, each(0, 1, 8 * 4096))
  before = copy volume
  expect volume.set_file_length(number, each(8 * 4096 + 1, 1 << 56, Int.max_value())) fails Full {}
  expect volume == before
}

test "a file's blocks can't be used by their numbers until it gives them up" {
  var volume = Volume.new(12)
  number = volume.create("")
  volume.set_file_length(number, 8192)
  _ = volume.allocate_blocks(2)
  before = copy volume
  expect volume.read_block(5) fails BadBlock.belongs_to_file
  expect volume.write_block(4, "") fails BadBlock.belongs_to_file
  expect volume.release_blocks(Extent { start: 5, count: 3 }) fails BadBlock.belongs_to_file
  expect volume == before and "{BadBlock.belongs_to_file}" == "the block belongs to a file"

  volume.set_file_length(number, 1)
  expect volume.allocate_blocks(1) == [Extent { start: 5, count: 1 }]
  expect volume.release_blocks(Extent { start: 5, count: 3 }) succeeds
}

test "a record's file goes with it, and the next record with its number has an empty one" {
  var volume = Volume.new(12)
  (first, second) = (volume.create(""), volume.create(""))
  volume.set_file_length(first, 8 * 4096)
  volume.remove(first)
  expect volume.usage().free_blocks == 8
  expect volume.file_length(first) fails BadNumber.not_in_use
  expect volume.create("") == first
  expect volume.file_length(first) == 0 and volume.pairs(first) == []

  volume.set_file_length(second, 1)
  for number in [first, second] { volume.remove(number) }
  expect volume.usage().free_blocks == 12
}

test "a wrong number is rejected before anything else is looked at" {
  var volume = Volume.new(8)
  _ = volume.allocate_blocks(7)
  _ = volume.create("")
  (n, reason) = each((-1, BadNumber.out_of_range), (0, :no_group), (64, :gap), (113, :not_in_use))
  number = RecordNumber(n)
  amount = each(-1, 0, Int.max_value())
  expect volume.file_length(number) fails reason
  expect volume.file_extents(number) fails reason
  expect volume.set_file_length(number, amount) fails BadNumber(why) and why == reason
  expect volume.read_file(number, amount, amount) fails reason
  expect volume.write_file(number, amount, each("", "x")) fails BadNumber(why) and why == reason
}

test "a read or a write counts each block that it touches, wherever it starts and ends" {
  var volume = Volume.new(100, 4, 4)
  number = volume.create("")
  volume.write_file(number, 0, "abcdefghij")
  offset = each(0..=13)
  size = each(1..=9)

  before = volume.writes()
  volume.write_file(number, offset, "X".repeat(size))
  expect volume.writes() - before == (offset + size - 1) / 4 - offset / 4 + 1
  expect volume.reads() == 0
  expect volume.read_file(number, offset, size) == "X".repeat(size).bytes
  expect volume.reads() == volume.writes() - before

  padded = "abcdefghij\0\0\0"
  after = if offset + size < 10 { padded[offset + size..10] } else { "" }
  expect volume.read_file(number, 0, 99) == concat([padded[..offset], "X".repeat(size), after])
}

test "a file has nothing of what was cut from it, or of its blocks' last owner" {
  var volume = Volume.new(12)
  (first, second) = (volume.create(""), volume.create(""))
  volume.write_file(first, 0, "x".repeat(8 * 4096))
  volume.set_file_length(first, 10)
  volume.set_file_length(second, 4 * 4096)
  volume.set_file_length(first, 4 * 4096)
  expect volume.read_file(first, 0, 99_999) == ("x".repeat(10) + "\0".repeat(16_374)).bytes
  expect volume.read_file(second, 0, 99_999) == "\0".repeat(16_384).bytes
}

type Mistake = read_offset | read_count | write_offset | empty_write_offset | length

test "a negative offset, count or length panics, even if the file is empty" {
  sim.allow_panics(1)
  mistake = each(Mistake.all)
  length = each(0, 5)
  expect tasks.isolated(() => {
    var volume = Volume.new(12)
    number = volume.create("")
    volume.set_file_length(number, length)
    match mistake {
      :read_offset => _ = volume.read_file(number, -1, 0)
      :read_count => _ = volume.read_file(number, 9, -1)
      :write_offset => volume.write_file(number, -1, "x")
      :empty_write_offset => volume.write_file(number, -1, "")
      :length => volume.set_file_length(number, -1)
    }
  }) fails tasks.StopReport(_)
}
