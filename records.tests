// A volume's sizes, and its records.
import ./support/volumes { extents_of, small_volume, volume_with_free }

test "a volume reports its sizes" {
  volume = Volume.new(1000)
  expect volume.block_size() == 4096 and volume.record_size() == 256
  expect volume.records_per_block() == 16
}

test "a record is found with one read" {
  var volume = small_volume(1000)
  for n in 0..5000 { expect volume.create("{n}") == RecordNumber(n) }
  expect volume.reads() == 0 and volume.writes() == 5000
  expect volume.find(RecordNumber(4321)) == "4321".bytes
  expect volume.reads() == 1
}

test "an update replaces one record, and leaves its neighbors alone" {
  var volume = small_volume(8)
  numbers = [volume.create("oak"), volume.create("pine"), volume.create("yew")]
  volume.update(numbers[1], "ok")
  expect volume.find(numbers[0]) == "oak\0".bytes
  expect volume.find(numbers[1]) == "ok\0\0".bytes
  expect volume.find(numbers[2]) == "yew\0".bytes
}

test "a removed record is gone, and its successor has none of its bytes" {
  var volume = small_volume(8)
  pine = volume.create("pine")
  _ = volume.create("yew")
  volume.remove(pine)
  expect volume.find(pine) fails BadNumber.not_in_use
  expect volume.create("") == pine
  expect volume.find(pine) == [0, 0, 0, 0]
}

test "contents that are too large are refused, and take no group" {
  var volume = small_volume(8)
  expect volume.create("birch") fails TooLarge { size: 5, limit: 4 }
  expect volume == small_volume(8)

  oak = volume.create("oak")
  expect volume.update(oak, "birch") fails TooLarge { size: 5, limit: 4 }
  expect volume.find(oak) == "oak\0".bytes
}

test "a volume with no blocks is full" {
  var volume = small_volume(0)
  expect volume.create("") fails Full {}
}

// Nine blocks are two spans of four, and one that's cut short.
test "however the free blocks are scattered, each is used for records and then returned" {
  free = each(0..1 << 9)
  blocks = List.filled_by(9, i => i).filter(block => (free >> block) & 1 == 1)
  var volume = volume_with_free(9, blocks.map(block => (block, 1)), block_size: 32, record_size: 2)
  var numbers = List<RecordNumber>()
  before = volume.usage()

  for _ in 0..blocks.size * 16 { numbers.push(volume.create("r")) }
  expect volume.create("r") fails Full {}
  for number in 0..9 * 16 {
    expect (volume.locate(RecordNumber(number)) succeeds) == blocks.has(number / 16)
  }

  for number in numbers { volume.remove(number) }
  expect volume.usage() == before
}

test "a number in a gap is rejected, even if the data there imitates records" {
  var volume = small_volume(8)
  _ = volume.allocate_blocks(7)
  oak = volume.create("oak!")
  for block in 0..7 { volume.write_block(block, "oak!".repeat(8)) }
  expect volume.locate(oak) == Location { block: 7, offset: 0 }

  before = copy volume
  for n in 0..56 {
    expect volume.find(RecordNumber(n)) fails BadNumber.gap
    expect volume.update(RecordNumber(n), "") fails BadNumber.gap
    expect volume.remove(RecordNumber(n)) fails BadNumber.gap
  }

  expect volume == before
}

test "a block size that no list of bytes could have is refused" {
  expect Volume.new(1, 1 << 62, 1 << 62) fails BadGeometry.block_size
}

test "a block of 16 MiB holds a record, and a larger one is refused" {
  var volume = Volume.new(1, 1 << 24, 1 << 18)
  number = volume.create("oak")
  expect volume.find(number) == ("oak" + "\0".repeat((1 << 18) - 3)).bytes

  block_size = 1 << each(25, 40, 56)
  expect Volume.new(1, block_size, block_size / 64) fails BadGeometry.block_size
}

test "the refusal of a block size gives the limit" {
  expect "{BadGeometry.block_size}".contains("2^24 bytes (16 MiB)")
}

test "a new volume's sizes are judged in order" {
  (block_count, block_size, message) = each(
    (-1, 3, "a volume has from 0 to 2^32 blocks"),
    (8, 3, "the block size has to be a power of two, up to 2^24 bytes (16 MiB)"),
    (8, 4096, "a block has to hold exactly 1, 2, 4, 8, 16, 32 or 64 records"),
  )

  expect Volume.new(block_count, block_size, 0) fails BadGeometry(why) and "{why}" == message
}

test "a whole group is made before a partial group's gaps are filled" {
  var volume = volume_with_free(12, [(1, 1)])
  for number in 16..32 { expect volume.create("") == RecordNumber(number) }
  for extent in extents_of([(0, 1), (2, 2), (8, 4)]) { volume.release_blocks(extent) }
  expect volume.create("") == RecordNumber(128)
  expect volume.find(RecordNumber(0)) fails BadNumber.gap

  for _ in 0..63 { _ = volume.create("") }
  expect volume.create("") == RecordNumber(0)
  usage = volume.usage()
  expect usage.records == 81 and usage.groups == 2 and usage.partial_groups == 0
  expect usage.free_blocks == 0
}

test "a refused number is explained in words" {
  var volume = Volume.new(12)
  _ = volume.create("")
  (number, message) = each(
    (1, "the record is free"),
    (64, "there's no group at that record number"),
    (192, "the record number is outside the volume"),
  )

  expect volume.find(RecordNumber(number)) fails BadNumber(why) and "{why}" == message
}
