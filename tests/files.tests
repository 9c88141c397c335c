// A record's file, as a caller sees it.
import records { BadBlock, BadNumber, Extent, Full, RecordNumber, TooLarge, Volume }
import sim
import tasks
import ../support/volumes { extents_of, lone_holes, volume_with_free }

test "a file grows in place while it can, and a cut frees its blocks" {
  var volume = Volume.new(40)
  number = volume.create("")
  expect number == RecordNumber(0)
  expect volume.file_length(number) == 0 and volume.file_extents(number) == []
  volume.set_file_length(number, 8192)
  expect volume.file_extents(number) == extents_of([(4, 2)])

  expect volume.allocate_blocks(3) == [Extent { start: 6, count: 3 }]
  expect volume.allocate_blocks(1) == [Extent { start: 9, count: 1 }]
  volume.release_blocks(Extent { start: 6, count: 3 })
  volume.write_file(number, 8192, "x")
  expect volume.file_extents(number) == extents_of([(4, 3)])
  volume.set_file_length(number, 36_864)
  expect volume.file_extents(number) == extents_of([(4, 5), (10, 4)])
  expect volume.usage().data_blocks == 10
  volume.set_file_length(number, 4097)
  expect volume.file_extents(number) == extents_of([(4, 2)]) and volume.usage().free_blocks == 33
  expect volume.file_length(number) == 4097 and volume.reads() == 0
}

test "a length that needs more blocks than are free is refused, however large" {
  var volume = Volume.new(12)
  number = volume.create("")
  volume.set_file_length(number, each(0, 1, 8 * 4096))
  before = copy volume
  expect volume.set_file_length(number, each(8 * 4096 + 1, 1 << 56, Int.max_value())) fails Full {}
  expect volume == before
}

test "a huge length or offset is refused as full even if the blocks are tiny" {
  var volume = Volume.new(100, each(1, 16), 1)
  number = volume.save("", each("", "x"))
  expect volume.set_file_length(number, Int.max_value()) fails Full {}
  expect volume.write_file(number, Int.max_value() - 1, "x") fails Full {}
}

test "a file's blocks can't be used by their numbers until it gives them up" {
  var volume = Volume.new(12)
  number = volume.create("")
  volume.set_file_length(number, 8192)
  _ = volume.allocate_blocks(2)
  before = copy volume
  expect volume.read_block(5) fails BadBlock.belongs_to_file
  expect volume.write_block(4, "") fails BadBlock.belongs_to_file
  expect volume.release_blocks(Extent { start: 5, count: 3 }) fails BadBlock.belongs_to_file
  expect volume.release_blocks(Extent { start: 0, count: 12 }) fails BadBlock.belongs_to_file
  expect volume.release_blocks(Extent { start: 4, count: 9 }) fails BadBlock.out_of_range
  expect volume == before and "{BadBlock.belongs_to_file}" == "the block belongs to a file"

  volume.set_file_length(number, 1)
  expect volume.allocate_blocks(1) == [Extent { start: 5, count: 1 }]
  expect volume.release_blocks(Extent { start: 5, count: 3 }) succeeds
}

test "a record's file goes with it, and the next record with its number has an empty one" {
  var volume = Volume.new(12)
  (first, second) = (volume.create(""), volume.create(""))
  volume.set_file_length(first, 8 * 4096)
  volume.remove(first)
  expect volume.usage().free_blocks == 8
  expect volume.file_length(first) fails BadNumber.not_in_use
  expect volume.create("") == first
  expect volume.file_length(first) == 0 and volume.file_extents(first) == []

  volume.set_file_length(second, 1)
  for number in [first, second] { volume.remove(number) }
  expect volume.usage().free_blocks == 12
}

test "a wrong number is rejected before anything else is looked at" {
  var volume = Volume.new(8)
  _ = volume.allocate_blocks(7)
  _ = volume.create("")
  (n, reason) = each((-1, BadNumber.out_of_range), (0, :no_group), (64, :gap), (113, :not_in_use))
  number = RecordNumber(n)
  amount = each(-1, 0, Int.max_value())
  expect volume.file_length(number) fails reason
  expect volume.file_extents(number) fails reason
  expect volume.set_file_length(number, amount) fails BadNumber(why) and why == reason
  expect volume.read_file(number, amount, amount) fails BadNumber(why) and why == reason
  expect volume.write_file(number, amount, each("", "x")) fails BadNumber(why) and why == reason
}

test "a read or a write counts each block that it touches, wherever it starts and ends" {
  var volume = Volume.new(100, 4, 4)
  number = volume.create("")
  volume.write_file(number, 0, "abcdefghij")
  offset = each(0..=13)
  size = each(1..=9)

  before = volume.writes()
  volume.write_file(number, offset, "X".repeat(size))
  expect volume.writes() - before == (offset + size - 1) / 4 - offset / 4 + 1
  expect volume.reads() == 0
  expect volume.read_file(number, offset, size) == "X".repeat(size).bytes
  expect volume.reads() == volume.writes() - before

  padded = "abcdefghij\0\0\0"
  after = if offset + size < 10 { padded[offset + size..10] } else { "" }
  expect volume.read_file(number, 0, 99) == concat([padded[..offset], "X".repeat(size), after])
}

test "a file has nothing of what was cut from it, or of its blocks' last owner" {
  var volume = Volume.new(12)
  (first, second) = (volume.create(""), volume.create(""))
  volume.write_file(first, 0, "x".repeat(8 * 4096))
  volume.set_file_length(first, 10)
  volume.set_file_length(second, 4 * 4096)
  volume.set_file_length(first, 4 * 4096)
  expect volume.read_file(first, 0, 99_999) == ("x".repeat(10) + "\0".repeat(16_374)).bytes
  expect volume.read_file(second, 0, 99_999) == "\0".repeat(16_384).bytes
}

test "a read of more than 2^30 bytes is refused with the size that it would have had" {
  length = (1 << 30) + 9
  var volume = Volume.new(100, 1 << 24, 1 << 18)
  number = volume.create("")
  volume.set_file_length(number, length)
  before = copy volume
  (offset, count, size) = each(
    (0, (1 << 30) + 1, (1 << 30) + 1),
    (0, Int.max_value(), length),
    (8, Int.max_value(), (1 << 30) + 1),
  )

  expect volume.read_file(number, offset, count) fails TooLarge(why)
    and why == TooLarge { size, limit: 1 << 30 }
  expect volume == before and volume.reads() == 0
  expect volume.read_file(number, length - 2, count) == [0, 0]
}

type Mistake = read_offset | read_count | write_offset | empty_write_offset | length

test "a negative offset, count or length panics, even if the file is empty" {
  sim.allow_panics(1)
  mistake = each(Mistake.all)
  length = each(0, 5)
  expect tasks.isolated(() => {
    var volume = Volume.new(12)
    number = volume.create("")
    volume.set_file_length(number, length)
    match mistake {
      :read_offset => _ = volume.read_file(number, -1, 0)
      :read_count => _ = volume.read_file(number, 9, -1)
      :write_offset => volume.write_file(number, -1, "x")
      :empty_write_offset => volume.write_file(number, -1, "")
      :length => volume.set_file_length(number, -1)
    }
  }) fails tasks.StopReport(_)
}

fn image_of(size: Int) -> List<u8> { List.filled_by(size, at => u8(at % 251)) }

test "a map is saved with its record, read in pieces, and removed" {
  var volume = Volume.new(1000)
  image = image_of(10_000)
  number = volume.save("Ridge map", image)
  expect number == RecordNumber(64) and volume.file_extents(number) == extents_of([(0, 3)])
  expect volume.file_length(number) == 10_000 and volume.writes() == 4 and volume.reads() == 0

  expect volume.find(number) == "Ridge map".pad_end(256, '\0').bytes and volume.reads() == 1
  expect volume.read_file(number, 4000, 200) == image[4000..4200] and volume.reads() == 3
  expect volume.read_file(number, 9990, Int.max_value()) == image[9990..] and volume.reads() == 4
  expect volume.read_file(number, each(10_000, 20_000, Int.max_value()), Int.max_value()) == []
  expect volume.read_file(number, 5, 0) == [] and volume.reads() == 4

  volume.remove(number)
  expect volume.usage().free_blocks == 1000
}

test "a map is saved on a nearly empty disk that starts with many holes" {
  var volume = volume_with_free(1000, lone_holes(33) + [(66, 934)])
  image = image_of(33 * 4096)
  number = volume.save("Ridge map", image)
  expect volume.file_extents(number) == [Extent { start: 66, count: 33 }]
  expect volume.read_file(number, 0, image.size) == image
}

test "a save uses every scattered block, and is refused if none is left for its record" {
  var volume = volume_with_free(1000, lone_holes(500))
  before = copy volume
  expect volume.save("", image_of(500 * 4096)) fails Full {}
  expect volume.save(image_of(257), image_of(500 * 4096)) fails TooLarge { size: 257, limit: 256 }
  expect volume == before and volume.usage().free_blocks == 500

  image = image_of(499 * 4096)
  number = volume.save("", image)
  expect number == RecordNumber(15_968)
  expect volume.file_extents(number) == extents_of(lone_holes(499))
  expect volume.read_file(number, 0, image.size) == image
  expect volume.file_length(RecordNumber(15_984)) fails BadNumber.gap

  expect volume.save("", "x") fails Full {}
  empty = volume.save("", "")
  expect empty == RecordNumber(15_969)
  for saved in [number, empty] { volume.remove(saved) }
  expect volume.usage().free_blocks == 500
}

test "a file that can't grow in place goes on lower down, and is unchanged by a refusal" {
  var volume = Volume.new(12)
  _ = volume.allocate_blocks(4)
  number = volume.save("", image_of(16_384))
  expect number == RecordNumber(128) and volume.file_extents(number) == extents_of([(4, 4)])
  volume.release_blocks(Extent { start: 0, count: 4 })
  volume.write_file(number, 16_384, image_of(5000))
  expect volume.file_extents(number) == extents_of([(4, 4), (0, 2)])

  before = copy volume
  expect volume.set_file_length(number, 32_769) fails Full {}
  expect volume.write_file(number, 32_767, "ab") fails Full {}
  expect volume.write_file(number, Int.max_value() - each(0, 1), "a") fails Full {}
  expect volume == before
  expect volume.file_length(number) == 21_384 and volume.usage().free_blocks == 2

  volume.write_file(number, 32_767, "a")
  expect volume.file_extents(number) == extents_of([(4, 4), (0, 4)])
}

test "bytes that a file gains without a write read as zeros" {
  var volume = Volume.new(12)
  number = volume.save("", "x".repeat(6000))
  volume.set_file_length(number, 10)
  volume.set_file_length(number, 5000)
  expect volume.read_file(number, 0, 99_999) == ("x".repeat(10) + "\0".repeat(4990)).bytes

  volume.set_file_length(number, 3)
  volume.write_file(number, 9000, "y")
  expect volume.read_file(number, 0, 99_999) == ("xxx" + "\0".repeat(8997) + "y").bytes

  before = copy volume
  volume.write_file(number, each(1_000_000, Int.max_value()), "")
  expect volume.file_length(number) == 9001 and volume == before
}

test "a file is safe from wrong releases and from updates, and leaves nothing behind" {
  var volume = Volume.new(12)
  _ = volume.allocate_blocks(2)
  number = volume.save("", "x".repeat(8192))
  expect number == RecordNumber(64) and volume.file_extents(number) == extents_of([(2, 2)])
  expect volume.read_block(2) fails BadBlock.belongs_to_file
  expect volume.write_block(2, "y") fails BadBlock.belongs_to_file
  expect volume.release_blocks(Extent { start: 0, count: 4 }) fails BadBlock.belongs_to_file
  volume.release_blocks(Extent { start: 0, count: 2 })

  volume.update(number, List.filled(256, u8(255)))
  expect volume.read_file(number, 0, 99_999) == "x".repeat(8192).bytes
  expect volume.file_extents(number) == extents_of([(2, 2)])

  expect volume.create("") == RecordNumber(65)
  volume.remove(number)
  expect volume.read_file(number, 0, 1) fails BadNumber.not_in_use
  expect volume.create("") == number and volume.file_length(number) == 0
  expect volume.allocate_blocks(4) == [Extent { start: 0, count: 4 }]
  for block in 0..4 { expect volume.read_block(block) == List.filled(4096, u8(0)) }
}

test "a file grows into its own group's gaps, and they come back with the group" {
  var volume = volume_with_free(12, [(4, 1)])
  number = volume.create("")
  expect number == RecordNumber(64)
  volume.release_blocks(Extent { start: 3, count: 1 })
  volume.set_file_length(number, 1)
  expect volume.file_extents(number) == extents_of([(3, 1)])

  for extent in extents_of([(5, 3), (0, 1)]) { volume.release_blocks(extent) }
  volume.set_file_length(number, 12_288)
  expect volume.file_extents(number) == extents_of([(3, 1), (5, 2)])
  volume.set_file_length(number, 16_384)
  expect volume.file_extents(number) == extents_of([(3, 1), (5, 3)])
  expect volume.find(RecordNumber(80)) fails BadNumber.gap

  volume.remove(number)
  expect volume.allocate_blocks(5) == extents_of([(3, 5)])
}
