// Putting a record back under its old number, as a caller sees it.
import records { BadNumber, Extent, RecordNumber, TooLarge, Volume }
import ../support/volumes { volume_with_free }

fn padded(text: Str, size: Int) -> List<u8> { copy text.pad_end(size, '\0').bytes }

// A volume of 12 blocks, with records from 0 up.
fn volume_with_records(count: Int) -> Volume {
  var volume = Volume.new(12)
  for number in 0..count { _ = volume.create("comment {number}") }
  volume
}

test "a record is restored under its number, even if a lower one is free" {
  var volume = volume_with_records(5)
  for number in [1, 3] { volume.remove(RecordNumber(number)) }
  volume.restore(RecordNumber(3), "Muddy")
  expect volume.writes() == 5 + 1 and volume.reads() == 0
  expect volume.find(RecordNumber(3)) == padded("Muddy", 256) and volume.reads() == 1
  expect volume.create("") == RecordNumber(1)
  expect volume.create("") == RecordNumber(5)
  expect volume.usage().free_blocks == 8
}

test "nothing of a removed record or its file comes back" {
  var volume = volume_with_records(1)
  number = volume.save(List.filled(256, u8(255)), "x".repeat(5000))
  expect number == RecordNumber(1)
  volume.remove(number)
  volume.restore(number, "ok")
  expect volume.find(number) == padded("ok", 256)
  expect volume.file_length(number) == 0 and volume.usage().free_blocks == 8

  volume.set_file_length(number, 5000)
  expect volume.read_file(number, 0, 5000) == padded("", 5000)
}

test "a restore's number is judged before its contents, and a refusal changes nothing" {
  var volume = volume_with_records(1)
  before = copy volume
  too_large = "x".repeat(257)
  for contents in ["ok", too_large] {
    expect volume.restore(RecordNumber(0), contents) fails BadNumber.in_use
    expect volume.restore(RecordNumber(-1), contents) fails BadNumber.out_of_range
    expect volume.restore(RecordNumber(192), contents) fails BadNumber.out_of_range
  }

  expect volume.restore(RecordNumber(1), too_large) fails TooLarge { size: 257, limit: 256 }
  expect volume == before and volume.writes() == 1
  expect volume.find(RecordNumber(0)) == padded("comment 0", 256)
  expect volume.restore(RecordNumber(63), "ok") succeeds
}

test "a number far outside the volume can't be restored" {
  var volume = Volume.new(each(0, 12))
  number = RecordNumber(each(Int.min_value(), 1 << 38, Int.max_value()))
  expect volume.restore(number, "ok") fails BadNumber.out_of_range
}

test "restoring a group's last free record fills it" {
  var volume = volume_with_records(63)
  volume.restore(RecordNumber(63), "ok")
  expect volume.create("") == RecordNumber(64)
}

test "a group that went with its last record is made again" {
  var volume = volume_with_records(65)
  volume.remove(RecordNumber(64))
  expect volume.usage().groups == 1 and volume.usage().free_blocks == 8

  volume.restore(RecordNumber(64), "ok")
  usage = volume.usage()
  expect usage.records == 65 and usage.free_records == 63 and usage.free_blocks == 4
  expect usage.groups == 2 and usage.partial_groups == 0

  volume.remove(RecordNumber(64))
  expect volume.usage().free_blocks == 8
}

test "a restore makes a partial group of all that's free in its span, and never fills a gap" {
  var volume = volume_with_free(12, [(4, 1), (6, 2)])
  volume.restore(RecordNumber(100), "ok")
  usage = volume.usage()
  expect usage.groups == 1 and usage.partial_groups == 1 and usage.record_blocks == 3
  expect usage.free_records == 47 and usage.free_blocks == 0

  expect volume.restore(RecordNumber(80), "ok") fails BadNumber.gap
  volume.release_blocks(Extent { start: 5, count: 1 })
  expect volume.restore(RecordNumber(80), "ok") fails BadNumber.gap
  expect volume.create("") == RecordNumber(64)

  // It's still a gap once no record is free.
  for _ in 0..46 { _ = volume.create("") }
  expect volume.usage().free_records == 0
  expect volume.restore(RecordNumber(80), "ok") fails BadNumber.gap
}

test "a restore leaves the blocks that were allocated by hand alone" {
  var volume = Volume.new(12)
  _ = volume.allocate_blocks(2)
  volume.write_block(1, "x")
  expect volume.restore(RecordNumber(16), "ok") fails BadNumber.no_group
  expect volume.restore(RecordNumber(32), "x".repeat(257)) fails TooLarge(_)
  expect volume.usage().free_blocks == 10

  volume.restore(RecordNumber(32), "ok")
  usage = volume.usage()
  expect usage.groups == 1 and usage.partial_groups == 1 and usage.record_blocks == 2
  expect usage.free_blocks == 8 and volume.read_block(1) == padded("x", 4096)
}

test "a number whose block has gone to a file can't be restored" {
  var volume = volume_with_records(65)
  volume.remove(RecordNumber(64))
  volume.write_file(RecordNumber(0), 0, "a map")
  expect volume.restore(RecordNumber(64), "ok") fails BadNumber.no_group
  volume.restore(RecordNumber(80), "ok")
  expect volume.read_file(RecordNumber(0), 0, 99) == "a map".bytes
}

test "a restore makes no group while a record is free, whether that's lower or higher" {
  (gone, free) = each((64, 7), (0, 100))
  var volume = volume_with_records(128)
  for number in gone..gone + 64 { volume.remove(RecordNumber(number)) }
  volume.remove(RecordNumber(free))
  before = copy volume
  for contents in ["ok", "x".repeat(257)] {
    expect volume.restore(RecordNumber(gone), contents) fails BadNumber.free_records_first
  }

  expect volume == before
  expect volume.create("") == RecordNumber(free)
  expect volume.restore(RecordNumber(gone), "ok") succeeds
}

test "a restore that would work once the free records are used says so" {
  var volume = volume_with_records(65)
  for number in [64, 7] { volume.remove(RecordNumber(number)) }
  for contents in ["ok", "x".repeat(257)] {
    expect volume.restore(RecordNumber(64), contents) fails BadNumber(why)
      and "{why}" == "free records have to be used before a group is made"
  }

  expect volume.usage().free_blocks == 8
  expect volume.find(RecordNumber(64)) fails BadNumber.no_group

  stand_in = volume.create("")
  expect stand_in == RecordNumber(7)
  volume.restore(RecordNumber(64), "ok")
  volume.remove(stand_in)
  usage = volume.usage()
  expect usage.records == 64 and usage.groups == 2 and usage.free_blocks == 4
}

test "free records aren't blamed if something else is wrong with the number" {
  var volume = volume_with_records(1)
  volume.write_file(RecordNumber(0), 0, "x")
  expect volume.file_extents(RecordNumber(0)) == [Extent { start: 4, count: 1 }]
  expect volume.restore(RecordNumber(64), "ok") fails BadNumber.no_group
  expect volume.restore(RecordNumber(80), "ok") fails BadNumber.free_records_first
  expect volume.restore(RecordNumber(192), "ok") fails BadNumber.out_of_range
}

test "a restore in a gap blames the gap and not free records, even if the gap's block is free" {
  var volume = volume_with_free(12, [(4, 1)])
  expect volume.create("") == RecordNumber(64)
  volume.release_blocks(Extent { start: 5, count: 1 })
  expect volume.restore(RecordNumber(80), "ok") fails BadNumber.gap
}

test "a restore in the disk's last block makes a group that the end of the disk cuts short" {
  var volume = Volume.new(5)
  volume.restore(RecordNumber(79), "ok")
  usage = volume.usage()
  expect usage.groups == 1 and usage.partial_groups == 1
  expect usage.record_blocks == 1 and usage.free_records == 15
  expect volume.restore(RecordNumber(80), "ok") fails BadNumber.out_of_range
  expect volume.create("") == RecordNumber(64)

  for number in [79, 64] { volume.remove(RecordNumber(number)) }
  expect volume.usage().free_blocks == 5
}

test "README.md's stand-ins get a restore past a whole group of free records" {
  var volume = volume_with_records(65)
  for number in 1..=64 { volume.remove(RecordNumber(number)) }
  expect volume.restore(RecordNumber(64), "ok") fails BadNumber.free_records_first

  stand_ins = List.filled_by(volume.usage().free_records, _ => volume.create(""))
  expect stand_ins == List.filled_by(63, i => RecordNumber(1 + i))
  volume.restore(RecordNumber(64), "ok")
  for stand_in in stand_ins { volume.remove(stand_in) }
  usage = volume.usage()
  expect usage.records == 2 and usage.free_records == 126
  expect usage.groups == 2 and usage.free_blocks == 4
}

expect "{BadNumber.in_use}" == "the record is in use"
