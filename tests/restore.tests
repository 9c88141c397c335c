// Putting a record back under its old number, as a caller sees it.
import records { BadNumber, RecordNumber, TooLarge, Volume }

fn padded(text: Str, size: Int) -> List<u8> { copy text.pad_end(size, '\0').bytes }

// A volume of 12 blocks, with records from 0 up.
fn volume_with_records(count: Int) -> Volume {
  var volume = Volume.new(12)
  for number in 0..count { _ = volume.create("comment {number}") }
  volume
}

test "a record is restored under its number, even if a lower one is free" {
  var volume = volume_with_records(5)
  for number in [1, 3] { volume.remove(RecordNumber(number)) }
  volume.restore(RecordNumber(3), "Muddy")
  expect volume.writes() == 5 + 1 and volume.reads() == 0
  expect volume.find(RecordNumber(3)) == padded("Muddy", 256) and volume.reads() == 1
  expect volume.create("") == RecordNumber(1)
  expect volume.create("") == RecordNumber(5)
  expect volume.usage().free_blocks == 8
}

test "nothing of a removed record or its file comes back" {
  var volume = volume_with_records(1)
  number = volume.save(List.filled(256, u8(255)), "x".repeat(5000))
  expect number == RecordNumber(1)
  volume.remove(number)
  volume.restore(number, "ok")
  expect volume.find(number) == padded("ok", 256)
  expect volume.file_length(number) == 0 and volume.usage().free_blocks == 8

  volume.set_file_length(number, 5000)
  expect volume.read_file(number, 0, 5000) == padded("", 5000)
}

test "a restore's number is judged before its contents, and a refusal changes nothing" {
  var volume = volume_with_records(1)
  before = copy volume
  too_large = "x".repeat(257)
  for contents in ["ok", too_large] {
    expect volume.restore(RecordNumber(0), contents) fails BadNumber.in_use
    expect volume.restore(RecordNumber(-1), contents) fails BadNumber.out_of_range
    expect volume.restore(RecordNumber(192), contents) fails BadNumber.out_of_range
  }

  expect volume.restore(RecordNumber(1), too_large) fails TooLarge { size: 257, limit: 256 }
  expect volume == before and volume.writes() == 1
  expect volume.find(RecordNumber(0)) == padded("comment 0", 256)
  expect volume.restore(RecordNumber(63), "ok") succeeds
}

test "a number far outside the volume can't be restored" {
  var volume = Volume.new(each(0, 12))
  number = RecordNumber(each(Int.min_value(), 1 << 38, Int.max_value()))
  expect volume.restore(number, "ok") fails BadNumber.out_of_range
}

test "restoring a group's last free record fills it" {
  var volume = volume_with_records(63)
  volume.restore(RecordNumber(63), "ok")
  expect volume.create("") == RecordNumber(64)
}

expect "{BadNumber.in_use}" == "the record is in use"
