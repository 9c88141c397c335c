// A block holds 8 records of 4 bytes, so a whole group has 8 blocks.
fn small_volume(block_count: Int) -> Volume { Volume.new(block_count, 32, 4) }

test "a record is found with one read" {
  var volume = small_volume(1000)
  for n in 0..5000 { expect volume.create("{n}") == RecordNumber(n) }
  expect volume.reads() == 0
  expect volume.find(RecordNumber(4321)) == "4321".bytes
  expect volume.reads() == 1
}

test "an update replaces one record, and leaves its neighbors alone" {
  var volume = small_volume(8)
  numbers = [volume.create("oak"), volume.create("pine"), volume.create("yew")]
  volume.update(numbers[1], "ok")
  expect volume.find(numbers[0]) == "oak\0".bytes
  expect volume.find(numbers[1]) == "ok\0\0".bytes
  expect volume.find(numbers[2]) == "yew\0".bytes
}

test "a removed record is gone, and its successor has none of its bytes" {
  var volume = small_volume(8)
  pine = volume.create("pine")
  _ = volume.create("yew")
  volume.remove(pine)
  expect volume.find(pine) fails BadNumber.not_in_use
  expect volume.create("") == pine
  expect volume.find(pine) == [0, 0, 0, 0]
}

test "contents that are too large are refused, and take no group" {
  var volume = small_volume(8)
  expect volume.create("birch") fails TooLarge { size: 5, limit: 4 }
  expect volume == small_volume(8)

  oak = volume.create("oak")
  expect volume.update(oak, "birch") fails TooLarge { size: 5, limit: 4 }
  expect volume.find(oak) == "oak\0".bytes
}

test "a volume with no blocks is full" {
  var volume = small_volume(0)
  expect volume.create("") fails Full {}
}
