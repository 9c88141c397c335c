test "a write changes only its own bytes, and pads them with zeros" {
  var disk = Disk.new(8)
  disk.write(3, 0, 8, "abcdefgh")
  disk.write(3, 2, 4, "XY")
  expect disk.read(3, 0, 8) == "abXY\0\0gh".bytes
  expect disk.reads == 1 and disk.writes == 2
}

test "a block reads as zeros before it's written and after it's discarded" {
  var disk = Disk.new(2)
  expect disk.read(700, 0, 2) == [0, 0]
  disk.write(700, 0, 2, "ab")
  disk.discard(700)
  expect disk.read(700, 0, 2) == [0, 0]
}

test "clearing the rest of a block is a write, but doesn't store one that was never written" {
  var disk = Disk.new(4)
  disk.write(3, 0, 4, "abcd")
  for block in [3, 5] { disk.clear_from(block, 1) }
  expect disk.read(3, 0, 4) == "a\0\0\0".bytes
  expect disk.blocks.get(5) is none and disk.writes == 3
}
