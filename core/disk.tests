test "a write changes only its own bytes, and pads them with zeros" {
  var disk = Disk.new(8)
  disk.write(3, 0, 8, "abcdefgh")
  disk.write(3, 2, 4, "XY")
  expect disk.read(3, 0, 8) == "abXY\0\0gh".bytes
  expect disk.reads == 1 and disk.writes == 2
}

test "a block reads as zeros before it's written and after it's discarded" {
  var disk = Disk.new(2)
  expect disk.read(700, 0, 2) == [0, 0]
  disk.write(700, 0, 2, "ab")
  disk.discard(700)
  expect disk.read(700, 0, 2) == [0, 0]
}
