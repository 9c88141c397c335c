import records { Extent }
import system { FakeLog, FakeStdout }

test "comments use every hole between the maps, and then give them back" {
  var stdout = FakeStdout.new()
  code = with Console = edit stdout, Log = FakeLog.new() { main() }
  expect code == 0
  expect stdout.out.utf8_lossy().lines() == [
    "Maps fill the disk:",
    "  325 records in 6 groups (0 partial)",
    "  blocks: 24 of records, 975 of data, 1 free",
    "Every other map is deleted, which leaves holes too small for a whole group:",
    "  162 records in 6 groups (0 partial)",
    "  blocks: 24 of records, 486 of data, 490 free",
    "Comments fill every hole:",
    "  8224 records in 250 groups (243 partial)",
    "  blocks: 514 of records, 486 of data, 0 free",
    `Record 3634 says "Muddy at mile 2000", and took 1 read.`,
    "Record 3666 is rejected: the record number is in a part of its group that has no blocks.",
    `Map 1 still has its 12000 bytes, and starts "contour".`,
    "The comments are deleted, and their groups return their blocks:",
    "  162 records in 6 groups (0 partial)",
    "  blocks: 24 of records, 486 of data, 490 free",
  ]
}

test "a map is saved on a nearly empty disk that starts with many holes" {
  var volume = Volume.new(1000)
  _ = volume.allocate_blocks(66)
  for start in 0..66 by 2 { volume.release_blocks(Extent { start, count: 1 }) }

  image = List.filled_by(33 * 4096, at => u8(at % 251))
  number = volume.save("Ridge map", image)
  expect volume.file_extents(number) == [Extent { start: 66, count: 33 }]
  expect volume.read_file(number, 0, image.size) == image
}
