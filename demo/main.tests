import system { FakeLog, FakeStdout }

test "comments use every hole between the maps, and then give them back" {
  var stdout = FakeStdout.new()
  code = with Console = edit stdout, Log = FakeLog.new() { main() }
  expect code == 0
  expect stdout.out.utf8_lossy().lines() == [
    "Maps fill the disk:",
    "  325 records in 6 groups (0 partial)",
    "  blocks: 24 of records, 975 of data, 1 free",
    "Every other map is deleted, which leaves holes too small for a whole group:",
    "  162 records in 6 groups (0 partial)",
    "  blocks: 24 of records, 486 of data, 490 free",
    "Comments fill every hole:",
    "  8224 records in 250 groups (243 partial)",
    "  blocks: 514 of records, 486 of data, 0 free",
    `Record 3634 says "Muddy at mile 2000", and took 1 read.`,
    "Record 3666 is rejected: the record number is in a part of its group that has no blocks.",
    `Map 1 still has its 12000 bytes, and starts "contour".`,
    "The comments are deleted, and their groups return their blocks:",
    "  162 records in 6 groups (0 partial)",
    "  blocks: 24 of records, 486 of data, 490 free",
  ]
}
