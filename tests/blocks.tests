// Blocks that are allocated by hand, as a caller sees them.
import records { BadBlock, BadNumber, Extent, Full, RecordNumber, TooLarge, Volume }
import sim
import tasks
import ../support/volumes { extents_of, lone_holes, small_volume, volume_with_free }

test "a block of records can't be used as data" {
  var volume = small_volume(9)
  _ = volume.create("oak")
  expect volume.read_block(0) fails BadBlock.holds_records
  expect volume.write_block(7, "") fails BadBlock.holds_records
  expect volume.write_block(8, "") fails BadBlock.not_in_use
  expect volume.read_block(each(-1, 9)) fails BadBlock.out_of_range
}

test "a new data block shows nothing of its last owner" {
  var volume = small_volume(1)
  volume.remove(volume.create("oak"))
  extent = volume.allocate_blocks(1)[0]
  expect volume.read_block(0) == List.filled(32, u8(0))

  volume.write_block(0, "a map")
  expect volume.read_block(0).starts_with("a map\0")
  volume.release_blocks(extent)
  _ = volume.allocate_blocks(1)
  expect volume.read_block(0) == List.filled(32, u8(0))
}

test "data that's too large for a block is refused" {
  var volume = small_volume(1)
  _ = volume.allocate_blocks(1)
  expect volume.write_block(0, "x".repeat(33)) fails TooLarge { size: 33, limit: 32 }
}

test "a count of blocks that no disk could have is refused" {
  var volume = small_volume(8)
  expect volume.allocate_blocks(each(9, 1 << 56, (1 << 56) + 1, Int.max_value())) fails Full {}
  expect volume == small_volume(8)
}

test "none of a long extent's blocks shows its last owner's bytes" {
  var volume = small_volume(1000)
  _ = volume.allocate_blocks(1000)
  for block in 0..1000 { volume.write_block(block, "map!".repeat(8)) }
  volume.release_blocks(Extent { start: 3, count: 990 })
  _ = volume.allocate_blocks(990)
  for block in 0..1000 {
    expected = if 3 <= block < 993 { "\0".repeat(32) } else { "map!".repeat(8) }
    expect volume.read_block(block) == expected.bytes
  }
}

test "an extent is refused for one block of records or one free block, wherever that lies" {
  start = each(0..600)
  var volume = volume_with_free(600, [(start, 1)], block_size: 32, record_size: 4)
  everything = Extent { start: 0, count: 600 }
  expect volume.release_blocks(everything) fails BadBlock.not_in_use

  oak = volume.create("oak!")
  expect volume.release_blocks(everything) fails BadBlock.holds_records
  volume.release_blocks(Extent { start: 0, count: start })
  volume.release_blocks(Extent { start: start + 1, count: 599 - start })
  expect volume.find(oak) == "oak!".bytes
}

test "a short write to a block leaves nothing of a longer one" {
  size = each(0..=32)
  var volume = small_volume(1)
  _ = volume.allocate_blocks(1)
  volume.write_block(0, "x".repeat(32))
  volume.write_block(0, "y".repeat(size))
  expect volume.read_block(0) == ("y".repeat(size) + "\0".repeat(32 - size)).bytes
}

test "data passes over holes for a run that holds it, and a hole is used when it fits" {
  var volume = volume_with_free(1000, lone_holes(33) + [(66, 934)])
  expect volume.allocate_blocks(33) == [Extent { start: 66, count: 33 }]
  expect volume.allocate_blocks(1) == [Extent { start: 0, count: 1 }]
}

const five_runs: List<(Int, Int)> = [(0, 1), (2, 3), (10, 8), (20, 5), (30, 8)]

fn taken_from_five_runs(count: Int) -> List<Extent> {
  var volume = volume_with_free(40, five_runs)
  volume.allocate_blocks(count)
}

test "data takes the longest runs, until one holds the rest" {
  expect taken_from_five_runs(4) == extents_of([(10, 4)])
  expect taken_from_five_runs(9) == extents_of([(0, 1), (10, 8)])
  expect taken_from_five_runs(18) == extents_of([(2, 2), (10, 8), (30, 8)])
  expect taken_from_five_runs(25) == extents_of(five_runs)
  expect taken_from_five_runs(0) == []
}

test "a request for one block more than all the runs hold takes none of them" {
  var volume = volume_with_free(40, five_runs)
  expect volume.allocate_blocks(26) fails Full {}
  expect volume.usage().free_blocks == 25 and volume == volume_with_free(40, five_runs)
}

test "a run is found wherever it lies, up to the end of the disk" {
  var volume = volume_with_free(10_000, [(10, 50), (4050, 100), (9000, 99), (9899, 101)])
  expect volume.allocate_blocks(100) == extents_of([(4050, 100)])
  expect volume.allocate_blocks(101) == extents_of([(9899, 101)])
  expect volume.allocate_blocks(100) == extents_of([(10, 1), (9000, 99)])
}

test "a run includes a group's gaps, and its blocks once it has gone" {
  var volume = volume_with_free(12, [(1, 1)])
  oak = volume.create("oak")
  expect oak == RecordNumber(16)
  for extent in extents_of([(0, 1), (2, 2), (4, 2)]) { volume.release_blocks(extent) }
  expect volume.allocate_blocks(3) == extents_of([(2, 3)])
  expect volume.find(oak) == ("oak" + "\0".repeat(253)).bytes
  expect volume.find(RecordNumber(32)) fails BadNumber.gap

  volume.remove(oak)
  expect volume.allocate_blocks(2) == extents_of([(0, 2)])
}

test "releasing an empty extent changes nothing, and a negative count is outside the volume" {
  var volume = Volume.new(12)
  number = volume.create("")
  volume.set_file_length(number, 8192)
  expect volume.file_extents(number) == extents_of([(4, 2)])

  before = copy volume
  for extent in extents_of([(1, 0), (5, 0), (9, 0), (12, 0)]) {
    expect volume.release_blocks(extent) succeeds
  }

  for extent in extents_of([(13, 0), (9, -1)]) {
    expect volume.release_blocks(extent) fails BadBlock.out_of_range
  }

  expect volume == before
}

test "allocating a negative count of blocks panics" {
  sim.allow_panics(1)
  expect tasks.isolated(() => {
    var volume = Volume.new(12)
    volume.set_file_length(volume.create(""), 8192)
    _ = volume.allocate_blocks(-1)
  }) fails tasks.StopReport(_)
}

test "a refused block or request is explained in words" {
  var volume = Volume.new(12)
  _ = volume.create("")
  (block, message) = each(
    (0, "the block holds records"),
    (4, "the block is free"),
    (12, "the block is outside the volume"),
  )

  expect volume.read_block(block) fails BadBlock(why) and "{why}" == message
  expect volume.allocate_blocks(9) fails Full(why) and "{why}" == "the volume is full"
}
