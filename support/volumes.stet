// Volumes and extents for the tests and the scripts, which write an extent as (start, count).
import records { Extent, Volume }

pub fn extents_of(pairs: [(Int, Int)]) -> List<Extent> {
  pairs.map(((start, count)) => Extent { start, count })
}

// Holes of one block each, from `first` on, whose starts are `step` apart.
pub fn lone_holes(count: Int, first: Int = 0, step: Int = 2) -> List<(Int, Int)> {
  List.filled_by(count, i => (first + step * i, 1))
}

// A volume that's full of blocks allocated by hand, apart from these extents.
pub fn volume_with_free(
  block_count: Int,
  free: [(Int, Int)],
  block_size: Int = 4096,
  record_size: Int = 256,
) -> Volume {
  var volume = Volume.new(block_count, block_size, record_size)
  _ = volume.allocate_blocks(block_count)
  for extent in extents_of(free) { volume.release_blocks(extent) }
  volume
}

// A block holds 8 records of 4 bytes, so a whole group has 8 blocks.
pub fn small_volume(block_count: Int) -> Volume { Volume.new(block_count, 32, 4) }
