// Memory follows what's stored, and not where on the disk it lies.
import random
import records { Extent, Volume }
import sim

test "one comment behind a large map takes little memory" {
  var volume = Volume.new(1 << 26)
  _ = volume.allocate_blocks((1 << 26) - 1)
  taken = sim.bytes_allocated(() => { _ = volume.create("Muddy after the bridge") })
  expect taken < 256 * 1024
}

// The first bytes in a part of the disk are the ones that cost the most.
test "a record or a data block takes little more than its block, wherever it lies" (seed: u32) {
  var rng = random.new(seed)
  block_count = 1 + rng.below(1 << 22)
  block_size = 64 << rng.below(12)
  var volume = Volume.new(block_count, block_size, block_size >> rng.below(7))
  _ = volume.allocate_blocks(block_count)

  // That's its block, a path through each tree, and a thirty-second of a bit for each other block.
  allowed = block_size + 64 * 1024 + block_count / 256

  data_block = rng.below(block_count)
  expect sim.bytes_allocated(() => volume.write_block(data_block, "m")) <= allowed

  volume.release_blocks(Extent { start: rng.below(block_count), count: 1 })
  expect sim.bytes_allocated(() => { _ = volume.create("c") }) <= allowed
}

// That's a bit for each block and for each group's span, and an eighth of a bit for the indexes.
test "a volume's own tables take one or two bits for each block" {
  per_block = each(1, 16, 64)
  block_count = (1 << 22) + each(0, 1)
  taken = sim.bytes_allocated(() => {
    var volume = Volume.new(block_count, 4096, 4096 / per_block)
    _ = volume.allocate_blocks(block_count)
  })

  expect taken * 8 <= block_count + block_count * per_block / 64 + block_count / 8
}

test "holes take no memory, and nor does passing over them" {
  var volume = Volume.new(1 << 16)
  _ = volume.allocate_blocks(50_000)
  taken = sim.bytes_allocated(() => {
    for start in 0..50_000 by 2 { volume.release_blocks(Extent { start, count: 1 }) }
    _ = volume.allocate_blocks(2)
  })

  expect taken < 1024
}
