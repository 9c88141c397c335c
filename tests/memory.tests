// What a volume allocates for what it stores. Tests aren't optimized, so the trees' nodes have the
// larger of the sizes in README.md.
import random
import records { Extent, Volume }
import sim

const leaf_size = 8 * 1024
const branch_size = 10 * 1024

test "one comment behind a large map takes little memory" {
  var volume = Volume.new(1 << 26)
  _ = volume.allocate_blocks((1 << 26) - 1)
  taken = sim.bytes_allocated(() => { _ = volume.create("Muddy after the bridge") })
  expect taken < 256 * 1024
}

// The first bytes in a part of the disk are the ones that cost the most.
test "a record or a data block costs what README.md says, wherever it lies" (seed: u32) {
  var rng = random.new(seed)
  block_count = 1 + rng.below(1 << 22)
  block_size = 64 << rng.below(12)
  var volume = Volume.new(block_count, block_size, block_size >> rng.below(7))
  _ = volume.allocate_blocks(block_count)

  // The root's 80 bytes for each branch count twice, since it doubles as it grows.
  path = leaf_size + branch_size + 2 * 80 * block_count.ceil_div(65_536)

  data_block = rng.below(block_count)
  expect sim.bytes_allocated(() => volume.write_block(data_block, "m")) <= block_size + path

  volume.release_blocks(Extent { start: rng.below(block_count), count: 1 })
  expect sim.bytes_allocated(() => { _ = volume.create("c") }) <= block_size + 2 * path
}

test "a block pays for a leaf or a branch only if it's the first there" {
  (block, nodes) =
    each((255, 0), (256, leaf_size), (65_535, leaf_size), (65_536, leaf_size + branch_size))
  var volume = Volume.new(1 << 18)
  _ = volume.allocate_blocks(1 << 18)
  for first in [0, 1 << 17] { volume.write_block(first, "m") }
  expect sim.bytes_allocated(() => volume.write_block(block, "m")) == 4096 + nodes
}

// That's a bit for each block and for each group's span, and an eighth of a bit for the indexes.
test "a volume's own tables take one or two bits for each block" {
  per_block = each(1, 16, 64)
  block_count = (1 << 22) + each(0, 1)
  taken = sim.bytes_allocated(() => {
    var volume = Volume.new(block_count, 4096, 4096 / per_block)
    _ = volume.allocate_blocks(block_count)
  })

  expect taken * 8 <= block_count + block_count * per_block / 64 + block_count / 8
}

test "holes take no memory, and nor does passing over them" {
  var volume = Volume.new(1 << 16)
  _ = volume.allocate_blocks(50_000)
  taken = sim.bytes_allocated(() => {
    for start in 0..50_000 by 2 { volume.release_blocks(Extent { start, count: 1 }) }
    _ = volume.allocate_blocks(2)
  })

  expect taken < 1024
}

test "a file takes a bit for each block of the disk, and no more for blocks that aren't written" {
  block_count = 1 << 22
  var volume = Volume.new(block_count)
  number = volume.create("")
  taken = sim.bytes_allocated(() => {
    volume.set_file_length(number, 1 << 33)
    for block in 1..=1000 { volume.set_file_length(number, (1 << 33) - block * 4096 - 1) }
    _ = volume.read_file(number, 1 << 32, 1)
  })

  // Each cut also makes a short list of the extents that it frees.
  expect taken <= block_count / 8 + 1000 * 128
}

// This counts all that's allocated, even if it's then freed.
test "a file of 32 GiB with one byte written takes under 100 MB" {
  set_time_limit(120s)
  taken = sim.bytes_allocated(() => {
    var volume = Volume.new(1 << 24)
    number = volume.create("")
    volume.set_file_length(number, 1 << 35)
    volume.write_file(number, (1 << 35) - 1, "z")
    expect volume.read_file(number, (1 << 35) - 2, 2) == "\0z".bytes
    volume.remove(number)
  })

  expect taken < 100_000_000
}

test "an empty file takes no memory" {
  var volume = Volume.new(1 << 20)
  _ = volume.create("")
  taken = sim.bytes_allocated(() => {
    for _ in 1..16 {
      number = volume.save("c", "")
      volume.write_file(number, 5, "")
      volume.set_file_length(number, 0)
    }
  })

  expect taken == 0
}

test "a file takes little memory for its record, however high the number is" {
  block_count = 1 << 22
  var volume = Volume.new(block_count, 64, 1)
  _ = volume.allocate_blocks(block_count - 2)
  number = volume.create("")
  expect sim.bytes_allocated(() => volume.set_file_length(number, 1)) <= block_count / 8 + 1024
}
