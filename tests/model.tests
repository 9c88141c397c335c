// Compares a Volume with the plain version in model/plain.tests, by the steps in model/pair.tests.
import random
import records { BadNumber, RecordNumber, Volume }
import ./model/pair { Pair, random_contents }

test "a volume agrees with the plain version through random steps" (seed: u32) {
  var rng = random.new(seed)
  per_block = 1 << rng.below(7)
  var pair = Pair.new(rng.below(400 / per_block + 8), per_block, 1 << rng.below(4))
  for _ in 0..45 {
    pair.take_random_step(edit rng)
    pair.compare_everything()
  }
}

test "files agree with the plain version, among records and blocks that come and go" (seed: u32) {
  var rng = random.new(seed)
  per_block = 1 << rng.below(7)
  var pair = Pair.new(rng.below(300 / per_block + 30), per_block, 1 << rng.below(3))
  for _ in 0..16 {
    pair.take_random_step(edit rng)
    for _ in 0..5 { pair.take_random_file_step(edit rng) }
    pair.compare_everything()
  }
}

test "restored records agree with the plain version, among all the other steps" (seed: u32) {
  var rng = random.new(seed)
  per_block = 1 << rng.below(7)
  var pair = Pair.new(rng.below(600 / per_block + 8), per_block, 1 << rng.below(3))
  for _ in 0..16 {
    pair.restore_at_random(edit rng)
    pair.take_random_step(edit rng)
    for _ in 0..2 { pair.take_random_file_step(edit rng) }
    pair.compare_everything()
  }
}

// Why a copy of the volume refuses to restore this number.
fn refusal_to_restore(take volume: Volume, number: Int) -> BadNumber? {
  volume.restore(RecordNumber(number), "") catch BadNumber(why) { return why }
  none
}

// This tries README.md's way round the refusal, and doesn't ask the plain version for the reason.
test "a restore blames free records exactly if stand-ins would let it work" (seed: u32) {
  var rng = random.new(seed)
  per_block = 1 << rng.below(7)
  var pair = Pair.new(rng.below(400 / per_block + 8), per_block, 1)
  for _ in 0..8 {
    pair.take_random_step(edit rng)
    pair.take_random_file_step(edit rng)

    var filled = copy pair.volume
    for _ in 0..filled.usage().free_records { _ = filled.create("") }
    for _ in 0..20 {
      number = rng.below(pair.model.blocks.size * per_block + 2) - 1
      why = refusal_to_restore(pair.volume, number) else continue
      expect (why == :free_records_first) == (refusal_to_restore(filled, number) is none)
    }
  }
}

// Nine blocks are two spans of four, and one that's cut short.
test "however the free blocks are scattered, a restore takes what the plain version does" {
  free = each(0..1 << 9)
  var scattered = Pair.new(9, 16, 1)
  scattered.allocate_blocks(9)
  for block in 0..9 {
    scattered.write_block(block, "a map")
    if (free >> block) & 1 == 1 { scattered.release_blocks(block, 1) }
  }

  for block in 0..9 {
    var pair = copy scattered
    pair.restore(block * 16 + (free + block) % 16, "r")
    pair.compare_everything()
  }
}

// The file's first block is the last but three of a leaf, and some of the eight around it are free.
test "however the free blocks are scattered, a file grows as in the plain version" {
  free = each(0..1 << 8)
  var scattered = Pair.new(67, 1, 1)
  scattered.allocate_blocks(67)
  for start in [60, 66] { scattered.release_blocks(start, 1) }
  scattered.save([], [1])
  for i, start in [57, 58, 59, 61, 62, 63, 64, 65] {
    if (free >> i) & 1 == 1 { scattered.release_blocks(start, 1) }
  }

  for length in 0..=10 {
    var pair = copy scattered
    pair.set_file_length(66, length)
    pair.compare_file(66)
    expect pair.volume.usage() == pair.model.usage()
  }
}

// The free blocks take three levels of their tree, and the groups more than one leaf of theirs.
test "a large, scattered volume agrees with the plain version" {
  set_time_limit(120s)
  (block_count, per_block) = each((20_000, 1), (9000, 4), (4200, 16))
  var rng = random.new(per_block), pair = Pair.new(block_count, per_block, 2)
  pair.allocate_blocks(block_count)
  for _ in 0..2 {
    for block in 0..block_count {
      pair.write_block(block, random_contents(edit rng, pair.model.block_size()))
    }

    // Records take holes all over the disk, and a few runs that are long enough for whole groups.
    for _ in 0..3 { pair.release_blocks(rng.below(block_count), 200) }
    for _ in 0..700 { pair.release_blocks(rng.below(block_count), 1) }
    pair.create(block_count * per_block, edit rng)
    expect pair.volume.usage().groups > 256
    pair.compare_everything()

    // Some groups are emptied and others thinned, and long extents are freed where they can be.
    for number in pair.model.numbers(true) {
      if number / 1000 % 2 == 0 or rng.below(3) == 0 { pair.remove(number) }
    }

    for _ in 0..50 {
      pair.release_blocks(rng.below(block_count), rng.below(1 << rng.below(14)))
    }

    for _ in 0..8 { pair.take_random_step(edit rng) }
    pair.allocate_blocks(pair.model.usage().free_blocks)
    pair.compare_everything()
  }
}

// The ten blocks lie on both sides of the edge of a leaf.
test "however the free blocks are scattered, data goes where the plain version puts it" {
  free = each(0..1 << 10)
  var scattered = Pair.new(69, 1, 1)
  scattered.allocate_blocks(69)
  for i in 0..10 {
    if (free >> i) & 1 == 1 { scattered.release_blocks(59 + i, 1) }
  }

  for count in 0..=11 {
    var pair = copy scattered
    pair.allocate_blocks(count)
  }
}

test "extents of every size are allocated and released as in the plain version" (seed: u32) {
  var rng = random.new(seed)
  block_count = 1 + rng.below(10_000)
  var pair = Pair.new(block_count, 1, 1)
  pair.allocate_blocks(block_count)
  for _ in 0..10 {
    for _ in 0..20 {
      pair.release_blocks(rng.below(block_count), rng.below(1 << rng.below(13)))
    }

    for _ in 0..3 { pair.allocate_blocks(rng.below(1 << rng.below(13))) }
  }
}
