// The memory that a volume keeps follows what it holds now, and not what it has held before.
import random
import records { RecordNumber, Volume }
import runtime
import sim
import tasks
import ../support/volumes { lone_holes, volume_with_free }

const memory_limit = 1 << 30

// Runs some work in which `memory_in_use` can be called.
fn measuring<E: Copy>(work: concurrent fn() fails E) fails E | tasks.StopReport {
  tasks.isolated(limits: tasks.Limits { memory: memory_limit }, work)
}

// This includes each list's spare room.
fn memory_in_use() -> Int {
  memory_limit - (runtime.read(:memory_left) else panic("only `measuring` counts memory"))
}

// A volume of one-byte blocks, with these records, whose free blocks each lie alone. So a file has
// an extent for each byte.
fn scattered_volume(record_count: Int, free_count: Int) -> Volume {
  record_blocks = record_count.round_up(64)
  free = [(0, record_blocks)] + lone_holes(free_count, first: record_blocks)
  var volume = volume_with_free(record_blocks + 2 * free_count, free, block_size: 1, record_size: 1)
  for _ in 0..record_count { _ = volume.create("") }

  // The first file with a block makes the bits that all files share.
  for length in [1, 0] { volume.set_file_length(RecordNumber(0), length) }
  volume
}

// Wanders up and down between 0 and 1,024, in stretches of tiny steps and of huge ones.
fn random_amounts(seed: u32) -> List<Int> {
  var rng = random.new(seed), amounts = List<Int>(), amount = 0
  for _ in 0..6 {
    goal = rng.below(1025) >> (rng.below(2) * rng.below(11))
    longest_step = 1 << rng.below(11)
    while amount != goal {
      amount += (goal - amount).clamp(-1, 1)
        * min(1 + rng.below(longest_step), (goal - amount).abs())
      amounts.push(amount)
    }
  }

  amounts
}

// An extent needs 24 bytes.
test "a file's memory follows its extents, in whatever steps it grows and is cut" (seed: u32) {
  measuring(() => {
    extent_counts = random_amounts(seed)
    var volume = scattered_volume(1, 1024)
    empty = memory_in_use()
    for count in extent_counts {
      volume.set_file_length(RecordNumber(0), count)
      expect memory_in_use() - empty <= 5 * 24 * count + 512
    }

    expect volume.file_extents(RecordNumber(0)).size == (extent_counts.last() else 0)
  })
}

test "the files' memory follows how many there are, in whatever steps they come and go" (
  seed: u32,
) {
  is_removed = each(false, true)
  measuring(() => {
    file_counts = random_amounts(seed)
    var volume = scattered_volume(1024, 1024), count = 0
    empty = memory_in_use()
    for next in file_counts {
      for n in count..next { volume.set_file_length(RecordNumber(n), 1) }
      for n in next..count {
        if is_removed {
          volume.remove(RecordNumber(n))
          volume.restore(RecordNumber(n), "")
        } else {
          volume.set_file_length(RecordNumber(n), 0)
        }
      }

      count = next
      expect memory_in_use() - empty <= 512 * count + 1024
    }

    expect volume.usage().free_blocks == 1024 - count
  })
}

type Freeing = release | remove_group | remove_file | cut_file

// A block is much larger than the trees' nodes, so the memory can be counted in blocks.
test "a freed block's memory comes back, however it's freed" {
  freeing = each(Freeing.all)
  measuring(() => {
    block_size = 1 << 17
    var volume = Volume.new(12, block_size, block_size / 16)
    numbers = List.filled_by(65, _ => volume.create(""))
    volume.write_file(numbers[0], 0, "x".repeat(2 * block_size))
    by_hand = volume.allocate_blocks(1)[0]
    volume.write_block(by_hand.start, "x")

    before = memory_in_use()
    match freeing {
      :release => volume.release_blocks(by_hand)
      :remove_group => volume.remove(numbers[64])
      :remove_file => volume.remove(numbers[0])
      :cut_file => volume.set_file_length(numbers[0], 1)
    }

    expect (before - memory_in_use()) / block_size == if freeing == :remove_file { 2 } else { 1 }
    expect volume.usage().records == numbers.size - Int(freeing is :remove_group | :remove_file)
  })
}

// Each step allocates a short list of extents, of up to 128 bytes. Any more is for copying.
test "cutting a file a block at a time doesn't keep copying its extents" {
  var volume = scattered_volume(1, 1024)
  volume.set_file_length(RecordNumber(0), 1024)
  taken = sim.bytes_allocated(() => {
    for length in reverse 0..1024 { volume.set_file_length(RecordNumber(0), length) }
  })

  expect taken <= 1024 * (128 + 24)
}

// These counts are on both sides of where a list grows, and of where it shrinks.
test "an extent that comes and goes doesn't keep copying the others" {
  (most, count) = (each(256, 257, 1024), each(127, 128, 129, 255, 256))
  var volume = scattered_volume(1, 1024)
  for length in [most, count] { volume.set_file_length(RecordNumber(0), length) }
  taken = sim.bytes_allocated(() => {
    for _ in 0..100 {
      for length in [count + 1, count] { volume.set_file_length(RecordNumber(0), length) }
    }
  })

  expect taken <= 200 * 128 + 2 * 24 * count
}

test "a file that comes and goes doesn't keep copying the others" {
  (most, count) = (each(256, 257, 1024), each(0, 127, 128, 129, 255, 256))
  var volume = scattered_volume(1024, 1024)
  for n in 0..most { volume.set_file_length(RecordNumber(n), 1) }
  for n in count..most { volume.set_file_length(RecordNumber(n), 0) }
  taken = sim.bytes_allocated(() => {
    for _ in 0..100 {
      for length in [1, 0] { volume.set_file_length(RecordNumber(count), length) }
    }
  })

  expect taken <= 300 * 128 + 256 * count
}
