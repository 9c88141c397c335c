// Runs the package at a real site's size, checks its answers, and prints how long each part took.
import random
import records { Extent, Location, RecordNumber, Volume }
import ../support/checks { timed, verify }
import ../support/volumes { lone_holes, volume_with_free }

const comment_count = 4_000_000

// The volume has room for exactly comment_count records.
fn fill_and_empty(edit volume: Volume) {
  before = volume.usage()
  var numbers = List<RecordNumber>(), rng = random.new(1)
  timed("  create", steps: comment_count, () => {
    for i in 0..comment_count { numbers.push(volume.create(u64(i).le_bytes())) }
  })

  verify(volume.usage().free_blocks == 0 and volume.usage().free_records == 0, "all space is used")

  var order = List.filled_by(comment_count, i => i)
  rng.shuffle(edit order)
  shuffled = order.map(i => numbers[i])
  timed("  find, in random order", steps: comment_count, () => {
    for at, number in shuffled {
      verify(volume.find(number).load_le64(0) == u64(order[at]), "a record keeps its contents")
    }
  })

  verify(volume.reads() == comment_count, "a find takes one read")

  timed("  remove and create on the full volume", steps: comment_count, () => {
    for number in shuffled {
      volume.remove(number)
      verify(volume.create("again") == number, "a free record is used again")
    }
  })

  timed("  remove and restore on the full volume", steps: comment_count, () => {
    for number in shuffled {
      volume.remove(number)
      volume.restore(number, "again")
    }
  })

  timed("  remove, in random order", steps: comment_count, () => {
    for number in shuffled { volume.remove(number) }
  })

  verify(volume.usage() == before, "empty groups return their blocks")

  timed("  make and release a group", steps: comment_count, () => {
    for _ in 0..comment_count { volume.remove(volume.create("alone")) }
  })

  timed("  restore", steps: comment_count, () => {
    for i, number in numbers { volume.restore(number, u64(i).le_bytes()) }
  })

  verify(volume.usage().records == comment_count, "every record is restored")
}

fn comments_on_an_empty_disk() {
  Console.print("{comment_count} comments in whole groups")
  var volume = Volume.new(comment_count / 16)
  fill_and_empty(edit volume)
}

fn comments_between_maps() {
  Console.print("{comment_count} comments, with only one block in four free")
  block_count = comment_count / 4
  var volume = volume_with_free(block_count, lone_holes(block_count / 4, first: 1, step: 4))
  fill_and_empty(edit volume)
}

fn largest_volume() {
  Console.print("2^32 blocks, of which only the last is left for records")
  map_size = (1 << 32) - 1
  var volume = Volume.new(map_size + 1)
  timed("  allocate the map's blocks", steps: map_size, () => {
    _ = volume.allocate_blocks(map_size)
  })

  number = volume.create("last")
  verify(volume.locate(number).block == map_size, "the last block is used")
  verify(volume.find(number).starts_with("last"), "a record keeps its contents")

  timed("  release them", steps: map_size, () => volume.release_blocks(Extent {
    start: 0,
    count: map_size,
  }))

  volume.remove(number)
  verify(volume.usage().free_blocks == map_size + 1, "every block comes back")
  verify(volume.allocate_blocks(map_size + 1).size == 1, "the whole disk is one run again")

  hole = Extent { start: 7, count: 9 }
  last_run = Extent { start: map_size - 9, count: 10 }
  for extent in [hole, last_run] { volume.release_blocks(extent) }
  verify(volume.allocate_blocks(10) == [last_run], "a run is found at the end of the disk")
}

fn restore_the_highest_number() {
  var volume = Volume.new(1 << 32)
  highest = RecordNumber((1 << 36) - 1)
  volume.restore(highest, "last")
  location = volume.locate(highest)
  verify(location == Location { block: (1 << 32) - 1, offset: 3840 }, "it's at the end of the disk")
  verify(volume.usage().groups == 1 and volume.usage().partial_groups == 0, "its group is whole")

  next = volume.create("next")
  verify(next == RecordNumber((1 << 36) - 64), "its group's free records are used")
  for number in [highest, next] { volume.remove(number) }
  verify(volume.usage().free_blocks == 1 << 32, "every block comes back")
}

fn main() {
  comments_on_an_empty_disk()
  comments_between_maps()
  largest_volume()
  timed("2^32 blocks, with the highest number restored", limit: 10s, restore_the_highest_number)
}
