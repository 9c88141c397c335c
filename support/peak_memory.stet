// The program that test/peak_memory.sh runs. It runs the case that's named, checks its answers, and
// limits the process's peak memory. With no name, it lists the cases.
//
// It can't be in test/, where stet takes every program for a script.
import records { Extent, RecordNumber, Volume }
import unix { Process }
import ./checks { verify }

table Case            | peak_limit: Int {
  files_halved        | 30_000_000
  files_cut_by_blocks | 30_000_000
  blocks_released     | 50_000_000
  records_removed     | 50_000_000
  files_removed       | 50_000_000
  files_emptied       | 50_000_000
  // README.md gives these three.
  side_by_side        | 95_000_000
  alone_in_leaves     | 220_000_000
  alone_in_branches   | 65_000_000
}

// Each of 100 files in turn grows to 65,536 extents, and is cut until one block is left.
fn cut_files(next_length: fn(Int) -> Int) {
  var volume = Volume.new(1 << 18)
  numbers = List.filled_by(100, _ => volume.create(""))
  rest = volume.allocate_blocks(volume.usage().free_blocks)
  verify(rest == [Extent { start: 8, count: 262_136 }], "the records take eight blocks")
  for start in 8..=200_006 by 2 { volume.release_blocks(Extent { start, count: 1 }) }
  for number in numbers {
    volume.set_file_length(number, 1 << 28)
    while volume.file_length(number) > 4096 {
      volume.set_file_length(number, next_length(volume.file_length(number)))
    }
  }

  verify(volume.file_extents(numbers[99]) == [Extent { start: 206, count: 1 }], "one block is left")
  verify(volume.usage().free_blocks == 99_900, "the other blocks come back")
}

// Each round writes 2,500 blocks and frees them. They're then taken and left unwritten, so that the
// next round has to use others.
fn free_in_rounds<E>(write_and_free: fn(edit Volume) fails E) {
  var volume = Volume.new(1 << 20)
  for _ in 0..100 {
    write_and_free(edit volume)
    _ = volume.allocate_blocks(2500)
  }

  verify(volume.writes() >= 250_000, "each round writes its blocks")
  verify(volume.usage().data_blocks == 250_000, "each round frees its blocks")
}

fn release_blocks(edit volume: Volume) {
  for extent in volume.allocate_blocks(2500) {
    for block in extent.start..extent.start + extent.count { volume.write_block(block, "a map") }
    volume.release_blocks(extent)
  }
}

fn remove_records(edit volume: Volume) {
  numbers = List.filled_by(40_000, _ => volume.create("a comment"))
  for number in numbers { volume.remove(number) }
}

fn save_file(edit volume: Volume) -> RecordNumber { volume.save("", "m".repeat(2500 * 4096)) }

fn write_apart(block_count: Int, count: Int, distance: Int) {
  var volume = Volume.new(block_count)
  _ = volume.allocate_blocks(block_count)
  for i in 0..count { volume.write_block(i * distance, "a map") }
  for i in 0..count {
    verify(volume.read_block(i * distance).starts_with("a map"), "it reads back")
  }
}

fn main() {
  [name] = Env.args() else {
    for case in Case.all { Console.print(case.name) }
    return
  }

  case = Case.from_name(name) else panic("there's no such case")
  match case {
    :files_halved => cut_files(length => length / 2)
    :files_cut_by_blocks => cut_files(length => length - 4096)
    :blocks_released => free_in_rounds(release_blocks)
    :records_removed => free_in_rounds(remove_records)
    :files_removed => free_in_rounds(volume => volume.remove(save_file(edit volume)))
    :files_emptied => free_in_rounds(volume => volume.set_file_length(save_file(edit volume), 0))
    :side_by_side => write_apart(1 << 23, count: 20_000, distance: 1)
    :alone_in_leaves => write_apart(1 << 23, count: 20_000, distance: 256)
    :alone_in_branches => write_apart(1 << 27, count: 2000, distance: 65_536)
  }

  :ok(_, _, peak) = Process.resource_usage() else panic("the peak can't be read")
  Console.print("{case.name}: {peak / 1_000_000} MB")
  verify(peak < case.peak_limit, "the peak is under {case.peak_limit / 1_000_000} MB")
}
