// Runs files of very many extents and of very many blocks, checks the answers, and limits the time.
import random
import records { Extent, RecordNumber, Volume }
import ../support/checks { timed, verify }

fn byte_at(file: Int, offset: Int) -> u8 { u8((offset + 100 * file) % 251) }

// A read or a write that looked at every extent would take minutes.
fn two_files_in_turn() {
  turns = 200_000
  var volume = Volume.new(1 << 20, 16, 16), rng = random.new(1)
  numbers = [volume.create(""), volume.create("")]
  verify(numbers == [RecordNumber(0), RecordNumber(1)], "the lowest records come first")
  for _ in 0..turns {
    for file, number in numbers {
      end = volume.file_length(number)
      volume.write_file(number, end, List.filled_by(16, i => byte_at(file, end + i)))
    }
  }

  for file, number in numbers {
    expected = List.filled_by(turns, i => Extent { start: 64 + file + 2 * i, count: 1 })
    verify(volume.file_extents(number) == expected, "the files take every other block")
  }

  for _ in 0..1_000_000 {
    (file, offset) = (rng.below(2), rng.below(16 * turns))
    verify(volume.read_file(numbers[file], offset, 1) == [byte_at(file, offset)], "it reads back")
  }

  // Nor may a write in the middle, or a change of length at the end.
  for _ in 0..turns {
    volume.write_file(numbers[0], rng.below(16 * turns), "x")
    volume.set_file_length(numbers[1], volume.file_length(numbers[1]) - 15)
  }

  for number in numbers { volume.remove(number) }
  verify(volume.usage().free_blocks == 1 << 20, "every block comes back")
}

fn file_of_32_gib() {
  length = 1 << 35
  var volume = Volume.new(1 << 24)
  number = volume.create("")
  volume.set_file_length(number, length)
  verify(volume.file_extents(number) == [Extent { start: 4, count: 8_388_608 }], "it's one extent")
  volume.write_file(number, length - 1, "z")
  verify(volume.read_file(number, length - 2, 2) == "\0z".bytes, "it reads back")
  volume.remove(number)
  verify(volume.usage().free_blocks == 1 << 24, "every block comes back")
}

fn many_small_files() {
  count = 1_000_000
  var volume = Volume.new(count + count / 16, 16, 1)
  numbers = List.filled_by(count, i => volume.save("", u64(i).le_bytes()))
  for i, number in numbers {
    verify(volume.read_file(number, 0, 16) == u64(i).le_bytes(), "it reads back")
    volume.remove(number)
  }

  verify(volume.usage().free_blocks == count + count / 16, "every block comes back")
}

fn main() {
  timed("two files of 200,000 extents", limit: 10s, () => two_files_in_turn())
  timed("a file of 32 GiB", limit: 10s, () => file_of_32_gib())
  timed("a million small files", limit: 10s, () => many_small_files())
}
