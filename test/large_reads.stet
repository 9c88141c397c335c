// Reads files that are larger than the most that one read returns, and checks the answers.
import records { BadNumber, RecordNumber, Volume }
import ../support/checks { verify }

const limit = 1 << 30

// Why a read is refused, in the words that a caller would print.
fn refusal(edit volume: Volume, number: RecordNumber, offset: Int, count: Int) -> Text? {
  _ = volume.read_file(number, offset, count) catch why { return "{why}" }
  none
}

fn file_larger_than_memory() {
  var volume = Volume.new(1 << 30)
  number = volume.create("")
  volume.write_file(number, 1 << 40, "z")
  why = refusal(edit volume, number, 0, Int.max_value())
  verify(why == "{(1 << 40) + 1} bytes don't fit in {limit}", "all of it is too large")
  verify(volume.reads() == 0, "a refusal counts no read")

  verify(volume.read_file(number, (1 << 40) - 1, Int.max_value()) == "\0z".bytes, "its end is read")
  verify(volume.reads() == 2, "each block counts a read")

  why_not = refusal(edit volume, RecordNumber(1), 0, Int.max_value())
  verify(why_not == "{BadNumber.not_in_use}", "the number is judged first")
}

fn largest_read() {
  var volume = Volume.new(1 << 20)
  number = volume.create("")
  volume.write_file(number, limit, "z")
  why = refusal(edit volume, number, 0, limit + 1)
  verify(why == "{limit + 1} bytes don't fit in {limit}", "one byte more is too large")

  bytes = volume.read_file(number, 1, Int.max_value())
  verify(bytes.size == limit and bytes.ends_with("\0z"), "the limit itself is read")
  verify(volume.reads() == 262_145, "each block counts a read")
}

fn larger_file_in_pieces() {
  var volume = Volume.new(1 << 20)
  image = List.filled_by(limit + 1, at => u8(at % 251))
  number = volume.save("", image)
  volume.write_file(number, 1, image)
  verify(volume.file_length(number) == limit + 2, "only a read has a limit")

  piece = 1 << 24
  for at in 0..image.size by piece {
    verify(
      volume.read_file(number, 1 + at, piece) == image[at..].first_items(piece),
      "it reads back",
    )
  }
}

fn main() {
  file_larger_than_memory()
  largest_read()
  larger_file_in_pieces()
}
