// Asks for data on a disk that starts with two million holes, checks the answers, and limits the
// time. A search that looked at every hole would take minutes.
import records { Extent, Volume }

fn verify(is_true: Bool, rule: Str) {
  if not is_true { panic("broken: {rule}") }
}

fn main() {
  began = Clock.monotonic()
  var volume = Volume.new(1 << 23)
  _ = volume.allocate_blocks(4_000_000)
  holes = List.filled_by(2_000_000, i => Extent { start: 2 * i, count: 1 })
  for hole in holes { volume.release_blocks(hole) }
  Console.print("made the holes by {(Clock.monotonic() - began).ms()} ms")

  for start in 4_000_000..4_400_000 by 2 {
    verify(volume.allocate_blocks(2) == [Extent { start, count: 2 }], "a pair passes every hole")
  }

  Console.print("passed over them 200,000 times by {(Clock.monotonic() - began).ms()} ms")

  rest = Extent { start: 4_400_000, count: 3_988_608 }
  verify(volume.allocate_blocks(rest.count) == [rest], "the rest of the disk is one extent")
  verify(volume.allocate_blocks(2_000_000) == holes, "every hole is used, in order")

  elapsed = Clock.monotonic() - began
  Console.print("filled them by {elapsed.ms()} ms")
  verify(elapsed < 10s, "all of this takes under 10 seconds")
}
