// Asks for data on a disk that starts with two million holes, checks the answers, and limits the
// time. A search that looked at every hole would take minutes.
import records { Extent, Volume }
import ../support/checks { timed, verify }

fn pass_over_holes_and_fill_them() {
  // `volume_with_free` would also take and release the rest of the disk, within the time limit.
  var volume = Volume.new(1 << 23)
  _ = volume.allocate_blocks(4_000_000)
  holes = List.filled_by(2_000_000, i => Extent { start: 2 * i, count: 1 })
  for hole in holes { volume.release_blocks(hole) }

  timed("  pass over the holes", steps: 200_000, () => {
    for start in 4_000_000..4_400_000 by 2 {
      verify(volume.allocate_blocks(2) == [Extent { start, count: 2 }], "a pair passes every hole")
    }
  })

  rest = Extent { start: 4_400_000, count: 3_988_608 }
  verify(volume.allocate_blocks(rest.count) == [rest], "the rest of the disk is one extent")
  timed("  fill them", steps: holes.size, () => {
    verify(volume.allocate_blocks(holes.size) == holes, "every hole is used, in order")
  })
}

fn main() {
  timed("two million holes", limit: 10s, pass_over_holes_and_fill_them)
}
