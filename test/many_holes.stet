// Asks for data on a disk that starts with two million holes, checks the answers, and limits the
// time. A search that looked at every hole would take minutes.
import records { Extent }
import ../support/checks { timed, verify }
import ../support/volumes { extents_of, lone_holes, volume_with_free }

fn pass_over_holes_and_fill_them() {
  holes = lone_holes(2_000_000)
  var volume = volume_with_free(1 << 23, holes + [(4_000_000, 4_388_608)])
  timed("  pass over the holes", steps: 200_000, () => {
    for start in 4_000_000..4_400_000 by 2 {
      verify(volume.allocate_blocks(2) == [Extent { start, count: 2 }], "a pair passes every hole")
    }
  })

  rest = Extent { start: 4_400_000, count: 3_988_608 }
  verify(volume.allocate_blocks(rest.count) == [rest], "the rest of the disk is one extent")
  timed("  fill them", steps: holes.size, () => {
    verify(volume.allocate_blocks(holes.size) == extents_of(holes), "every hole is used, in order")
  })
}

fn main() {
  timed("two million holes", limit: 10s, pass_over_holes_and_fill_them)
}
