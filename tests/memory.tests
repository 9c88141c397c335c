// Memory follows what's stored, and not where on the disk it lies.
import records { Volume }
import sim

test "one comment behind a large map takes little memory" {
  var volume = Volume.new(1 << 26)
  _ = volume.allocate_blocks((1 << 26) - 1)
  taken = sim.bytes_allocated(() => { _ = volume.create("Muddy after the bridge") })
  expect taken < 256 * 1024
}
