import sim
import system { FakeStdout }
import tasks

// Every script would pass if this check let slow work through. The broken rule that it logs is
// expected.
test "work that passes its time limit ends the script" with Console = FakeStdout.new() {
  sim.allow_panics(1)
  timed("quick", limit: 10s, () => { _ = tasks.sleep(9s) })
  expect tasks.isolated(() => {
    timed("slow", limit: 10s, () => { _ = tasks.sleep(11s) })
  }) fails tasks.StopReport(_)
}
