// Checks for the scripts, which are programs and so can't use `expect`.

pub fn verify(is_true: Bool, rule: Str) {
  if not is_true { panic("broken: {rule}") }
}

// Prints how long the work took, and how long each of its steps did if there's a count of them.
pub fn timed<E>(title: Str, steps: Int? = none, limit: Duration? = none, work: fn() fails E)
    fails E {
  began = Clock.monotonic()
  work()
  elapsed = Clock.monotonic() - began
  var line = "{title}: {elapsed.ms()} ms"
  if steps is some(count) {
    line.add(", {(elapsed.float_seconds() * 1e9 / F64(count)).to_fixed(1)} ns each")
  }

  Console.print(line)
  if limit is some(most) { verify(elapsed < most, "it takes under {most}") }
}
