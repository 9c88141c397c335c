// Looks at one bit at a time.
fn plain_runs(words: [u64]) -> Runs {
  var head = 0, tail = 0, longest = 0
  for at in 0..words.size * 64 {
    tail = if bits.has(words[at / 64], at % 64) { tail + 1 } else { 0 }
    if tail == at + 1 { head = tail }
    longest = max(longest, tail)
  }

  Runs { size: words.size * 64, head, tail, longest }
}

test "a word's runs are found wherever they lie" {
  start = each(0..64)
  for end in start..=64 {
    run = bits.first(end) & ~bits.first(start)
    for word in [run, ~run, run | 0x5555_5555_5555_5555] {
      expect Runs.of_word(word) == plain_runs([word])
    }
  }
}

test "runs are joined across the edges of words" (words: List<u64?>) {
  filled = words.map(word => word else u64.max_value())
  var runs = Runs.empty()
  for word in filled { runs = runs.then(Runs.of_word(word)) }
  expect runs == plain_runs(filled)
}

test "the lowest run that's long enough may start before the word" {
  before = Runs.of_word(0xc000_0000_0000_0000)
  expect before.start_of_run(0b1111_0001, 3) == 62
  expect before.start_of_run(0b1111_0001, 4) == 68
}
