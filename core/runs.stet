// Sums up the runs of set bits in a stretch of bits, so that a search can pass over it at once.
import ./bits

pub data Runs {
  size: Int,
  // How many set bits the stretch starts with, and how many it ends with.
  head: Int,
  tail: Int,
  longest: Int,
}

pub fn Runs.empty() -> Runs { Runs { size: 0, head: 0, tail: 0, longest: 0 } }

pub fn Runs.of_word(word: u64) -> Runs {
  if word == u64.max_value() { return Runs { size: 64, head: 64, tail: 64, longest: 64 } }

  // Each pass takes one bit off every run.
  var longest = 0, rest = word
  while rest != 0 {
    rest &= rest >> 1
    longest += 1
  }

  Runs { size: 64, head: (~word).trailing_zeros(), tail: (~word).leading_zeros(), longest }
}

// This stretch and the one that follows it, as one.
pub fn Runs.then(self, next: Runs) -> Runs {
  Runs {
    size: @size + next.size,
    head: if @head == @size { @size + next.head } else { @head },
    tail: if next.tail == next.size { @tail + next.size } else { next.tail },
    longest: max(max(@longest, next.longest), @tail + next.head),
  }
}

// Where the lowest run of at least `length` starts, if this stretch has none until `word` is added.
pub fn Runs.start_of_run(self, word: u64, length: Int) -> Int {
  if @tail + (~word).trailing_zeros() >= length { return @size - @tail }

  var starts = word
  for _ in 1..length { starts &= starts >> 1 }
  @size + bits.lowest(starts)
}
