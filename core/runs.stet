// Sums up the runs of set bits in a stretch of bits, so that a search can pass over it at once. A
// run is any neighboring set bits, wherever they start, unlike the aligned fields in bits.stet.
import ./bits

part proofs/runs

pub type Runs {
  pub readonly size: Int,
  // How many set bits the stretch starts with, and how many it ends with.
  pub readonly head: Int,
  pub readonly tail: Int,
  pub readonly longest: Int,
}
  claim @exact().is_possible()

pub fn Runs.empty() -> Runs { Runs { size: 0, head: 0, tail: 0, longest: 0 } }

pub fn Runs.of_word(word: u64) -> Runs {
  claim never panics
  claim terminates
  claim result.size == 64
  claim has_run(word, 0, result.head) and not has_bit(word, result.head)
  claim has_run(word, 64 - result.tail, result.tail) and not has_bit(word, 63 - result.tail)
  claim any start in 0..64 { has_run(word, start, result.longest) }
  claim every start in 0..64 { not has_run(word, start, result.longest + 1) }

  if word == u64.max_value() { return Runs { size: 64, head: 64, tail: 64, longest: 64 } }

  // Each pass takes one bit off every run.
  var longest = 0, rest = word
  while rest != 0 {
    // A bit is left wherever a run of more than `longest` bits starts.
    invariant 0 <= longest <= 64 and marks_runs(rest, word, longest + 1)

    // Some run has `longest` bits.
    invariant any start in 0..64 { has_run(word, start, longest) }
    decreases 64 - longest

    proof runs_grow(rest, word, longest + 1)
    rest &= rest >> 1
    longest += 1
  }

  Runs { size: 64, head: (~word).trailing_zeros(), tail: (~word).leading_zeros(), longest }
}

// This stretch and the one that follows it, as one.
pub fn Runs.then(self, next: Runs) -> Runs {
  claim result.exact() == @exact().then(next.exact())

  Runs {
    size: @size + next.size,
    head: if @head == @size { @size + next.head } else { @head },
    tail: if next.tail == next.size { @tail + next.size } else { next.tail },
    longest: max(max(@longest, next.longest), @tail + next.head),
  }
}

// Where the lowest run of at least `length` starts, if this stretch has none until `word` is added.
pub fn Runs.start_of_run(self, word: u64, length: Int) -> Int {
  require @longest < length <= @then(Runs.of_word(word)).longest

  claim never panics
  claim @size - @tail <= result < @size + 64
  claim has_run(word, max(result - @size, 0), length - max(@size - result, 0))
  claim every start in @size - @tail..result {
    not has_run(word, max(start - @size, 0), length - max(@size - start, 0))
  }

  if @tail + (~word).trailing_zeros() >= length { return @size - @tail }

  var starts = word
  for done in 1..length {
    // A bit is left wherever a run of `done` set bits starts.
    invariant marks_runs(starts, word, done)

    proof runs_grow(starts, word, done)
    starts &= starts >> 1
  }

  @size + bits.lowest(starts)
}

// The claims are written in these terms.

pub spec fn has_run(word: u64, start: Int, length: Int) -> Bool {
  every at in start..start + length { has_bit(word, at) }
}
