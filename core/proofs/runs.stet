// Lemmas about joining the runs of many stretches.
part of runs

// A Runs whose numbers can't overflow.
pub spec data Exact { size: Int, head: Int, tail: Int, longest: Int }

pub spec fn Runs.exact(self) -> Exact {
  Exact { size: @size, head: @head, tail: @tail, longest: @longest }
}

pub spec fn Exact.then(self, next: Exact) -> Exact {
  Exact {
    size: @size + next.size,
    head: if @head == @size { @size + next.head } else { @head },
    tail: if next.tail == next.size { @tail + next.size } else { next.tail },
    longest: max(max(@longest, next.longest), @tail + next.head),
  }
}

pub spec fn Exact.is_possible(self) -> Bool {
  0 <= @head <= @longest <= @size
    and 0 <= @tail <= @longest
    and (@head == @size) == (@tail == @size)
}

// The runs of some stretches, laid end to end.
pub spec fn joined(parts: [Runs]) -> Exact {
  claim result.is_possible()

  last = parts.last() else return Exact { size: 0, head: 0, tail: 0, longest: 0 }
  joined(parts[..parts.size - 1]).then(last.exact())
}

// It doesn't matter which are joined first.
pub proof fn joined_in_two(parts: [Runs], middle: Int) {
  require 0 <= middle <= parts.size
  decreases parts.size

  claim joined(parts) == joined(parts[..middle]).then(joined(parts[middle..]))

  if middle < parts.size { joined_in_two(parts[..parts.size - 1], middle) }
}

// There's a bit wherever a run of this length starts.
spec fn marks_runs(starts: u64, word: u64, length: Int) -> Bool {
  every start in 0..64 { has_bit(starts, start) == has_run(word, start, length) }
}

proof fn runs_grow(starts: u64, word: u64, length: Int) {
  require length > 0, marks_runs(starts, word, length)

  claim marks_runs(starts & (starts >> 1), word, length + 1)
}
