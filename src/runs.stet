// What it means for a sequence to have a run, which is some symbols next to each other, in order.

pub fn has_run<Symbol: Key + Copy + Owned>(sequence: [Symbol], run: [Symbol]) -> Bool {
  claim result == occurs_in(run, sequence)

  for at in 0..sequence.size - run.size + 1 {
    if sequence[at..at + run.size] == run { return true }
  }

  false
}

pub fn copies_more_than<Symbol: Key + Copy + Owned>(
  sequence: [Symbol],
  example: [Symbol],
  longest: Size,
) -> Bool {
  claim result == shares_more_than(sequence, example, longest)

  for at in 0..example.size - longest {
    if has_run(sequence, example[at..at + longest + 1]) { return true }
  }

  false
}

// The claims are written in terms of these definitions, which are never compiled.

pub spec fn occurs_in<Symbol: Key + Copy + Owned>(run: [Symbol], sequence: [Symbol]) -> Bool {
  any at in 0..sequence.size - run.size + 1 { sequence[at..at + run.size] == run }
}

// Whether a sequence has a run of the example that's just too long. Any longer run begins with one.
pub spec fn shares_more_than<Symbol: Key + Copy + Owned>(
  sequence: [Symbol],
  example: [Symbol],
  longest: Size,
) -> Bool {
  any at in 0..example.size - longest { occurs_in(example[at..at + longest + 1], sequence) }
}

pub spec fn ends_with<Item: Exact>(items: [Item], run: [Item]) -> Bool {
  run.size <= items.size and items[items.size - run.size..] == run
}

// The last `size` items, or all of them if there are fewer.
pub spec fn end_of<Item: Exact>(items: [Item], size: Int) -> [Item] {
  items[items.size - size.clamp(0, items.size)..]
}

// A stricter limit on copying covers a looser one.
pub proof fn shares_less_too<Symbol: Key + Copy + Owned>(
  sequence: [Symbol],
  example: [Symbol],
  stricter: Size,
  looser: Size,
) {
  require stricter <= looser and shares_more_than(sequence, example, looser)
  claim shares_more_than(sequence, example, stricter)
}

// A limit on copying is passed by any longer run that the two have in common.
pub proof fn shared_run_passes_limit<Symbol: Key + Copy + Owned>(
  sequence: [Symbol],
  example: [Symbol],
  run: [Symbol],
  longest: Size,
) {
  require run.size > longest and occurs_in(run, sequence) and occurs_in(run, example)
  claim shares_more_than(sequence, example, longest)
}
