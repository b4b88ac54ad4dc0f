part of model

// However two chains came to hold the same examples, they're equal in every count.
pub proof fn same_examples_same_chain<Symbol: Key + Copy + Owned>(
  a: Chain<Symbol>,
  b: Chain<Symbol>,
) {
  require a.settings == b.settings
  require every example: List<Symbol> { a.times_learned(example) == b.times_learned(example) }
  claim a == b

  prove every example, times in a.examples {
    a.times_learned(example) == times and b.examples.get(example) == times
  }

  prove every example, times in b.examples {
    b.times_learned(example) == times and a.examples.get(example) == times
  }

  prove a.examples == b.examples

  permutation_of_equal_maps(a.examples, b.examples)
  prove every run: List<Token<Symbol>> { count_in(a.counts, run) == count_in(b.counts, run) }
  prove every run, count in a.counts {
    count_in(a.counts, run) == count and b.counts.get(run) == count
  }

  prove every run, count in b.counts {
    count_in(b.counts, run) == count and a.counts.get(run) == count
  }
}

// The next context depends only on this one and the next token, and not on the rest of the history.
// That's what lets a context stand for a state.
internal proof fn context_is_enough<Symbol: Key + Copy + Owned>(
  chain: Chain<Symbol>,
  history: [Token<Symbol>],
  next: Token<Symbol>,
) {
  claim chain.context_of(history + [next]) == chain.context_of(chain.context_of(history) + [next])

  context = chain.context_of(history)
  long = history + [next]
  short = context + [next]
  size = chain.context_of(long).size
  if size > 0 {
    prove long[long.size - size..] == history[history.size - (size - 1)..] + [next]
    extending_is_rarer(chain, history[history.size - (size - 1)..], next)
    prove chain.trusts_end(history, size - 1)
  }

  prove size <= short.size
  other = chain.context_of(short).size
  prove long[long.size - size..] == short[short.size - size..]
  prove long[long.size - other..] == short[short.size - other..]
  prove chain.trusts_end(short, size) and chain.trusts_end(long, other)
  prove size == other
}

proof fn extending_is_rarer<Symbol: Key + Copy + Owned>(
  chain: Chain<Symbol>,
  run: [Token<Symbol>],
  next: Token<Symbol>,
) {
  claim count_in(chain.counts, run + [next]) <= count_in(chain.counts, run)

  limit = chain.settings.max_context
  examples = chain.examples.entry_list()
  if run.size < Size.max_items() {
    prove every example in examples {
      example.value * sightings(framed(example.key), run + [next], limit)
        <= example.value * sightings(framed(example.key), run, limit)
    } by {
      extending_is_rarer_in(framed(example.key), run, next, limit)
      prove sightings(framed(example.key), run + [next], limit)
        <= sightings(framed(example.key), run, limit)
    }

    prove sightings_in_all(chain.examples, run + [next], limit)
      <= sightings_in_all(chain.examples, run, limit)
  }
}

// Each sighting of the longer run comes just after one of the shorter, or just after the start.
proof fn extending_is_rarer_in<Item: Exact>(tokens: [Item], run: [Item], next: Item, limit: Int) {
  require tokens.size > 0
  claim if run.size <= limit {
    sightings(tokens, run + [next], limit) + Int(is_end_of(tokens, run))
      <= sightings(tokens, run, limit) + Int(is_end_of(tokens[..1], run))
  }

  if tokens.size > 1 {
    extending_is_rarer_in(tokens[..tokens.size - 1], run, next, limit)
    prove if is_end_of(tokens, run + [next]) { is_end_of(tokens[..tokens.size - 1], run) }
  }
}

internal proof fn empty_permits_nothing<Symbol: Key + Copy + Owned>(
  chain: Chain<Symbol>,
  sequence: [Symbol],
) {
  require chain.is_empty()
  claim not chain.permits(sequence)
}
