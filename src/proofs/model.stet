part of model

// However two chains came to hold the same examples, they're equal in every count.
pub proof fn same_examples_same_chain<Symbol: Key + Copy + Owned>(
  a: Chain<Symbol>,
  b: Chain<Symbol>,
) {
  require a.settings == b.settings
  require every example: List<Symbol> { a.times_learned(example) == b.times_learned(example) }
  claim a == b

  prove every example, times in a.examples {
    a.times_learned(example) == times and b.examples.get(example) == times
  }

  permutation_of_equal_maps(a.examples, b.examples)
  prove every run: List<Token<Symbol>> { count_in(a.counts, run) == count_in(b.counts, run) }
  prove every run, count in a.counts {
    count_in(a.counts, run) == count and b.counts.get(run) == count
  }
}

// The next context depends only on this one and the next token, and not on the rest of the history.
// That's what lets a context stand for a state.
internal proof fn context_is_enough<Symbol: Key + Copy + Owned>(
  chain: Chain<Symbol>,
  history: [Token<Symbol>],
  next: Token<Symbol>,
) {
  claim chain.context_of(history + [next]) == chain.context_of(chain.context_of(history) + [next])

  long = history + [next]
  size = chain.context_of(long).size
  if size > 0 {
    extending_is_rarer(chain, history[history.size - (size - 1)..], next)
    prove chain.trusts_end(history, size - 1)
  }
}

proof fn extending_is_rarer<Symbol: Key + Copy + Owned>(
  chain: Chain<Symbol>,
  run: [Token<Symbol>],
  next: Token<Symbol>,
) {
  claim count_in(chain.counts, run + [next]) <= count_in(chain.counts, run)

  limit = chain.settings.max_context
  examples = chain.examples.entry_list()
  if run.size < Size.max_items() {
    prove every example in examples {
      example.value * sightings(framed(example.key), run + [next], limit)
        <= example.value * sightings(framed(example.key), run, limit)
    } by {
      extending_is_rarer_in(framed(example.key), run, next, limit)
    }
  }
}

// Each sighting of the longer run comes just after one of the shorter, or just after the start.
proof fn extending_is_rarer_in<Item: Exact>(tokens: [Item], run: [Item], next: Item, limit: Int) {
  require tokens.size > 0
  claim if run.size <= limit {
    sightings(tokens, run + [next], limit) + Int(is_end_of(tokens, run))
      <= sightings(tokens, run, limit) + Int(is_end_of(tokens[..1], run))
  }

  if tokens.size > 1 {
    extending_is_rarer_in(tokens[..tokens.size - 1], run, next, limit)
  }
}
