part of model

// However two chains came to hold the same examples, in the same order if they have a window,
// they're equal in every count.
pub proof fn same_examples_same_chain<Symbol: Key + Copy + Owned>(
  a: Chain<Symbol>,
  b: Chain<Symbol>,
) {
  require a.settings == b.settings and a.held_in_order() == b.held_in_order()
  require every example: List<Symbol> { a.times_learned(example) == b.times_learned(example) }
  claim a == b

  same_examples_same_counts(a, b)
}

// Chains that go by the same examples have the same counts, whatever their windows.
proof fn same_examples_same_counts<Symbol: Key + Copy + Owned>(a: Chain<Symbol>, b: Chain<Symbol>) {
  require Settings { ..a.settings, window: none } == Settings { ..b.settings, window: none }
  require every example: List<Symbol> { a.times_learned(example) == b.times_learned(example) }
  claim a.is_empty() == b.is_empty()
  claim every run: List<Token<Symbol>> { a.times_seen(run) == b.times_seen(run) }

  permutation_of_equal_maps(a.counts.examples, b.counts.examples)
}

// So they also choose the same contexts, and give each sequence the same probability.
pub proof fn same_examples_same_odds<Symbol: Key + Copy + Owned>(
  a: Chain<Symbol>,
  b: Chain<Symbol>,
  sequence: [Symbol],
) {
  require Settings { ..a.settings, window: none } == Settings { ..b.settings, window: none }
  require every example: List<Symbol> { a.times_learned(example) == b.times_learned(example) }
  claim a.is_empty() == b.is_empty()
  claim every run: List<Token<Symbol>> { a.times_seen(run) == b.times_seen(run) }
  claim a.context_of(opened(sequence)) == b.context_of(opened(sequence))
  claim identical(a.probability_of(sequence), b.probability_of(sequence))

  same_examples_same_counts(a, b)
  same_counts_same_steps(a, b, opened(sequence))
  same_counts_same_steps(a, b, framed(sequence))
}

proof fn same_counts_same_steps<Symbol: Key + Copy + Owned>(
  a: Chain<Symbol>,
  b: Chain<Symbol>,
  tokens: [Token<Symbol>],
) {
  require Settings { ..a.settings, window: none } == Settings { ..b.settings, window: none }
  require every run: List<Token<Symbol>> { a.times_seen(run) == b.times_seen(run) }
  claim a.context_of(tokens) == b.context_of(tokens)
  claim identical(a.probability_of_steps(tokens), b.probability_of_steps(tokens))

  if tokens.size > 1 { same_counts_same_steps(a, b, tokens[..tokens.size - 1]) }
}

// A context doesn't depend on the symbols that are further back than the longest one reaches.
proof fn recent_symbols_are_enough<Symbol: Key + Copy + Owned>(
  chain: Chain<Symbol>,
  beginning: [Symbol],
  recent: [Symbol],
) {
  require recent == end_of(beginning, chain.settings.max_context)
  claim chain.context_of(opened(recent)) == chain.context_of(opened(beginning))

  if recent.size < beginning.size {
    same_end_same_trust(chain, opened(recent), opened(beginning), chain.settings.max_context)
  }
}

proof fn same_end_same_trust<Symbol: Key + Copy + Owned>(
  chain: Chain<Symbol>,
  a: [Token<Symbol>],
  b: [Token<Symbol>],
  limit: Int,
) {
  require 0 <= limit <= min(a.size, b.size) and a[a.size - limit..] == b[b.size - limit..]
  claim a[a.size - chain.trusted_size(a, limit)..] == b[b.size - chain.trusted_size(b, limit)..]

  if limit > 0 { same_end_same_trust(chain, a, b, limit - 1) }
}

// The next context depends only on this one and the next token, and not on the earlier tokens.
// That's what lets a context stand for a state.
internal proof fn context_is_enough<Symbol: Key + Copy + Owned>(
  chain: Chain<Symbol>,
  so_far: [Token<Symbol>],
  next: Token<Symbol>,
) {
  claim chain.context_of(so_far + [next]) == chain.context_of(chain.context_of(so_far) + [next])

  long = so_far + [next]
  size = chain.context_of(long).size
  if size > 0 {
    extending_is_rarer(chain, so_far[so_far.size - (size - 1)..], next)
    prove chain.trusts_end(so_far, size - 1)
  }
}

proof fn extending_is_rarer<Symbol: Key + Copy + Owned>(
  chain: Chain<Symbol>,
  run: [Token<Symbol>],
  next: Token<Symbol>,
) {
  claim count_in(chain.counts.runs, run + [next]) <= count_in(chain.counts.runs, run)

  limit = chain.settings.max_context
  examples = chain.counts.examples.entry_list()
  if run.size < Size.max_items() {
    prove every example in examples {
      example.value * sightings(framed(example.key), run + [next], limit)
        <= example.value * sightings(framed(example.key), run, limit)
    } by {
      extending_is_rarer_in(framed(example.key), run, next, limit)
    }
  }
}

// Each sighting of the longer run comes just after one of the shorter, or just after the start.
proof fn extending_is_rarer_in<Item: Exact>(tokens: [Item], run: [Item], next: Item, limit: Int) {
  require tokens.size > 0
  claim if run.size <= limit {
    sightings(tokens, run + [next], limit) + Int(ends_with(tokens, run))
      <= sightings(tokens, run, limit) + Int(ends_with(tokens[..1], run))
  }

  if tokens.size > 1 {
    extending_is_rarer_in(tokens[..tokens.size - 1], run, next, limit)
  }
}

// Whatever came before, the counts of the ways to go on add up to their total.
pub proof fn counts_add_up<Symbol: Key + Copy + Owned>(
  chain: Chain<Symbol>,
  beginning: [Symbol],
  alphabet: [Symbol],
) {
  require chain.is_alphabet(alphabet)
  require min(beginning.size, chain.settings.max_context) + 2 <= Size.max_items()
  claim chain.count_after(beginning, none)
      + alphabet.sum(symbol => chain.count_after(beginning, symbol))
    == chain.times_seen(chain.context_of(opened(beginning)))

  context = chain.context_of(opened(beginning))
  limit = chain.settings.max_context
  examples = chain.counts.examples.entry_list()
  prove every example in examples {
    example.value * sightings(framed(example.key), context + [Token<Symbol>.boundary], limit)
        + alphabet.sum(symbol => share_of_count(example, context, symbol, limit))
      == example.value * sightings(framed(example.key), context, limit)
  } by {
    counts_add_up_in_example(example, context, alphabet, limit)
  }

  sum_by_rows_or_columns(
    examples,
    alphabet,
    (example, symbol) => share_of_count(example, context, symbol, limit),
    example => alphabet.sum(symbol => share_of_count(example, context, symbol, limit)),
    symbol => chain.count_after(beginning, symbol),
  )
}

// What one example adds to the count of a symbol after a context.
spec fn share_of_count<Symbol: Key + Copy + Owned>(
  example: MapEntry<List<Symbol>, Int>,
  context: [Token<Symbol>],
  symbol: Symbol,
  limit: Int,
) -> Int {
  example.value * sightings(framed(example.key), context + [Token<Symbol>.symbol(symbol)], limit)
}

proof fn counts_add_up_in_example<Symbol: Key + Copy + Owned>(
  example: MapEntry<List<Symbol>, Int>,
  context: [Token<Symbol>],
  alphabet: [Symbol],
  limit: Int,
) {
  require alphabet.all_distinct(symbol => symbol) and context.size <= limit
  require every symbol in example.key { alphabet.has(symbol) }
  require context.size <= 1 or context[context.size - 1] is :symbol(_)
  claim example.value * sightings(framed(example.key), context + [Token<Symbol>.boundary], limit)
      + alphabet.sum(symbol => share_of_count(example, context, symbol, limit))
    == example.value * sightings(framed(example.key), context, limit)

  tokens = framed(example.key)
  followers_add_up_in(tokens, context, alphabet, limit)

  // An example has a boundary at each end, so that lemma's two exceptions cancel out.
  prove ends_with(tokens, context) == ends_with(tokens[..1], context)
  sum_scaled(
    alphabet,
    example.value,
    symbol => sightings(tokens, context + [Token<Symbol>.symbol(symbol)], limit),
    symbol => share_of_count(example, context, symbol, limit),
  )
}

// Something follows each sighting of a context but one at the very end, and the start is followed
// without being sighted.
proof fn followers_add_up_in<Symbol: Key + Copy + Owned>(
  tokens: [Token<Symbol>],
  context: [Token<Symbol>],
  alphabet: [Symbol],
  limit: Int,
) {
  require alphabet.all_distinct(symbol => symbol) and context.size <= limit and tokens.size > 0
  require every token in tokens {
    if token is :symbol(symbol) { alphabet.has(symbol) }
  }

  claim sightings(tokens, context + [Token<Symbol>.boundary], limit)
      + alphabet.sum(symbol => sightings(tokens, context + [Token<Symbol>.symbol(symbol)], limit))
      + Int(ends_with(tokens, context))
    == sightings(tokens, context, limit) + Int(ends_with(tokens[..1], context))

  if tokens.size > 1 {
    earlier = tokens[..tokens.size - 1]
    followers_add_up_in(earlier, context, alphabet, limit)

    if ends_with(earlier, context)
        and tokens[tokens.size - 1] is :symbol(last)
        and alphabet.find(last) is some(at) {
      sum_differs_at(
        alphabet,
        at,
        symbol => sightings(tokens, context + [Token<Symbol>.symbol(symbol)], limit),
        symbol => sightings(earlier, context + [Token<Symbol>.symbol(symbol)], limit),
      )
    } else {
      // No symbol followed the context here, so each keeps its count.
      sum_same(
        alphabet,
        symbol => sightings(tokens, context + [Token<Symbol>.symbol(symbol)], limit),
        symbol => sightings(earlier, context + [Token<Symbol>.symbol(symbol)], limit),
      )
    }
  }
}
