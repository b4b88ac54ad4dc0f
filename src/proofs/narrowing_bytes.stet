part of narrowing

// The worst case for narrowing's memory.

// How many symbols a pass gives its trie.
spec fn Pass.trie_size<Symbol: Key + Copy + Owned>(self, demands: Demands<Symbol>) -> Int {
  claim result >= 0

  match self {
    :barring => barred_size(demands)
    :requiring(at) => demands.required.keys().get(at)?.size else 0
    :ruling_out => size_of_all(demands.ruled_out)
  }
}

spec fn barred_size<Symbol: Key + Copy + Owned>(demands: Demands<Symbol>) -> Int {
  size_of_all(demands.barred)
    + demands.copy_limits.entry_list().sum(limit => size_of_copies(limit.key, limit.value))
}

spec fn size_of_all<Symbol: Key + Copy + Owned>(runs: Set<List<Symbol>>) -> Int {
  runs.keys().sum(run => run.size)
}

spec fn size_of_copies<Symbol: Key + Copy + Owned>(example: [Symbol], longest: Int) -> Int {
  claim result >= 0

  max(example.size - longest, 0) * max(longest + 1, 0)
}

// A matcher is at the root, or at a node for one of its symbols, or is settled in one of two ways.
spec fn growth<Symbol: Key + Copy + Owned>(demands: Demands<Symbol>, passes: Int) -> Int {
  require passes <= all_passes(demands).size
  claim result >= 1

  if passes <= 0 {
    1
  } else {
    growth(demands, passes - 1) * (all_passes(demands)[passes - 1].trie_size(demands) + 3)
  }
}

spec fn most_pairs<Symbol: Key + Copy + Owned>(graph: Graph<Symbol>, node_count: Int) -> Int {
  opaque
  graph.states.size * (node_count + 2)
}

spec fn most_state_bytes(symbol_count: Int) -> Int {
  bytes_per_state + bytes_per_edge * symbol_count
}

spec fn most_graph_bytes(state_count: Int, symbol_count: Int) -> Int {
  opaque
  state_count * most_state_bytes(symbol_count)
}

spec fn most_search_bytes(pair_count: Int, symbol_count: Int) -> Int {
  pair_count * bytes_per_pair + most_graph_bytes(pair_count, symbol_count)
}

proof fn edges_are_few<Symbol: Key + Copy + Owned>(graph: Graph<Symbol>, state: Int) {
  require 0 <= state < graph.states.size
  claim graph.states[state].edges.size <= graph.symbols.size

  pigeonhole_in_range(graph.states[state].edges, edge => edge.symbol, 0, graph.symbols.size)
}

proof fn graph_is_within_its_most<Symbol: Key + Copy + Owned>(graph: Graph<Symbol>) {
  claim bytes_in(graph.states) <= most_graph_bytes(graph.states.size, graph.symbols.size)

  prove every number, state in graph.states { state.edges.size <= graph.symbols.size } by {
    edges_are_few(graph, number)
  }
}

// Gives each possible pair a number of its own.
spec fn code_of(pair: Pair, node_count: Int) -> Int {
  pair.state * (node_count + 2) + match pair.progress {
    :at(node) => node + 2
    :settled(matches) => Int(matches)
  }
}

spec fn can_be<Symbol: Key + Copy + Owned>(
  pair: Pair,
  graph: Graph<Symbol>,
  filter: Filter<Symbol>,
) -> Bool {
  pair.state < graph.states.size and filter.matcher.has_progress(pair.progress)
}

proof fn distinct_pairs_are_few<Symbol: Key + Copy + Owned>(
  pairs: [Pair],
  graph: Graph<Symbol>,
  filter: Filter<Symbol>,
) {
  require pairs.all_distinct(pair => pair) and every pair in pairs { can_be(pair, graph, filter) }
  claim pairs.size <= most_pairs(graph, filter.matcher.node_count())

  nodes = filter.matcher.node_count()

  pigeonhole_in_range(pairs, pair => code_of(pair, nodes), 0, most_pairs(graph, nodes))
}

proof fn pairs_are_few<Symbol: Key + Copy + Owned>(
  depths: Map<Pair, Int>,
  graph: Graph<Symbol>,
  filter: Filter<Symbol>,
) {
  require are_pairs(depths.entry_list(), graph, filter)
  claim depths.size <= most_pairs(graph, filter.matcher.node_count())

  distinct_pairs_are_few(depths.keys(), graph, filter)
}

proof fn there_is_room<Symbol: Key + Copy + Owned>(
  depths: Map<Pair, Int>,
  pair: Pair,
  graph: Graph<Symbol>,
  filter: Filter<Symbol>,
) {
  require are_pairs(depths.entry_list(), graph, filter) and can_be(pair, graph, filter)
  claim depths.has(pair) or depths.size < most_pairs(graph, filter.matcher.node_count())

  if not depths.has(pair) {
    distinct_pairs_are_few(depths.keys() + [pair], graph, filter)
  }
}

proof fn growth_rises<Symbol: Key + Copy + Owned>(demands: Demands<Symbol>, fewer: Int, more: Int) {
  require 0 <= fewer <= more <= all_passes(demands).size
  decreases more
  claim growth(demands, fewer) <= growth(demands, more)

  if fewer < more { growth_rises(demands, fewer, more - 1) }
}

// Whatever its trie turns out to be, a pass keeps within the worst case, and so does skipping it.
proof fn pass_fits<Symbol: Key + Copy + Owned>(
  whole: Graph<Symbol>,
  graph: Graph<Symbol>,
  demands: Demands<Symbol>,
  number: Int,
) {
  require 0 <= number < all_passes(demands).size and graph.symbols.size == whole.symbols.size
  require graph.states.size <= whole.states.size * growth(demands, number)

  spec size = all_passes(demands)[number].trie_size(demands)
  spec most = most_pairs(graph, size + 1)
  claim graph.states.size <= most <= whole.states.size * growth(demands, number + 1)
  claim most_graph_bytes(graph.states.size, graph.symbols.size)
      + most_trie_bytes(size + 1)
      + link_bytes(size + 1)
      + most_search_bytes(most, graph.symbols.size)
    <= most_narrowing_bytes(whole, demands)
  claim every nodes in 0..size + 2 {
    most_pairs(graph, nodes) <= most
      and most_graph_bytes(most_pairs(graph, nodes), graph.symbols.size)
        <= most_graph_bytes(most, graph.symbols.size)
  }

  states = whole.states.size * most_growth(demands)
  growth_rises(demands, number + 1, all_passes(demands).size)
  product_grows(1, size + 3, graph.states.size, size + 3)
  prove most <= whole.states.size * growth(demands, number + 1) <= states
  mul_monotonic(graph.states.size, states, most_state_bytes(graph.symbols.size))
}
