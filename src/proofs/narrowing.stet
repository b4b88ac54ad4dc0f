part of narrowing

// Whether a sequence meets the demands that a pass applies.
spec fn Pass.keeps<Symbol: Key + Copy + Owned>(
  self,
  sequence: [Symbol],
  demands: Demands<Symbol>,
) -> Bool {
  match self {
    :barring => not has_barred_or_copied_run(sequence, demands)
    :requiring(at) => demands.required.keys().get(at) is some(run) and occurs_in(run, sequence)
    :ruling_out => every unwanted in demands.ruled_out { sequence != unwanted }
  }
}

// Whether the first `count` passes all keep a sequence.
spec fn survives_passes<Symbol: Key + Copy + Owned>(
  sequence: [Symbol],
  demands: Demands<Symbol>,
  count: Int,
) -> Bool {
  every number, pass in all_passes(demands) { number >= count or pass.keeps(sequence, demands) }
}

// Whether any of the first `count` passes has work to do.
spec fn needs_a_pass<Symbol: Key + Copy + Owned>(demands: Demands<Symbol>, count: Int) -> Bool {
  any number, pass in all_passes(demands) { number < count and pass.is_needed(demands) }
}

proof fn passes_cover_the_demands<Symbol: Key + Copy + Owned>(demands: Demands<Symbol>) {
  claim needs_a_pass(demands, all_passes(demands).size) == demands.has_runs()
  claim every sequence: List<Symbol> {
    survives_passes(sequence, demands, all_passes(demands).size) == demands.runs_hold_for(sequence)
  }

  prove all_passes(demands)[0] is :barring
    and all_passes(demands)[all_passes(demands).size - 1] is :ruling_out
}

// The pairs in the order of their numbers, each with its depth.
type Pairs = [MapEntry<Pair, Int>]

spec fn are_pairs<Symbol: Key + Copy + Owned>(
  pairs: Pairs,
  graph: Graph<Symbol>,
  filter: Filter<Symbol>,
) -> Bool {
  pairs.size > start
    and pairs[start].key.state == start
    and pairs[start].value == 0
    and filter.matcher.is_after([], pairs[start].key.progress)
    and every pair in pairs {
      pair.key.state < graph.states.size and filter.matcher.has_progress(pair.key.progress)
    }
}

// Whether the depths rise, and none is more than a step beyond that of the pair whose turn it is.
spec fn is_breadth_first(pairs: Pairs, current: Int) -> Bool {
  (every later in 0..pairs.size {
    every earlier in 0..later { pairs[earlier].value <= pairs[later].value }
  })
    and (not (0 <= current < pairs.size)
      or every pair in pairs { pair.value <= pairs[current].value + 1 })
}

// Whether an edge out of the pair with this number is the same step as an old one.
spec fn follows<Symbol: Key + Copy + Owned>(
  edge: Edge,
  old_edge: Edge,
  number: Int,
  pairs: Pairs,
  graph: Graph<Symbol>,
  filter: Filter<Symbol>,
) -> Bool {
  0 <= number < pairs.size
    and edge.target < pairs.size
    and edge.symbol == old_edge.symbol
    and edge.symbol < graph.symbols.size
    and identical(edge.probability, old_edge.probability)
    and pairs[edge.target].key.state == old_edge.target
    and pairs[edge.target].value <= pairs[number].value + 1
    and filter.matcher.steps(
      pairs[number].key.progress,
      graph.symbols[edge.symbol],
      pairs[edge.target].key.progress,
    )
}

// Whether a state has the steps of its pair's old state, and may end just if that passes the
// filter.
spec fn stands_for<Symbol: Key + Copy + Owned>(
  state: State,
  number: Int,
  pairs: Pairs,
  graph: Graph<Symbol>,
  filter: Filter<Symbol>,
) -> Bool {
  if not (0 <= number < pairs.size and pairs[number].key.state < graph.states.size) { return false }
  progress = pairs[number].key.progress
  old_state = graph.states[pairs[number].key.state]
  may_end = filter.matcher.stops_with_match(progress) == filter.should_match
  identical(state.end, if may_end { old_state.end } else { Probability.zero() })
    and state.edges.size
      == (if filter.gives_up(progress, pairs[number].value) { 0 } else { old_state.edges.size })
    and every at, edge in state.edges {
      follows(edge, old_state.edges[at], number, pairs, graph, filter)
    }
}

spec fn is_product<Symbol: Key + Copy + Owned>(
  graph: Graph<Symbol>,
  pairs: Pairs,
  before: Graph<Symbol>,
  filter: Filter<Symbol>,
) -> Bool {
  identical(graph.symbols, before.symbols)
    and graph.states.size == pairs.size
    and are_pairs(pairs, before, filter)
    and every number, state in graph.states { stands_for(state, number, pairs, before, filter) }
}

// Whether a beginning comes to this pair: by its old path, at the same odds, and read by the
// matcher.
spec fn comes_to<Symbol: Key + Copy + Owned>(
  graph: Graph<Symbol>,
  pairs: Pairs,
  before: Graph<Symbol>,
  filter: Filter<Symbol>,
  beginning: [Symbol],
  number: Int,
) -> Bool {
  0 <= number < pairs.size
    and pairs[number].value <= beginning.size
    and filter.matcher.is_after(beginning, pairs[number].key.progress)
    and before.leads_to(beginning, pairs[number].key.state)
    and before.state_after(beginning) == pairs[number].key.state
    and graph.state_after(beginning) == number
    and identical(graph.probability_along(beginning), before.probability_along(beginning))
}

proof fn take_edge<Symbol: Key + Copy + Owned>(
  graph: Graph<Symbol>,
  beginning: [Symbol],
  state: Int,
  at: Int,
) {
  require beginning.size > 0
    and 0 <= state < graph.states.size
    and 0 <= at < graph.states[state].edges.size
  require graph.leads_to(beginning[..beginning.size - 1], state)
  require graph.state_after(beginning[..beginning.size - 1]) == state
  require graph.symbols.get(graph.states[state].edges[at].symbol) == beginning[beginning.size - 1]
  require not graph.states[state].edges[at].probability.is_zero()
  claim graph.leads_to(beginning, graph.states[state].edges[at].target)
  claim graph.state_after(beginning) == graph.states[state].edges[at].target
  claim identical(
    graph.probability_along(beginning),
    product_of(
      graph.probability_along(beginning[..beginning.size - 1]),
      graph.states[state].edges[at].probability,
    ),
  )
}

proof fn paths_are_old_paths<Symbol: Key + Copy + Owned>(
  graph: Graph<Symbol>,
  pairs: Pairs,
  before: Graph<Symbol>,
  filter: Filter<Symbol>,
  beginning: [Symbol],
) {
  require is_product(graph, pairs, before, filter)
  claim every number in 0..graph.states.size {
    if graph.leads_to(beginning, number) {
      comes_to(graph, pairs, before, filter, beginning, number)
    }
  }

  if beginning.last() is some(last) {
    earlier = beginning[..beginning.size - 1]
    paths_are_old_paths(graph, pairs, before, filter, earlier)
    prove every number, state in graph.states {
      every at, edge in state.edges {
        if graph.leads_to(earlier, number)
            and graph.symbols.get(edge.symbol) == last
            and not edge.probability.is_zero() {
          comes_to(graph, pairs, before, filter, beginning, edge.target)
        }
      }
    } by {
      edge_is_old_edge(graph, pairs, before, filter, beginning, number, at)
    }
  }
}

proof fn edge_is_old_edge<Symbol: Key + Copy + Owned>(
  graph: Graph<Symbol>,
  pairs: Pairs,
  before: Graph<Symbol>,
  filter: Filter<Symbol>,
  beginning: [Symbol],
  number: Int,
  at: Int,
) {
  require is_product(graph, pairs, before, filter) and beginning.size > 0
  require comes_to(graph, pairs, before, filter, beginning[..beginning.size - 1], number)
  require graph.leads_to(beginning[..beginning.size - 1], number)
  require 0 <= at < graph.states[number].edges.size
  require graph.symbols.get(graph.states[number].edges[at].symbol) == beginning[beginning.size - 1]
  require not graph.states[number].edges[at].probability.is_zero()
  claim comes_to(graph, pairs, before, filter, beginning, graph.states[number].edges[at].target)

  pair = pairs[number].key
  edge = graph.states[number].edges[at]
  take_edge(graph, beginning, number, at)
  take_edge(before, beginning, pair.state, at)
  step_keeps_track(filter.matcher, beginning, pair.progress, pairs[edge.target].key.progress)
}

proof fn only_passing_are_kept<Symbol: Key + Copy + Owned>(
  graph: Graph<Symbol>,
  pairs: Pairs,
  before: Graph<Symbol>,
  filter: Filter<Symbol>,
  sequence: [Symbol],
) {
  require is_product(graph, pairs, before, filter) and graph.produces(sequence)
  claim before.produces(sequence) and filter.passes(sequence)
  claim identical(graph.probability_of(sequence), before.probability_of(sequence))

  paths_are_old_paths(graph, pairs, before, filter, sequence)
  number = graph.state_after(sequence)
  progress_decides(filter.matcher, sequence, pairs[number].key.progress)
}

// The filter never gives up on the way to a sequence that passes it.
proof fn old_paths_are_kept<Symbol: Key + Copy + Owned>(
  graph: Graph<Symbol>,
  pairs: Pairs,
  before: Graph<Symbol>,
  filter: Filter<Symbol>,
  sequence: [Symbol],
  size: Int,
) {
  require is_product(graph, pairs, before, filter) and filter.passes(sequence)
  require 0 <= size <= sequence.size <= filter.max_length
  decreases size
  claim every old_state in 0..before.states.size {
    if before.leads_to(sequence[..size], old_state) {
      0 <= graph.state_after(sequence[..size]) < pairs.size
        and graph.leads_to(sequence[..size], graph.state_after(sequence[..size]))
        and pairs[graph.state_after(sequence[..size])].key.state == old_state
    }
  }

  if size > 0 {
    beginning = sequence[..size]
    earlier = sequence[..size - 1]
    number = graph.state_after(earlier)
    old_paths_are_kept(graph, pairs, before, filter, sequence, size - 1)
    paths_are_old_paths(graph, pairs, before, filter, earlier)
    prove every old_number, old_state in before.states {
      every at, edge in old_state.edges {
        if before.leads_to(earlier, old_number)
            and before.symbols.get(edge.symbol) == sequence[size - 1]
            and not edge.probability.is_zero() {
          0 <= graph.state_after(beginning) < pairs.size
            and graph.leads_to(beginning, graph.state_after(beginning))
            and pairs[graph.state_after(beginning)].key.state == edge.target
        }
      }
    } by {
      if pairs[number].key.progress is :settled(matches) {
        settled_is_final(filter.matcher, sequence, size - 1, matches)
      }

      prove graph.states[number].edges.size == old_state.edges.size
    }
  }
}

proof fn all_passing_are_kept<Symbol: Key + Copy + Owned>(
  graph: Graph<Symbol>,
  pairs: Pairs,
  before: Graph<Symbol>,
  filter: Filter<Symbol>,
  sequence: [Symbol],
) {
  require is_product(graph, pairs, before, filter) and sequence.size <= filter.max_length
  require before.produces(sequence) and filter.passes(sequence)
  claim graph.produces(sequence)

  old_paths_are_kept(graph, pairs, before, filter, sequence, sequence.size)
  paths_are_old_paths(graph, pairs, before, filter, sequence)
  number = graph.state_after(sequence)
  progress_decides(filter.matcher, sequence, pairs[number].key.progress)
}
