// Narrows a graph to the sequences that meet the demands on runs, so that weighing and drawing only
// have to know about lengths and positions.
//
// Each state is split by how far a matcher has come. The steps keep their probabilities, and a
// sequence that's unwanted just can't end. So nothing is subtracted, and no digits are lost however
// little is left.

part proofs/narrowing, proofs/narrowing_bytes

import ./budget { Budget, OverBudget }
import ./demands { Demands, has_barred_or_copied_run }
import ./graph { Edge, Graph, State, start }
import ./matcher {
  Matcher, Progress, link_bytes, progress_decides, settled_is_final, step_keeps_track,
}
import ./probability { Probability, product_of }
import ./runs { occurs_in, shares_more_than }
import ./trie { Trie, most_trie_bytes }

// What memory is counted as. A state and a pair are in lists that grow, and have room to spare.
const bytes_per_state = 80
const bytes_per_edge = 32
const bytes_per_pair = 96

// Each pass over the graph applies some of the demands.
type Pass =
  | barring          // All of the barred runs and the limits on copying.
  | requiring(Size)  // The required run at this position in its set.
  | ruling_out       // All of the sequences that are ruled out.

// Passes the sequences that match, or those that don't.
data Filter<Symbol: Key + Copy + Owned> {
  matcher: Matcher<Symbol>,
  should_match: Bool,
  max_length: Size,
}

// What a new state stands for: one of the old graph, and a matcher's progress.
data Pair { state: Size, progress: Progress }

// Returns what the limit leaves for weighing. A graph that it has to make counts toward the limit,
// and so does all that it holds meanwhile.
pub fn narrow<Symbol: Key + Copy + Owned>(
  edit graph: Graph<Symbol>,
  demands: Demands<Symbol>,
  memory_limit: Size,
) -> Budget fails OverBudget {
  claim if succeeds { is_narrowed(graph, old graph, demands) }
  claim if succeeds {
    result.left() == memory_limit - narrowing_bytes(graph, demands)
  }

  claim if not demands.has_runs() { succeeds and identical(graph, old graph) }
  claim if succeeds {
    graph.symbols.size == (old graph).symbols.size
      and graph.states.size <= (old graph).states.size * most_growth(demands)
      and narrowing_bytes(graph, demands) <= most_narrowing_bytes(old graph, demands)
  }

  claim if fails { memory_limit < most_narrowing_bytes(old graph, demands) }

  var budget = Budget.new(memory_limit)
  for number in 0..pass_count(demands) {
    // The graph has just the sequences that the passes so far keep, each as likely as before.
    invariant keeps_probabilities(graph, old graph)
    invariant every sequence: List<Symbol> {
      if sequence.size <= demands.max_length {
        graph.produces(sequence)
          == ((old graph).produces(sequence) and survives_passes(sequence, demands, number))
      }
    }

    // Its size keeps within the worst case, and once it has been rebuilt, the limit counts it.
    invariant graph.symbols.size == (old graph).symbols.size
    invariant graph.states.size <= (old graph).states.size * growth(demands, number)
    invariant if needs_a_pass(demands, number) {
      budget.left() == memory_limit - bytes_in(graph.states)
        and bytes_in(graph.states) <= most_graph_bytes(graph.states.size, graph.symbols.size)
        and bytes_in(graph.states) <= most_narrowing_bytes(old graph, demands)
    } else {
      budget.left() == memory_limit and identical(graph, old graph)
    }

    proof pass_fits(old graph, graph, demands, number)
    pass = pass_at(demands, number)
    if not pass.is_needed(demands) { continue }

    filter = filter_for(pass, demands, edit budget)
    rebuild_filtered(edit graph, filter, edit budget)
    budget = budget_beside(graph, memory_limit)
  }

  proof passes_cover_the_demands(demands)
  budget
}

fn pass_count<Symbol: Key + Copy + Owned>(demands: Demands<Symbol>) -> Size {
  claim result == all_passes(demands).size

  demands.required.size + 2
}

// Ruling out comes last, so that the states that it adds aren't made again for each required run.
fn pass_at<Symbol: Key + Copy + Owned>(demands: Demands<Symbol>, number: Size) -> Pass {
  proved require number < all_passes(demands).size
  claim result == all_passes(demands)[number]

  if number == 0 {
    :barring
  } else if number <= demands.required.size {
    :requiring(number - 1)
  } else {
    :ruling_out
  }
}

fn Pass.is_needed<Symbol: Key + Copy + Owned>(self, demands: Demands<Symbol>) -> Bool {
  match self {
    :barring => not demands.barred.is_empty() or not demands.copy_limits.is_empty()
    :requiring(_) => true
    :ruling_out => not demands.ruled_out.is_empty()
  }
}

fn filter_for<Symbol: Key + Copy + Owned>(
  pass: Pass,
  demands: Demands<Symbol>,
  edit budget: Budget,
) -> Filter<Symbol> {
  proved require if pass is :requiring(at) { at < demands.required.size }
  claim if succeeds {
    result.max_length == demands.max_length
      and every sequence: List<Symbol> { result.passes(sequence) == pass.keeps(sequence, demands) }
  }

  spec nodes = pass.trie_size(demands) + 1
  claim if succeeds { result.matcher.node_count() <= nodes }
  claim budget.paid_at_most(old budget, most_trie_bytes(nodes) + link_bytes(nodes), succeeds)

  matcher = match pass {
    :barring => Matcher.anywhere(barred_runs(demands, edit budget), edit budget)
    :requiring(at) => {
      var trie = Trie<Symbol>.new(edit budget)
      trie.add(demands.required.key_at(at), edit budget)
      Matcher.anywhere(trie, edit budget)
    }
    :ruling_out => Matcher.whole(trie_of(demands.ruled_out, edit budget))
  }

  Filter { matcher, should_match: pass is :requiring(_), max_length: demands.max_length }
}

// A limit on copying comes down to barring runs too.
fn barred_runs<Symbol: Key + Copy + Owned>(
  demands: Demands<Symbol>,
  edit budget: Budget,
) -> Trie<Symbol> {
  claim if succeeds {
    every sequence: List<Symbol> {
      result.has_run_of(sequence) == has_barred_or_copied_run(sequence, demands)
    }
  }

  claim if succeeds { result.nodes.size <= barred_size(demands) + 1 }
  claim budget.paid_at_most(old budget, most_trie_bytes(barred_size(demands) + 1), succeeds)

  var trie = trie_of(demands.barred, edit budget)
  for at in 0..demands.copy_limits.size {
    spec done = demands.copy_limits.entry_list()[..at]
    spec size =
      size_of_all(demands.barred) + done.sum(limit => size_of_copies(limit.key, limit.value))

    invariant trie.nodes.size <= size + 1
    invariant budget.paid_at_most(old budget, most_trie_bytes(size + 1), true)
    invariant every sequence: List<Symbol> {
      trie.has_run_of(sequence)
        == ((any run in demands.barred { occurs_in(run, sequence) })
          or any limit in done { shares_more_than(sequence, limit.key, limit.value) })
    }

    add_copies(
      edit trie,
      demands.copy_limits.key_at(at),
      demands.copy_limits.value_at(at),
      edit budget,
    )
  }

  trie
}

// Adds each run of an example that's one symbol too long to copy.
fn add_copies<Symbol: Key + Copy + Owned>(
  edit trie: Trie<Symbol>,
  example: [Symbol],
  longest: Size,
  edit budget: Budget,
) {
  from example
  claim if succeeds {
    every sequence: List<Symbol> {
      trie.has_run_of(sequence)
        == ((old trie).has_run_of(sequence) or shares_more_than(sequence, example, longest))
    }
  }

  claim trie.nodes.size <= (old trie).nodes.size + size_of_copies(example, longest)
  claim budget.paid_at_most(old budget, most_trie_bytes(size_of_copies(example, longest)), succeeds)

  for at in 0..example.size - longest {
    invariant trie.nodes.size <= (old trie).nodes.size + at * (longest + 1)
    invariant budget.paid_at_most(old budget, most_trie_bytes(at * (longest + 1)), true)

    trie.add(example[at..at + longest + 1], edit budget)
  }
}

fn trie_of<Symbol: Key + Copy + Owned>(
  runs: Set<List<Symbol>>,
  edit budget: Budget,
) -> Trie<Symbol> {
  claim if succeeds {
    every sequence: List<Symbol> { result.holds(sequence) == runs.has(sequence) }
  }

  claim if succeeds {
    every sequence: List<Symbol> {
      result.has_run_of(sequence) == any run in runs { occurs_in(run, sequence) }
    }
  }

  claim if succeeds { result.nodes.size <= size_of_all(runs) + 1 }
  claim budget.paid_at_most(old budget, most_trie_bytes(size_of_all(runs) + 1), succeeds)

  var trie = Trie<Symbol>.new(edit budget)
  for run in runs { trie.add(run, edit budget) }
  trie
}

// Returns what the limit leaves once all but this graph has been freed.
fn budget_beside<Symbol: Key + Copy + Owned>(graph: Graph<Symbol>, memory_limit: Size) -> Budget {
  claim if succeeds { result.left() == memory_limit - bytes_in(graph.states) }
  claim if fails { memory_limit < bytes_in(graph.states) }

  var budget = Budget.new(memory_limit)
  for state in graph.states { pay_for_state(state.edges.size, edit budget) }
  budget
}

fn pay_for_state(edge_count: Size, edit budget: Budget) {
  budget.spend(1, bytes_per_state)
  budget.spend(edge_count, bytes_per_edge)
}

// Replaces all of a graph's states with new ones, which produce just the sequences that pass a
// filter. Only the pairs that a sequence can come to within the maximum length get a state.
fn rebuild_filtered<Symbol: Key + Copy + Owned>(
  edit graph: Graph<Symbol>,
  filter: Filter<Symbol>,
  edit budget: Budget,
) {
  claim if succeeds { keeps_probabilities(graph, old graph) }
  claim if succeeds {
    every sequence: List<Symbol> {
      if sequence.size <= filter.max_length {
        graph.produces(sequence) == ((old graph).produces(sequence) and filter.passes(sequence))
      }
    }
  }

  spec most = most_pairs(old graph, filter.matcher.node_count())
  claim if succeeds {
    graph.states.size <= most and graph.symbols.size == (old graph).symbols.size
  }

  claim if succeeds {
    bytes_in(graph.states)
      <= most_graph_bytes(graph.states.size, graph.symbols.size)
      <= most_graph_bytes(most, graph.symbols.size)
  }

  claim if fails {
    (old budget).left() < most_search_bytes(most, (old graph).symbols.size)
  }

  claim terminates

  // The search is breadth first, so a pair's depth is the fewest steps that lead to it.
  var depths = Map<Pair, Int>(), states = List<State>()
  _ = number_of(
    edit depths,
    Pair { state: start, progress: filter.matcher.first() },
    0,
    edit budget,
  )

  while states.size < depths.size {
    invariant states.size <= depths.size and are_pairs(depths.entry_list(), graph, filter)
    invariant every number, state in states {
      stands_for(state, number, depths.entry_list(), graph, filter)
    }

    invariant is_breadth_first(depths.entry_list(), states.size)
    invariant budget.left()
      >= (old budget).left()
        - depths.size * bytes_per_pair
        - most_graph_bytes(states.size, graph.symbols.size)
    decreases budget.left()

    proof pairs_are_few(depths, graph, filter)
    states.push(state_for(graph, filter, states.size, edit depths, edit budget))
  }

  spec before = graph
  graph.replace_states(states)
  proof graph_is_within_its_most(graph)
  prove every sequence: List<Symbol> {
    if graph.produces(sequence) {
      before.produces(sequence)
        and filter.passes(sequence)
        and identical(graph.probability_of(sequence), before.probability_of(sequence))
    }
  } by {
    only_passing_are_kept(graph, depths.entry_list(), before, filter, sequence)
  }

  prove every sequence: List<Symbol> {
    if sequence.size <= filter.max_length
        and before.produces(sequence)
        and filter.passes(sequence) {
      graph.produces(sequence)
    }
  } by {
    all_passing_are_kept(graph, depths.entry_list(), before, filter, sequence)
  }
}

// Returns the state for the pair with this number. Any pair that it newly leads to is numbered.
fn state_for<Symbol: Key + Copy + Owned>(
  graph: Graph<Symbol>,
  filter: Filter<Symbol>,
  number: Size,
  edit depths: Map<Pair, Int>,
  edit budget: Budget,
) -> State {
  proved require number < depths.size and are_pairs(depths.entry_list(), graph, filter)
  proved require is_breadth_first(depths.entry_list(), number)
  claim if succeeds {
    (old depths).entry_list().is_prefix_of(depths.entry_list())
      and are_pairs(depths.entry_list(), graph, filter)
      and is_breadth_first(depths.entry_list(), number)
  }

  claim if succeeds {
    stands_for(result, number, depths.entry_list(), graph, filter)
  }

  claim if succeeds { budget.left() < (old budget).left() }

  claim budget.paid_at_most(
    old budget,
    (
      (if succeeds { depths.size } else { most_pairs(graph, filter.matcher.node_count()) })
        - (old depths).size
    ) * bytes_per_pair + most_state_bytes(graph.symbols.size),
    succeeds,
  )

  proof pairs_are_few(depths, graph, filter)
  pair = copy depths.key_at(number)
  depth = copy depths.value_at(number)
  old_state = graph.states[pair.state]
  proof edges_are_few(graph, pair.state)
  old_edges = if filter.gives_up(pair.progress, depth) {
    old_state.edges[..0]
  } else {
    old_state.edges[..]
  }

  pay_for_state(old_edges.size, edit budget)
  var edges = List<Edge>()
  edges.reserve(old_edges.size)
  for at, edge in old_edges {
    // Pairs are only added, in breadth-first order, and each new edge follows its old one.
    invariant (old depths).entry_list().is_prefix_of(depths.entry_list())
    invariant are_pairs(depths.entry_list(), graph, filter)
    invariant is_breadth_first(depths.entry_list(), number)
    invariant edges.size == at and budget.left() < (old budget).left()
    invariant every done in 0..at {
      follows(edges[done], old_edges[done], number, depths.entry_list(), graph, filter)
    }

    progress = filter.matcher.next(pair.progress, graph.symbols[edge.symbol])
    proof there_is_room(depths, Pair { state: edge.target, progress }, graph, filter)
    target = number_of(edit depths, Pair { state: edge.target, progress }, depth + 1, edit budget)
    edges.push(Edge { ..edge, target })
  }

  may_end = filter.matcher.matches_at(pair.progress) == filter.should_match
  State { edges, end: if may_end { old_state.end } else { Probability.zero() } }
}

// Says whether it's no use going on, after this many steps.
fn Filter.gives_up(self, progress: Progress, depth: Int) -> Bool {
  depth >= @max_length or progress == :settled(not @should_match)
}

// Returns a pair's position in the map, first adding it at this depth if it's new.
fn number_of(edit depths: Map<Pair, Int>, pair: Pair, depth: Int, edit budget: Budget) -> Size {
  claim if succeeds {
    result < depths.size and depths.entry_list()[result].key == pair
  }

  claim if succeeds {
    identical(depths, old depths)
      or depths.entry_list() == (old depths).entry_list() + [MapEntry { key: pair, value: depth }]
  }

  claim if succeeds {
    budget.left() == (old budget).left() - (depths.size - (old depths).size) * bytes_per_pair
  }

  claim if fails {
    not (old depths).has(pair) and (old budget).left() < bytes_per_pair
  }

  if depths.position(pair) is some(number) { return number }

  budget.spend(1, bytes_per_pair)
  depths[pair] = depth
  depths.size - 1
}

// The claims are written in terms of these definitions, which are never compiled.

// Whether a graph has the whole one's sequences that meet the demands on runs, and no others, as
// far as the maximum length.
pub spec fn is_narrowed<Symbol: Key + Copy + Owned>(
  graph: Graph<Symbol>,
  whole: Graph<Symbol>,
  demands: Demands<Symbol>,
) -> Bool {
  keeps_probabilities(graph, whole) and every sequence: List<Symbol> {
    if sequence.size <= demands.max_length {
      graph.produces(sequence) == (whole.produces(sequence) and demands.runs_hold_for(sequence))
    }
  }
}

pub spec fn keeps_probabilities<Symbol: Key + Copy + Owned>(
  graph: Graph<Symbol>,
  whole: Graph<Symbol>,
) -> Bool {
  every sequence: List<Symbol> {
    if graph.produces(sequence) {
      whole.produces(sequence)
        and identical(graph.probability_of(sequence), whole.probability_of(sequence))
    }
  }
}

// The passes in their order, including any that have nothing to do. The code makes no such list,
// since the limit wouldn't count it.
spec fn all_passes<Symbol: Key + Copy + Owned>(demands: Demands<Symbol>) -> [Pass] {
  [Pass.barring]
    + List.filled_by(demands.required.size, at => Pass.requiring(at))
    + [Pass.ruling_out]
}

// The count of a narrowed graph, which goes by the lists themselves. The chain's own isn't counted.
pub spec fn narrowing_bytes<Symbol: Key + Copy + Owned>(
  graph: Graph<Symbol>,
  demands: Demands<Symbol>,
) -> Int {
  if demands.has_runs() { bytes_in(graph.states) } else { 0 }
}

// The most times over that the demands on runs can multiply a graph's states.
pub spec fn most_growth<Symbol: Key + Copy + Owned>(demands: Demands<Symbol>) -> Int {
  growth(demands, all_passes(demands).size)
}

// What the count comes to if no runs share a beginning, and each state is split in every way. While
// a graph is made, the one before it is still held.
pub spec fn most_narrowing_bytes<Symbol: Key + Copy + Owned>(
  graph: Graph<Symbol>,
  demands: Demands<Symbol>,
) -> Int {
  opaque
  states = graph.states.size * most_growth(demands)
  most_graph_bytes(states, graph.symbols.size)
    + most_trie_bytes(states)
    + link_bytes(states)
    + most_search_bytes(states, graph.symbols.size)
}

spec fn bytes_in(states: [State]) -> Int {
  states.sum(state => bytes_per_state + bytes_per_edge * state.edges.size)
}

spec fn Filter.passes(self, sequence: [Symbol]) -> Bool {
  @matcher.matches(sequence) == @should_match
}
