// Narrows a graph to the sequences that meet the demands on runs, so that weighing and drawing only
// have to know about lengths and positions.
//
// Each state is split by how far a matcher has come. The steps keep their probabilities, and a
// sequence that's unwanted just can't end. So nothing is subtracted, and no digits are lost however
// little is left.

import ./budget { Budget, OverBudget }
import ./demands { Demands }
import ./graph { Edge, Graph, State, start }
import ./matcher { Matcher, Progress }
import ./probability { Probability }
import ./trie { Trie }

// What memory is counted as. A state and a pair are in lists that grow, and have room to spare.
const bytes_per_state = 80
const bytes_per_edge = 32
const bytes_per_pair = 96

// What a new state stands for: one of the old graph, and a matcher's progress.
data Pair { state: Size, progress: Progress }

// Returns what the limit leaves for weighing. A graph that it has to make counts toward the limit,
// and so does all that it holds meanwhile.
pub fn narrow<Symbol: Key + Copy + Owned>(
  edit graph: Graph<Symbol>,
  demands: Demands<Symbol>,
  memory_limit: Size,
) -> Budget fails OverBudget {
  var budget = Budget.new(memory_limit)
  if not demands.barred.is_empty() or not demands.copy_limits.is_empty() {
    trie = barred_runs(demands, edit budget)
    keep(edit graph, Matcher.anywhere(trie, edit budget), false, demands.max_length, edit budget)
    budget = budget_beside(graph, memory_limit)
  }

  for run in demands.required {
    var trie = Trie<Symbol>.new(edit budget)
    trie.add(run, edit budget)
    keep(edit graph, Matcher.anywhere(trie, edit budget), true, demands.max_length, edit budget)
    budget = budget_beside(graph, memory_limit)
  }

  // This comes last, so that the states that it adds aren't made again for each required run.
  if not demands.ruled_out.is_empty() {
    var trie = Trie<Symbol>.new(edit budget)
    for sequence in demands.ruled_out { trie.add(sequence, edit budget) }
    keep(edit graph, Matcher.whole(trie), false, demands.max_length, edit budget)
    budget = budget_beside(graph, memory_limit)
  }

  budget
}

// Returns the barred runs, and each run of an example that's one symbol too long to copy.
fn barred_runs<Symbol: Key + Copy + Owned>(
  demands: Demands<Symbol>,
  edit budget: Budget,
) -> Trie<Symbol> {
  var trie = Trie<Symbol>.new(edit budget)
  for run in demands.barred { trie.add(run, edit budget) }
  for example, longest in demands.copy_limits {
    for at in 0..example.size - longest { trie.add(example[at..at + longest + 1], edit budget) }
  }

  trie
}

// Returns what the limit leaves once all but this graph has been freed.
fn budget_beside<Symbol: Key + Copy + Owned>(graph: Graph<Symbol>, memory_limit: Size) -> Budget {
  var budget = Budget.new(memory_limit)
  for state in graph.states { pay_for_state(state.edges.size, edit budget) }
  budget
}

fn pay_for_state(edge_count: Size, edit budget: Budget) {
  budget.spend(1, bytes_per_state)
  budget.spend(edge_count, bytes_per_edge)
}

// Keeps the sequences that match, or those that don't. Only the pairs that a sequence can come to
// within the maximum length get a state.
fn keep<Symbol: Key + Copy + Owned>(
  edit graph: Graph<Symbol>,
  matcher: Matcher<Symbol>,
  should_match: Bool,
  max_length: Size,
  edit budget: Budget,
) {
  // The search is breadth first, so a pair's depth is the fewest steps that lead to it.
  var depths = Map<Pair, Int>(), states = List<State>()
  _ = number_of(edit depths, Pair { state: start, progress: matcher.first() }, 0, edit budget)

  while states.size < depths.size {
    pair = copy depths.key_at(states.size)
    depth = copy depths.value_at(states.size)
    old_state = graph.states[pair.state]
    is_dead_end = depth >= max_length or pair.progress == :settled(not should_match)
    old_edges = if is_dead_end { old_state.edges[..0] } else { old_state.edges[..] }

    pay_for_state(old_edges.size, edit budget)
    var edges = List<Edge>()
    edges.reserve(old_edges.size)
    for edge in old_edges {
      progress = matcher.next(pair.progress, graph.symbols[edge.symbol])
      target = number_of(edit depths, Pair { state: edge.target, progress }, depth + 1, edit budget)
      edges.push(Edge { ..edge, target })
    }

    may_end = matcher.matches_at(pair.progress) == should_match
    states.push(State { edges, end: if may_end { old_state.end } else { Probability.zero() } })
  }

  graph.replace_states(states)
}

// Returns a pair's position in the map, first adding it at this depth if it's new.
fn number_of(edit depths: Map<Pair, Int>, pair: Pair, depth: Int, edit budget: Budget) -> Size {
  if depths.position(pair) is some(number) { return number }

  budget.spend(1, bytes_per_pair)
  depths[pair] = depth
  depths.size - 1
}
