// A chain as a graph, with a state for each context that a sequence can reach, and an edge for each
// step that the model permits. States and symbols are numbered, so weighing needs no hashing.

part proofs/graph

import ./model { Chain, context_is_enough }
import ./probability { Probability, product_of }
import ./tokens { Token, framed, opened }

pub const start = 0

pub data Edge { symbol: Size, target: Size, probability: Probability }

// `end` is the probability that a sequence ends here.
pub data State { edges: List<Edge>, end: Probability }

pub type Graph<Symbol: Key + Copy + Owned> {
  pub readonly symbols: List<Symbol>,
  pub readonly states: List<State>,
}
  claim @states.size > start
  claim every state in @states { state.stays_within(@symbols.size, @states.size) }

  // A sequence has at most one path, so none is weighed twice.
  claim @symbols.all_distinct(symbol => symbol)
  claim every state in @states { state.edges.all_distinct(edge => edge.symbol) }

// A state can forget all that came before its context. If a context is trusted, then so is the one
// that lacks its last symbol, so the next context never reaches further back than this one.
pub fn Graph.new(chain: Chain<Symbol>) -> Graph<Symbol> {
  claim every sequence: List<Symbol> { result.produces(sequence) == chain.permits(sequence) }
  claim every sequence: List<Symbol> {
    if chain.permits(sequence) {
      identical(result.probability_of(sequence), chain.probability_of(sequence))
    }
  }

  claim terminates

  runs_by_context = chain.runs_by_context()
  opening: List<Token<Symbol>> = [:boundary]
  var symbols = Set<Symbol>(), contexts = Set<[Token<Symbol>]>(), states = List<State>()
  contexts.add(chain.context_after(opening))

  while states.size < contexts.size {
    invariant states.size <= contexts.size and contexts.size > start
    invariant every number, state in states {
      state.stands_for(contexts.keys()[number], chain, symbols.keys(), contexts.keys())
    }

    // No context is numbered twice, and there are only so many that a step could lead to.
    invariant every known in contexts.keys() { possible_contexts(chain).has(known) }
    decreases possible_contexts(chain).size - states.size

    proof pigeonhole(contexts.keys(), known => known, possible_contexts(chain))
    context = copy contexts.key_at(states.size)

    // Only a chain with no examples has a context that nothing follows.
    runs = runs_by_context.get(context) else []
    states.push(state_for(chain, context, runs, edit symbols, edit contexts))
  }

  prove symbols.keys().all_distinct(symbol => symbol)
  graph = Graph { symbols: symbols.keys(), states }
  prove graph.stands_for(chain, contexts.keys())
  prove every sequence: List<Symbol> { graph.produces(sequence) == chain.permits(sequence) } by {
    produces_what_is_permitted(graph, chain, contexts.keys(), sequence)
  }

  prove every sequence: List<Symbol> {
    if chain.permits(sequence) {
      identical(graph.probability_of(sequence), chain.probability_of(sequence))
    }
  } by {
    probability_is_the_chains(graph, chain, contexts.keys(), sequence)
  }

  graph
}

// Gives it other states over the same symbols, which saves copying those.
internal fn Graph.replace_states(edit self, take states: List<State>) {
  proved require states.size > start
  proved require every state in states {
    state.stays_within(@symbols.size, states.size) and state.edges.all_distinct(edge => edge.symbol)
  }

  @states = states
}

// Returns the length of the longest sequence, or none if the steps loop, so that there's no
// longest.
pub fn Graph.longest(self) -> Size? {
  claim if result is some(length) {
    every sequence: List<Symbol> {
      if @produces(sequence) { sequence.size <= length }
    }
  }

  depths = depths_of(@states)
  for number, state in @states {
    if state.edges.any(edge => depths[edge.target] <= depths[number]) { return none }
  }

  prove every sequence: List<Symbol> {
    every state in 0..@states.size {
      if @leads_to(sequence, state) { sequence.size <= depths[state] }
    }
  } by {
    paths_go_deeper(self, depths, sequence)
  }

  depths.max()
}

// Returns the most steps that it can take to come to each state. A state's depth is settled once
// all of the edges into it have been followed, so one that's on a loop, or after one, stays at 0.
fn depths_of(states: [State]) -> List<Size> {
  proved require states.size > start
  proved require every state in states {
    every edge in state.edges { edge.target < states.size }
  }

  claim result.size == states.size

  var unfollowed = List.filled(states.size, 0)
  for target in states.flat_map(state => state.edges.map(edge => edge.target)) {
    unfollowed[target] += 1
  }

  var depths: List<Size> = List.filled(states.size, 0)
  var settled: List<Size> = if unfollowed[start] == 0 { [start] } else { [] }
  for depth in 0..states.size {
    var next = List<Size>()
    for state in settled {
      depths[state] = depth
      for edge in states[state].edges {
        if unfollowed[edge.target] > 1 {
          unfollowed[edge.target] -= 1
        } else {
          next.push(edge.target)
        }
      }
    }

    settled = next
  }

  depths
}

// Returns a context's state, given the runs that carry it one token further. Any symbol or context
// that it newly leads to is numbered.
fn state_for<Symbol: Key + Copy + Owned>(
  chain: Chain<Symbol>,
  context: [Token<Symbol>],
  runs: [[Token<Symbol>]],
  edit symbols: Set<Symbol>,
  edit contexts: Set<[Token<Symbol>]>,
) -> State {
  from runs

  proved require every run in runs {
    chain.has_seen(run) and run.size > 0 and run[..run.size - 1] == context
  }

  proved require runs.all_distinct(run => run)
  proved require every next: Token<Symbol> {
    if chain.has_seen(context + [next]) { runs.has(context + [next]) }
  }

  claim (old symbols).keys().is_prefix_of(symbols.keys())
  claim (old contexts).keys().is_prefix_of(contexts.keys())
  claim every known in contexts.keys() {
    (old contexts).keys().has(known) or possible_contexts(chain).has(known)
  }

  claim result.stands_for(context, chain, symbols.keys(), contexts.keys())

  total = chain.count(context)
  var edges = List<Edge>(), end = Probability.zero()
  for at, run in runs {
    invariant every edge in edges {
      edge.follows(context, chain, symbols.keys(), contexts.keys())
    }

    invariant every known in contexts.keys() {
      (old contexts).keys().has(known) or possible_contexts(chain).has(known)
    }

    invariant end.is_zero() or identical(end, chain.probability_of_step(context, :boundary))
    invariant not end.is_zero() or identical(end, Probability.zero())
    invariant edges.all_distinct(edge => edge.symbol)
    invariant every edge in edges {
      runs[..at].has(context + [Token<Symbol>.symbol(symbols.keys()[edge.symbol])])
    }

    invariant end.is_zero() == not any done in runs[..at] { done[done.size - 1] is :boundary }
    invariant every done in runs[..at] {
      if done[done.size - 1] is :symbol(next) {
        any edge in edges { symbols.keys()[edge.symbol] == next }
      }
    }

    probability = Probability.of(chain.count(run), total)
    prove run == context + [run[run.size - 1]]
    match run[run.size - 1] {
      :boundary => end = probability
      :symbol(next) => {
        symbol = number_of(edit symbols, next)
        target = number_of(edit contexts, chain.context_after(run))
        edges.push(Edge { symbol, target, probability })
      }
    }
  }

  State { edges, end }
}

// Returns an item's position in the set, first adding it if it's new.
fn number_of<Item: Key + Copy>(edit items: Set<Item>, item: Item) -> Size {
  from item
  claim (old items).keys().is_prefix_of(items.keys())
  claim every known in items.keys() { known == item or (old items).keys().has(known) }
  claim result < items.size and items.keys()[result] == item

  if items.position(item) is some(number) { return number }
  items.add(item)
  items.size - 1
}

// The claims are written in terms of these definitions, which are never compiled.

pub spec fn State.stays_within(self, symbol_count: Int, state_count: Int) -> Bool {
  every edge in @edges { edge.symbol < symbol_count and edge.target < state_count }
}

pub spec fn State.has_edge(self, edge: Edge) -> Bool {
  any own in @edges { identical(own, edge) }
}

// Whether some path from the start spells this beginning, and comes to this state.
pub spec fn Graph.leads_to(self, beginning: [Symbol], state: Int) -> Bool {
  last = beginning.last() else return state == start
  any earlier in 0..@states.size {
    @leads_to(beginning[..beginning.size - 1], earlier) and any edge in @states[earlier].edges {
      edge.target == state and @symbols.get(edge.symbol) == last and not edge.probability.is_zero()
    }
  }
}

pub spec fn Graph.produces(self, sequence: [Symbol]) -> Bool {
  any state in 0..@states.size {
    @leads_to(sequence, state) and not @states[state].end.is_zero()
  }
}

// The product of the probabilities on a sequence's path, and of ending where that stops.
pub spec fn Graph.probability_of(self, sequence: [Symbol]) -> Probability {
  state = @states.get(@state_after(sequence)) else return Probability.zero()
  product_of(@probability_along(sequence), state.end)
}

pub spec fn Graph.probability_along(self, beginning: [Symbol]) -> Probability {
  last = beginning.last() else return Probability.one()
  earlier = beginning[..beginning.size - 1]
  edge = @edge_for(@state_after(earlier), last) else return Probability.zero()
  product_of(@probability_along(earlier), edge.probability)
}

// The state that a beginning's path comes to, or -1 if it has no path.
pub spec fn Graph.state_after(self, beginning: [Symbol]) -> Int {
  last = beginning.last() else return start
  edge = @edge_for(@state_after(beginning[..beginning.size - 1]), last) else return -1
  edge.target
}

pub spec fn Graph.edge_for(self, state: Int, symbol: Symbol) -> Edge? {
  if not (0 <= state < @states.size) { return none }
  at = @states[state].edges.find_where(edge => @symbols.get(edge.symbol) == symbol) else return none
  @states[state].edges[at]
}
