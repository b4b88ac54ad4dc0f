// A chain as a graph, with a state for each context that a sequence can reach, and an edge for each
// step that the model permits. States and symbols are numbered, so weighing needs no hashing.

import ./model { Chain, Token }
import ./probability { Probability }

pub const start = 0

pub data Edge { symbol: Size, target: Size, probability: Probability }

// `end` is the probability that a sequence ends here.
pub data State { edges: List<Edge>, end: Probability }

pub type Graph<Symbol: Key + Copy + Owned> {
  pub readonly symbols: List<Symbol>,
  pub readonly states: List<State>,
}
  claim @states.size > start
  claim every state in @states { state.stays_within(@symbols.size, @states.size) }

// A state can forget all that came before its context. If a context is trusted, then so is the one
// that lacks its last symbol, so the next context never reaches further back than this one.
pub fn Graph.new(chain: Chain<Symbol>) -> Graph<Symbol> {
  runs_by_context = chain.runs_by_context()
  opening: List<Token<Symbol>> = [:boundary]
  var symbols = Set<Symbol>(), contexts = Set<[Token<Symbol>]>(), states = List<State>()
  contexts.add(chain.context_after(opening))

  while states.size < contexts.size {
    invariant states.size <= contexts.size and contexts.size > start
    invariant every state in states { state.stays_within(symbols.size, contexts.size) }

    context = contexts.key_at(states.size)
    total = chain.count(context)
    var state = State { edges: [], end: Probability.zero() }

    // Only a chain with no examples has a context that nothing follows.
    if runs_by_context.get(context) is some(runs) {
      for run in runs {
        invariant states.size < contexts.size
        invariant state.stays_within(symbols.size, contexts.size)
        invariant every done in states { done.stays_within(symbols.size, contexts.size) }

        probability = Probability.of(chain.count(run), total)
        match run[run.size - 1] {
          :boundary => state.end = probability
          :symbol(next) => {
            symbol = number_of(edit symbols, next)
            target = number_of(edit contexts, chain.context_after(run))
            state.edges.push(Edge { symbol, target, probability })
          }
        }
      }
    }

    states.push(state)
  }

  Graph { symbols: symbols.into_list(), states }
}

// Returns an item's position in the set, first adding it if it's new.
fn number_of<Item: Key + Copy>(edit items: Set<Item>, item: Item) -> Size {
  from item

  if items.position(item) is some(number) { return number }
  items.add(item)
  items.size - 1
}

// The claims are written in terms of these definitions, which are never compiled.

pub spec fn State.stays_within(self, symbol_count: Int, state_count: Int) -> Bool {
  every edge in @edges { edge.symbol < symbol_count and edge.target < state_count }
}

// Whether some path from the start spells this beginning, and comes to this state.
pub spec fn Graph.leads_to(self, beginning: [Symbol], state: Int) -> Bool {
  last = beginning.last() else return state == start
  any earlier in 0..@states.size {
    @leads_to(beginning[..beginning.size - 1], earlier) and any edge in @states[earlier].edges {
      edge.target == state and @symbols.get(edge.symbol) == last and not edge.probability.is_zero()
    }
  }
}

pub spec fn Graph.produces(self, sequence: [Symbol]) -> Bool {
  any state in 0..@states.size {
    @leads_to(sequence, state) and not @states[state].end.is_zero()
  }
}
