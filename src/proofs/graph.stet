part of graph

// Whether a state has just the steps that the chain permits after a context, each of them once and
// with its probability.
spec fn State.stands_for<Symbol: Key + Copy + Owned>(
  self,
  context: [Token<Symbol>],
  chain: Chain<Symbol>,
  symbols: [Symbol],
  contexts: [[Token<Symbol>]],
) -> Bool {
  @end.is_zero() == not chain.has_seen(context + [Token<Symbol>.boundary])
    and identical(@end, chain.probability_of_step(context, :boundary))
    and @edges.all_distinct(edge => edge.symbol)
    and (every edge in @edges { edge.follows(context, chain, symbols, contexts) })
    and every next: Symbol {
      if chain.has_seen(context + [Token<Symbol>.symbol(next)]) {
        any edge in @edges { symbols.get(edge.symbol) == next }
      }
    }
}

spec fn Edge.follows<Symbol: Key + Copy + Owned>(
  self,
  context: [Token<Symbol>],
  chain: Chain<Symbol>,
  symbols: [Symbol],
  contexts: [[Token<Symbol>]],
) -> Bool {
  if @symbol >= symbols.size or @target >= contexts.size { return false }
  run = context + [Token<Symbol>.symbol(symbols[@symbol])]
  chain.has_seen(run)
    and contexts[@target] == chain.context_of(run)
    and not @probability.is_zero()
    and identical(@probability, chain.probability_of_step(context, :symbol(symbols[@symbol])))
}

spec fn Graph.stands_for(self, chain: Chain<Symbol>, contexts: [[Token<Symbol>]]) -> Bool {
  contexts.size == @states.size
    and contexts[start] == chain.context_of([Token<Symbol>.boundary])
    and every number, state in @states {
      state.stands_for(contexts[number], chain, @symbols, contexts)
    }
}

proof fn produces_what_is_permitted<Symbol: Key + Copy + Owned>(
  graph: Graph<Symbol>,
  chain: Chain<Symbol>,
  contexts: [[Token<Symbol>]],
  sequence: [Symbol],
) {
  require graph.stands_for(chain, contexts)
  claim graph.produces(sequence) == chain.permits(sequence)

  paths_follow_contexts(graph, chain, contexts, sequence)
}

proof fn one_more_token<Symbol: Key + Copy + Owned>(
  chain: Chain<Symbol>,
  so_far: [Token<Symbol>],
  next: Token<Symbol>,
) {
  require so_far.size > 0
  claim chain.permits_steps(so_far + [next])
    == (chain.permits_steps(so_far) and chain.has_seen(chain.context_of(so_far) + [next]))
  claim identical(
    chain.probability_of_steps(so_far + [next]),
    product_of(
      chain.probability_of_steps(so_far),
      chain.probability_of_step(chain.context_of(so_far), next),
    ),
  )
}

proof fn paths_follow_contexts<Symbol: Key + Copy + Owned>(
  graph: Graph<Symbol>,
  chain: Chain<Symbol>,
  contexts: [[Token<Symbol>]],
  beginning: [Symbol],
) {
  require graph.stands_for(chain, contexts)
  claim every state in 0..graph.states.size {
    if graph.leads_to(beginning, state) {
      chain.permits_steps(opened(beginning))
        and contexts[state] == chain.context_of(opened(beginning))
    }
  }

  claim if chain.permits_steps(opened(beginning)) {
    any state in 0..graph.states.size { graph.leads_to(beginning, state) }
  }

  if beginning.last() is some(last) {
    earlier = beginning[..beginning.size - 1]
    next = Token<Symbol>.symbol(last)
    paths_follow_contexts(graph, chain, contexts, earlier)
    prove opened(beginning) == opened(earlier) + [next]
    one_more_token(chain, opened(earlier), next)
    context_is_enough(chain, opened(earlier), next)
    if chain.permits_steps(opened(beginning)) {
      prove every state in 0..graph.states.size {
        if graph.leads_to(earlier, state) {
          any target in 0..graph.states.size { graph.leads_to(beginning, target) }
        }
      } by {
        edges = graph.states[state].edges
        seen_step_has_edge(
          graph.states[state],
          contexts[state],
          chain,
          graph.symbols,
          contexts,
          last,
        )
        if edges.find_where(edge => graph.symbols.get(edge.symbol) == last) is some(at) {
          prove graph.leads_to(beginning, edges[at].target)
        }
      }
    }
  } else {
    prove graph.leads_to(beginning, start)
  }
}

proof fn probability_is_the_chains<Symbol: Key + Copy + Owned>(
  graph: Graph<Symbol>,
  chain: Chain<Symbol>,
  contexts: [[Token<Symbol>]],
  sequence: [Symbol],
) {
  require graph.stands_for(chain, contexts) and chain.permits(sequence)
  claim identical(graph.probability_of(sequence), chain.probability_of(sequence))

  paths_keep_probabilities(graph, chain, contexts, sequence)
}

proof fn paths_keep_probabilities<Symbol: Key + Copy + Owned>(
  graph: Graph<Symbol>,
  chain: Chain<Symbol>,
  contexts: [[Token<Symbol>]],
  beginning: [Symbol],
) {
  require graph.stands_for(chain, contexts) and chain.permits_steps(opened(beginning))
  claim contexts.get(graph.state_after(beginning)) == chain.context_of(opened(beginning))
  claim identical(graph.probability_along(beginning), chain.probability_of_steps(opened(beginning)))

  if beginning.last() is some(last) {
    earlier = beginning[..beginning.size - 1]
    next = Token<Symbol>.symbol(last)
    prove opened(beginning) == opened(earlier) + [next]
    paths_keep_probabilities(graph, chain, contexts, earlier)
    context_is_enough(chain, opened(earlier), next)
    state = graph.state_after(earlier)
    seen_step_has_edge(graph.states[state], contexts[state], chain, graph.symbols, contexts, last)
    prove graph.edge_for(state, last) is some(edge)
      and graph.symbols.get(edge.symbol) == last
      and edge.follows(contexts[state], chain, graph.symbols, contexts)
  }
}

proof fn seen_step_has_edge<Symbol: Key + Copy + Owned>(
  state: State,
  context: [Token<Symbol>],
  chain: Chain<Symbol>,
  symbols: [Symbol],
  contexts: [[Token<Symbol>]],
  next: Symbol,
) {
  require state.stands_for(context, chain, symbols, contexts)
  require chain.has_seen(context + [Token<Symbol>.symbol(next)])
  claim any edge in state.edges { symbols.get(edge.symbol) == next }
}

// If every edge leads deeper, no path is longer than the depth that it comes to.
proof fn paths_go_deeper<Symbol: Key + Copy + Owned>(
  graph: Graph<Symbol>,
  depths: [Size],
  beginning: [Symbol],
) {
  require depths.size == graph.states.size
  require every number, state in graph.states {
    every edge in state.edges { depths[edge.target] > depths[number] }
  }

  claim every state in 0..graph.states.size {
    if graph.leads_to(beginning, state) { beginning.size <= depths[state] }
  }

  if beginning.size > 0 {
    paths_go_deeper(graph, depths, beginning[..beginning.size - 1])
  }
}

// A graph has no more states than this has items, however its steps loop.
spec fn possible_contexts<Symbol: Key + Copy + Owned>(chain: Chain<Symbol>) -> [[Token<Symbol>]] {
  [chain.context_of([Token<Symbol>.boundary])] + chain.seen_runs().map(run => chain.context_of(run))
}
