part of sampler

proof fn paths_use_known_symbols<Symbol: Key + Copy + Owned>(
  graph: Graph<Symbol>,
  beginning: [Symbol],
) {
  claim every state in 0..graph.states.size {
    if graph.leads_to(beginning, state) {
      every symbol in beginning { graph.symbols.has(symbol) }
    }
  }

  if beginning.size > 0 {
    paths_use_known_symbols(graph, beginning[..beginning.size - 1])
  }
}

// A valid sequence's last state has weight. The next two lemmas carry that back along its path,
// through the ending and then the body, to the start.
proof fn valid_sequence_has_weight<Symbol: Key + Copy + Owned>(
  graph: Graph<Symbol>,
  demands: Demands<Symbol>,
  weights: Weights,
  sequence: [Symbol],
) {
  require weights.are_for(graph, demands), sequence.size <= Size.max_items()
  claim if demands.hold_for(sequence) and graph.produces(sequence) {
    weights.body.layer(0).has_weight(start)
  }

  if demands.hold_for(sequence) {
    ending_passes_weight_back(graph, demands, weights, sequence, 0)
  }
}

proof fn ending_passes_weight_back<Symbol: Key + Copy + Owned>(
  graph: Graph<Symbol>,
  demands: Demands<Symbol>,
  weights: Weights,
  sequence: [Symbol],
  after: Int,
) {
  require weights.are_for(graph, demands), demands.hold_for(sequence)
  require demands.shortest() <= sequence.size and 0 <= after <= demands.end_reach
  require is_ending(graph, demands, sequence.size, weights.endings.ending(sequence.size).layers)
  decreases demands.end_reach - after
  claim every state in 0..graph.states.size {
    if graph.leads_to(sequence[..sequence.size - after], state)
        and weights.endings.ending(sequence.size).layers[after].has_weight(state) {
      weights.body.layer(0).has_weight(start)
    }
  }

  place = sequence.size - after
  if after == demands.end_reach {
    here = weights.body.layer(place)
    prove is_body_layer(graph, demands, weights.endings, place, here, weights.body.layer(place + 1))
    body_passes_weight_back(graph, demands, weights, sequence, place)
  } else {
    hold_place_by_place(demands, sequence)
    ending_passes_weight_back(graph, demands, weights, sequence, after + 1)
  }
}

proof fn body_passes_weight_back<Symbol: Key + Copy + Owned>(
  graph: Graph<Symbol>,
  demands: Demands<Symbol>,
  weights: Weights,
  sequence: [Symbol],
  place: Int,
) {
  require weights.are_for(graph, demands), demands.hold_for(sequence)
  require 0 <= place <= sequence.size - demands.end_reach
  decreases place
  claim every state in 0..graph.states.size {
    if graph.leads_to(sequence[..place], state) and weights.body.layer(place).has_weight(state) {
      weights.body.layer(0).has_weight(start)
    }
  }

  if place > 0 {
    hold_place_by_place(demands, sequence)
    prove is_body_layer(
      graph,
      demands,
      weights.endings,
      place - 1,
      weights.body.layer(place - 1),
      weights.body.layer(place),
    )
    body_passes_weight_back(graph, demands, weights, sequence, place - 1)
  }
}
