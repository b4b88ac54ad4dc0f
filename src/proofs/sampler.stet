part of sampler

proof fn paths_use_known_symbols<Symbol: Key + Copy + Owned>(
  graph: Graph<Symbol>,
  beginning: [Symbol],
) {
  claim every state in 0..graph.states.size {
    if graph.leads_to(beginning, state) {
      every symbol in beginning { graph.symbols.has(symbol) }
    }
  }

  if beginning.size > 0 {
    paths_use_known_symbols(graph, beginning[..beginning.size - 1])
  }
}

// A valid sequence's last state has weight. The next two lemmas carry that back along its path,
// through the ending and then the body, to the start.
proof fn valid_sequence_has_weight<Symbol: Key + Copy + Owned>(
  graph: Graph<Symbol>,
  demands: Demands<Symbol>,
  weights: Weights,
  sequence: [Symbol],
) {
  require weights.are_for(graph, demands)
  claim if demands.hold_for(sequence) and graph.produces(sequence) {
    weights.body[0].has_weight(start)
  }

  if demands.hold_for(sequence) {
    hold_place_by_place(demands, sequence)
    prove is_ending(graph, demands, sequence.size, weights.endings.layers(sequence.size))
    prove sequence[..sequence.size] == sequence
    ending_passes_weight_back(graph, demands, weights, sequence, 0)
  }
}

proof fn ending_passes_weight_back<Symbol: Key + Copy + Owned>(
  graph: Graph<Symbol>,
  demands: Demands<Symbol>,
  weights: Weights,
  sequence: [Symbol],
  after: Int,
) {
  require weights.are_for(graph, demands), demands.hold_for(sequence)
  require demands.shortest() <= sequence.size and 0 <= after <= demands.end_reach
  require is_ending(graph, demands, sequence.size, weights.endings.layers(sequence.size))
  decreases demands.end_reach - after
  claim every state in 0..graph.states.size {
    if graph.leads_to(sequence[..sequence.size - after], state)
        and weights.endings.layers(sequence.size)[after].has_weight(state) {
      weights.body[0].has_weight(start)
    }
  }

  place = sequence.size - after
  layers = weights.endings.layers(sequence.size)
  if after == demands.end_reach {
    prove is_body_layer(
      graph,
      demands,
      weights.endings,
      place,
      weights.body[place],
      weights.body[place + 1],
    )
    body_passes_weight_back(graph, demands, weights, sequence, place)
  } else {
    hold_place_by_place(demands, sequence)
    prove is_ending_layer(graph, demands, sequence.size, after, layers[after + 1], layers[after])
    prove demands.allow_at(sequence[place - 1], place - 1, after)
    last_step_is_open(graph, sequence, place, layers[after + 1], layers[after])
    ending_passes_weight_back(graph, demands, weights, sequence, after + 1)
  }
}

proof fn body_passes_weight_back<Symbol: Key + Copy + Owned>(
  graph: Graph<Symbol>,
  demands: Demands<Symbol>,
  weights: Weights,
  sequence: [Symbol],
  place: Int,
) {
  require weights.are_for(graph, demands), demands.hold_for(sequence)
  require 0 <= place <= sequence.size - demands.end_reach
  decreases place
  claim every state in 0..graph.states.size {
    if graph.leads_to(sequence[..place], state) and weights.body[place].has_weight(state) {
      weights.body[0].has_weight(start)
    }
  }

  if place > 0 {
    hold_place_by_place(demands, sequence)
    prove is_body_layer(
      graph,
      demands,
      weights.endings,
      place - 1,
      weights.body[place - 1],
      weights.body[place],
    )
    prove demands.allow_at(sequence[place - 1], place - 1, sequence.size - place)
    prove demands.allow_at(sequence[place - 1], place - 1, demands.end_reach)
    last_step_is_open(graph, sequence, place, weights.body[place - 1], weights.body[place])
    body_passes_weight_back(graph, demands, weights, sequence, place - 1)
  }
}

// If a path's last symbol is allowed and its last state has weight, so has the state before that.
proof fn last_step_is_open<Symbol: Key + Copy + Owned>(
  graph: Graph<Symbol>,
  sequence: [Symbol],
  place: Int,
  layer: Layer,
  next: Layer,
) {
  require 0 < place <= sequence.size and layer.allowed.size == graph.symbols.size
  require every i, symbol in graph.symbols {
    if symbol == sequence[place - 1] { layer.allowed[i] }
  }

  require every number, state in graph.states {
    if has_open(state.edges, layer.allowed, next) { layer.has_weight(number) }
  }

  claim every state in 0..graph.states.size {
    if graph.leads_to(sequence[..place], state) and next.has_weight(state) {
      any earlier in 0..graph.states.size {
        graph.leads_to(sequence[..place - 1], earlier) and layer.has_weight(earlier)
      }
    }
  }

  prove sequence[..place][..place - 1] == sequence[..place - 1]
}
