part of weights

// The count of weighing's memory, and its worst case.

spec fn Body.bytes(self) -> Int { bytes_in(@early) + bytes_in(@late) }

spec fn Endings.bytes(self) -> Int {
  @by_length.size * bytes_per_ending + @by_length.sum(ending => bytes_in(ending.layers))
}

spec fn bytes_in(layers: [Layer]) -> Int {
  layers.sum(layer => bytes_per_layer + bytes_per_weight * layer.weights.size + layer.allowed.size)
}

spec fn most_body_bytes<Symbol: Key + Copy + Owned>(
  graph: Graph<Symbol>,
  demands: Demands<Symbol>,
) -> Int {
  bytes_for_steps(graph, demands.max_length - demands.end_reach + 1)
}

spec fn most_endings_bytes<Symbol: Key + Copy + Owned>(
  graph: Graph<Symbol>,
  demands: Demands<Symbol>,
) -> Int {
  overlapping =
    min(demands.start_reach + demands.end_reach, demands.max_length) - demands.shortest()
  (max(overlapping, 0) + 1) * (bytes_per_ending + ending_bytes(graph, demands))
}

spec fn ending_bytes<Symbol: Key + Copy + Owned>(
  graph: Graph<Symbol>,
  demands: Demands<Symbol>,
) -> Int {
  bytes_for_steps(graph, demands.end_reach)
}

// The count of a layer for each step, and one to end on.
spec fn bytes_for_steps<Symbol: Key + Copy + Owned>(graph: Graph<Symbol>, steps: Int) -> Int {
  steps * layer_bytes(graph.states.size, graph.symbols.size) + layer_bytes(graph.states.size, 0)
}

// The worst case grows no faster than the number of states.
pub proof fn most_bytes_scale<Symbol: Key + Copy + Owned>(
  graph: Graph<Symbol>,
  larger: Graph<Symbol>,
  demands: Demands<Symbol>,
  factor: Int,
) {
  require demands.shortest() <= demands.max_length and factor >= 1
  require larger.symbols.size == graph.symbols.size
    and larger.states.size <= graph.states.size * factor
  claim most_bytes(larger, demands) <= most_bytes(graph, demands) * factor

  steps_scale(graph, larger, demands.end_reach, factor)
}

proof fn steps_scale<Symbol: Key + Copy + Owned>(
  graph: Graph<Symbol>,
  larger: Graph<Symbol>,
  steps: Int,
  factor: Int,
) {
  require steps >= 0 and factor >= 1
  require larger.symbols.size == graph.symbols.size
    and larger.states.size <= graph.states.size * factor
  claim bytes_for_steps(larger, steps) <= bytes_for_steps(graph, steps) * factor
}
