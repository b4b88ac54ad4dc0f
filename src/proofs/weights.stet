part of weights

// What a right layer is. These definitions say which weights are zero, and that each is the sum
// over all the ways to go on from its place and state.

pub spec fn Body.is_for<Symbol: Key + Copy + Owned>(
  self,
  graph: Graph<Symbol>,
  demands: Demands<Symbol>,
  endings: Endings,
) -> Bool {
  @size == demands.max_length - demands.end_reach + 1
    and @size > 0
    and is_dead_end(graph, @layer(@size))
    and every place in 0..@size {
      is_body_layer(graph, demands, endings, place, @layer(place), @layer(place + 1))
    }
}

pub spec fn Endings.are_for<Symbol: Key + Copy + Owned>(
  self,
  graph: Graph<Symbol>,
  demands: Demands<Symbol>,
) -> Bool {
  @size == demands.end_reach
    and @shortest == demands.shortest()
    and @shortest <= demands.max_length
    and @by_length.size - 1 <= max(0, demands.start_reach + demands.end_reach - @shortest)
    and every length in @shortest..demands.max_length + 1 {
      is_ending_or_clash(graph, demands, length, @ending(length))
    }
}

pub spec fn Endings.ending(self, length: Int) -> Ending {
  @by_length[max(0, min(length - @shortest, @by_length.size - 1))]
}

pub spec fn Endings.can_begin(self, place: Int, state: Int) -> Bool {
  place + @size >= @shortest
    and @ending(place + @size).layers.get(@size) is some(first)
    and first.has_weight(state)
}

pub spec fn Layer.has_weight(self, state: Int) -> Bool {
  0 <= state < @weights.size and not @weights[state].is_zero()
}

pub spec fn has_open(edges: [Edge], allowed: [Bool], next: Layer) -> Bool {
  any edge in edges { is_open(edge, allowed, next) }
}

pub spec fn weight_of_edges(edges: [Edge], allowed: [Bool], next: Layer) -> Probability {
  last = edges.last() else return Probability.zero()
  sum_of(
    weight_of_edges(edges[..edges.size - 1], allowed, next),
    weight_of_edge(last, allowed, next),
  )
}

pub spec fn is_place<Symbol: Key + Copy + Owned>(
  graph: Graph<Symbol>,
  demands: Demands<Symbol>,
  before: Int,
  after: Int,
  layer: Layer,
) -> Bool {
  layer.weights.size == graph.states.size
    and layer.allowed.size == graph.symbols.size
    and every i, symbol in graph.symbols {
      layer.allowed[i] == demands.allow_at(symbol, before, after)
    }
}

pub spec fn is_body_layer<Symbol: Key + Copy + Owned>(
  graph: Graph<Symbol>,
  demands: Demands<Symbol>,
  endings: Endings,
  place: Int,
  layer: Layer,
  next: Layer,
) -> Bool {
  is_place(graph, demands, place, demands.end_reach, layer)
    and every number, state in graph.states {
      layer.has_weight(number)
        == (endings.can_begin(place, number) or has_open(state.edges, layer.allowed, next))
    }
    and has_body_sums(graph, endings, place, layer, next)
}

pub spec fn has_body_sums<Symbol: Key + Copy + Owned>(
  graph: Graph<Symbol>,
  endings: Endings,
  place: Int,
  layer: Layer,
  next: Layer,
) -> Bool {
  opaque
  layer.weights.size == graph.states.size and every number, state in graph.states {
    identical(
      layer.weights[number],
      sum_of(
        endings.weight_of_beginning(place, number),
        weight_of_edges(state.edges, layer.allowed, next),
      ),
    )
  }
}

pub spec fn is_dead_end<Symbol: Key + Copy + Owned>(graph: Graph<Symbol>, layer: Layer) -> Bool {
  layer.weights.size == graph.states.size and every weight in layer.weights { weight.is_zero() }
}

pub spec fn is_ending<Symbol: Key + Copy + Owned>(
  graph: Graph<Symbol>,
  demands: Demands<Symbol>,
  length: Int,
  layers: [Layer],
) -> Bool {
  layers.size > 0
    and layers.size == demands.end_reach + 1
    and is_stop(graph, layers[0])
    and every after in 0..demands.end_reach {
      is_ending_layer(graph, demands, length, after, layers[after + 1], layers[after])
    }
}

pub spec fn is_ending_or_clash<Symbol: Key + Copy + Owned>(
  graph: Graph<Symbol>,
  demands: Demands<Symbol>,
  length: Int,
  ending: Ending,
) -> Bool {
  if ending.is_clash() {
    demands.exclude_length(length)
  } else {
    is_ending(graph, demands, length, ending.layers)
  }
}

pub spec fn is_ending_layer<Symbol: Key + Copy + Owned>(
  graph: Graph<Symbol>,
  demands: Demands<Symbol>,
  length: Int,
  after: Int,
  layer: Layer,
  next: Layer,
) -> Bool {
  is_place(graph, demands, length - 1 - after, after, layer)
    and every number, state in graph.states {
      layer.has_weight(number) == has_open(state.edges, layer.allowed, next)
    }
    and has_ending_sums(graph, layer, next)
}

pub spec fn has_ending_sums<Symbol: Key + Copy + Owned>(
  graph: Graph<Symbol>,
  layer: Layer,
  next: Layer,
) -> Bool {
  opaque
  layer.weights.size == graph.states.size and every number, state in graph.states {
    identical(layer.weights[number], weight_of_edges(state.edges, layer.allowed, next))
  }
}

pub spec fn is_stop<Symbol: Key + Copy + Owned>(graph: Graph<Symbol>, layer: Layer) -> Bool {
  layer.weights.size == graph.states.size
    and every number, state in graph.states { identical(layer.weights[number], state.end) }
}

// Once an ending lies beyond the positions that are counted from the start, moving it further out
// changes nothing.
proof fn ending_is_shared<Symbol: Key + Copy + Owned>(
  graph: Graph<Symbol>,
  demands: Demands<Symbol>,
  length: Int,
  greater: Int,
  layers: [Layer],
) {
  require demands.start_reach + demands.end_reach <= length <= greater
  require is_ending(graph, demands, length, layers)
  claim is_ending(graph, demands, greater, layers)
}

// A late layer that repeats the one after it is right for every late place before it too.
proof fn layer_is_shared<Symbol: Key + Copy + Owned>(
  graph: Graph<Symbol>,
  demands: Demands<Symbol>,
  endings: Endings,
  place: Int,
  earlier: Int,
  layer: Layer,
  next: Layer,
) {
  require endings.are_for(graph, demands)
  require max(demands.start_reach, demands.shortest() - endings.size) <= earlier <= place
  require is_body_layer(graph, demands, endings, place, layer, next)
  require identical(layer.weights, next.weights)
  claim is_body_layer(graph, demands, endings, earlier, layer, layer)
}
