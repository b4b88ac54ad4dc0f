// Works backward from the end of a sequence, to find how likely it is that the demands will still
// be met from each place and each state.
//
// A sequence is split into a body and an ending, which is just long enough to cover the positions
// that are counted from the end. In the body it doesn't matter yet how long the sequence will be,
// so all lengths share one layer of weights for each place. The length is settled when the ending
// begins.

import ./demands { Demands }
import ./graph { Edge, Graph, start }
import ./probability { Probability }

// One place in a sequence.
pub data Layer {
  // For each symbol, whether it may stand here.
  allowed: List<Bool>,

  // For each state, the probability that a sequence which is in it here goes on to meet the
  // demands.
  weights: List<Probability>,
}

// An ending's layers, by how many symbols are left. The first has the weights of stopping.
pub type Ending = List<Layer>

pub type Weights {
  pub readonly shortest: Int,
  pub readonly ending_size: Int,

  // The body's layers, by place. The last is past the longest body, so its weights are all zero.
  pub readonly body: List<Layer>,

  // The endings, by length from `shortest` up. The last also serves for every greater length, since
  // it lies beyond all of the positions that are counted from the start.
  endings: List<Ending>,
}

pub fn Weights.new<Symbol: Key + Copy + Owned>(
  graph: Graph<Symbol>,
  demands: Demands<Symbol>,
) -> Weights {
  require demands.shortest() <= demands.max_length

  shortest = demands.shortest()
  last_distinct = (demands.start_reach + demands.end_reach).clamp(shortest, demands.max_length)
  var endings = List<Ending>()
  for length in shortest..last_distinct + 1 {
    endings.push(weigh_ending(graph, demands, length, demands.end_reach))
  }

  var body: List<Layer> = [
    Layer { allowed: [], weights: graph.states.map(_ => Probability.zero()) },
  ]
  for length in reverse demands.end_reach..demands.max_length + 1 {
    allowed = demands.allowed_among(graph.symbols, length - demands.end_reach, demands.end_reach)
    var layer = step_back(graph, allowed, body[body.size - 1])
    if length >= shortest {
      ending = endings[min(length, last_distinct) - shortest][demands.end_reach]
      for state, edit weight in layer.weights { weight = weight.plus(ending.weights[state]) }
    }

    body.push(layer)
  }

  body.reverse()
  Weights { shortest, ending_size: demands.end_reach, body, endings }
}

// Returns the probability that the model meets the demands by chance.
pub fn Weights.total(self) -> Probability { @body[0].weights[start] }

// Returns the probability of ending the body at this place and state, and then meeting the demands.
pub fn Weights.of_ending_at(self, place: Int, state: Int) -> Probability {
  length = place + @ending_size
  if length < @shortest { Probability.zero() } else { @ending(length)[@ending_size].weights[state] }
}

pub fn Weights.ending(self, length: Int) -> [Layer] {
  require length >= @shortest

  @endings[min(length - @shortest, @endings.size - 1)]
}

// Returns the probability of taking an edge and then going on to meet the demands.
pub fn weight_through(edge: Edge, allowed: [Bool], next: Layer) -> Probability {
  if allowed[edge.symbol] {
    edge.probability.times(next.weights[edge.target])
  } else {
    Probability.zero()
  }
}

fn weigh_ending<Symbol: Key + Copy + Owned>(
  graph: Graph<Symbol>,
  demands: Demands<Symbol>,
  length: Int,
  size: Int,
) -> Ending {
  var layers: List<Layer> = [Layer { allowed: [], weights: graph.states.map(state => state.end) }]
  for after in 0..size {
    allowed = demands.allowed_among(graph.symbols, length - 1 - after, after)
    layers.push(step_back(graph, allowed, layers[after]))
  }

  layers
}

// Returns the layer that comes one symbol before `next`.
fn step_back<Symbol: Key + Copy + Owned>(
  graph: Graph<Symbol>,
  take allowed: List<Bool>,
  next: Layer,
) -> Layer {
  weights = graph.states.map(state => weight_through_any(state.edges, allowed, next))
  Layer { allowed, weights }
}

fn weight_through_any(edges: [Edge], allowed: [Bool], next: Layer) -> Probability {
  var sum = Probability.zero()
  for edge in edges { sum = sum.plus(weight_through(edge, allowed, next)) }
  sum
}
