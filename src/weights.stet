// Works backward from the end of a sequence, to find how likely it is that the demands will still
// be met from each place and each state.
//
// A sequence is split into a body and an ending, which is just long enough to cover the positions
// that are counted from the end. In the body it doesn't matter yet how long the sequence will be,
// so all lengths share one layer of weights for each place. The length is settled when the ending
// begins.

part proofs/weights, proofs/weights_bytes

import ./budget { Budget, OverBudget }
import ./demands { Demands }
import ./graph { Edge, Graph, start }
import ./overlap { Overlap }
import ./probability { Probability, product_of, sum_of }

// What memory is counted as. These are fixed, so that every machine refuses the same demands. A
// layer or an ending counts for twice its own size, since a list that grows has room to spare.
const bytes_per_weight = 16
const bytes_per_layer = 96
const bytes_per_ending = 48

// One place in a sequence.
pub data Layer {
  // For each symbol, whether it may stand here.
  allowed: List<Bool>,

  // For each state, the probability that a sequence which is in it here goes on to meet the
  // demands.
  weights: List<Probability>,
}

// How the sequences of one length end, or else a clash, if the positions from the two ends leave no
// sequence of that length. A variant would take more memory than `bytes_per_ending` allows for.
pub type Ending {
  // By how many symbols are left. The first has the weights of stopping. A clash has none.
  pub readonly layers: List<Layer>,
}

fn Ending.clash() -> Ending { Ending { layers: [] } }

pub fn Ending.is_clash(self) -> Bool { @layers.is_empty() }

pub type Endings {
  pub readonly size: Int,
  shortest: Int,

  // By the sequence's length, from `shortest` up. The last also serves for every greater length,
  // since it lies beyond all of the positions that are counted from the start.
  by_length: List<Ending>,
} where not by_length.is_empty()

// Has a layer for each place from 0 to `size`. That last is past the longest body, so its weights
// are all zero.
pub type Body {
  pub readonly size: Int,

  // By place, until the least length and the positions from the start are behind.
  early: List<Layer>,

  // The rest, from `size` backward. These places differ only in how much room they have left, and
  // at some point more room stops changing any weight. So the last also serves for every place
  // between it and the early ones, and a huge maximum length costs no more than an ample one.
  late: List<Layer>,
} where not late.is_empty()

pub type Weights { pub readonly body: Body, pub readonly endings: Endings }

// Each part is paid for before it's made, so no more than the budget is counted even if this fails.
pub fn Weights.new<Symbol: Key + Copy + Owned>(
  graph: Graph<Symbol>,
  demands: Demands<Symbol>,
  budget: Budget,
) -> Weights fails OverBudget {
  require demands.shortest() <= demands.max_length
  claim if succeeds {
    result.are_for(graph, demands) and result.bytes() <= budget.left()
  }

  claim if fails { budget.left() < most_bytes(graph, demands) }

  var left = budget
  endings = Endings.new(graph, demands, edit left)
  Weights { body: Body.new(graph, demands, endings, edit left), endings }
}

// Returns the probability that the model meets the demands by chance.
// If this were `pub`, every importer would have to prove its requirement, and all that it rests on.
internal fn Weights.total(self) -> Probability {
  proved require @body.size > 0 and @body.layer(0).weights.size > start

  @body.at(0).weights[start]
}

fn Body.new<Symbol: Key + Copy + Owned>(
  graph: Graph<Symbol>,
  demands: Demands<Symbol>,
  endings: Endings,
  edit budget: Budget,
) -> Body {
  proved require endings.are_for(graph, demands)
  claim if succeeds { result.is_for(graph, demands, endings) }
  claim if succeeds { budget.left() == (old budget).left() - result.bytes() }
  claim if fails { (old budget).left() < most_body_bytes(graph, demands) }

  size = demands.max_length - endings.size + 1
  first_late = min(max(demands.start_reach, demands.shortest() - endings.size), size)
  budget.spend(first_late, layer_bytes(graph.states.size, graph.symbols.size))
  late = weigh_late_places(graph, demands, endings, first_late, size, edit budget)
  var early = List.filled(first_late, Layer { allowed: [], weights: [] })
  for place in reverse 0..first_late {
    invariant bytes_in(early[place..])
      == (first_late - place) * layer_bytes(graph.states.size, graph.symbols.size)
    invariant every done in place..first_late {
      is_body_layer(
        graph,
        demands,
        endings,
        done,
        early[done],
        if done + 1 < first_late { early[done + 1] } else { late[late.size - 1] },
      )
    }

    next = if place + 1 < first_late { early[place + 1] } else { late[late.size - 1] }
    early[place] = weigh_body_place(graph, demands, endings, place, next)
  }

  Body { size, early, late }
}

pub fn Body.at(self, place: Int) -> read Layer {
  require 0 <= place <= @size
  claim identical(result, @layer(place))

  if place < @early.size { @early[place] } else { @late[min(@size - place, @late.size - 1)] }
}

fn Endings.new<Symbol: Key + Copy + Owned>(
  graph: Graph<Symbol>,
  demands: Demands<Symbol>,
  edit budget: Budget,
) -> Endings {
  require demands.shortest() <= demands.max_length
  claim if succeeds { result.are_for(graph, demands) }
  claim if succeeds { budget.left() == (old budget).left() - result.bytes() }
  claim if succeeds { result.bytes() <= most_endings_bytes(graph, demands) }
  claim if fails { (old budget).left() < most_endings_bytes(graph, demands) }

  shortest = demands.shortest()
  last_distinct = (demands.start_reach + demands.end_reach).clamp(shortest, demands.max_length)
  budget.spend(last_distinct + 1 - shortest, bytes_per_ending)
  overlap = Overlap.new(demands)
  var by_length = List<Ending>()
  for length in shortest..last_distinct + 1 {
    invariant by_length.size == length - shortest
    invariant budget.left() + by_length.sum(ending => bytes_in(ending.layers))
      == (old budget).left() - (last_distinct + 1 - shortest) * bytes_per_ending
    invariant by_length.sum(ending => bytes_in(ending.layers))
      <= by_length.size * ending_bytes(graph, demands)

    if overlap.clashes_at(length) {
      by_length.push(Ending.clash())
    } else {
      by_length.push(Ending { layers: weigh_ending(graph, demands, length, edit budget) })
    }
  }

  prove every length in last_distinct + 1..demands.max_length + 1 {
    is_ending(graph, demands, length, by_length[by_length.size - 1].layers)
  } by {
    ending_is_shared(graph, demands, last_distinct, length, by_length[by_length.size - 1].layers)
  }

  Endings { size: demands.end_reach, shortest, by_length }
}

pub fn Endings.for_length(self, length: Int) -> read Ending {
  require length >= @shortest

  @by_length[min(length - @shortest, @by_length.size - 1)]
}

// Returns the probability of leaving the body at this place and state, and then meeting the
// demands.
pub fn Endings.weight_at(self, place: Int, state: Int) -> Probability {
  claim identical(result, @weight_of_beginning(place, state))

  length = place + @size
  if length < @shortest or @for_length(length).is_clash() { return Probability.zero() }
  @for_length(length).layers[@size].weights[state]
}

// Returns the probability of taking an edge and then going on to meet the demands.
pub fn weight_through(edge: Edge, allowed: [Bool], next: Layer) -> Probability {
  require edge.symbol < allowed.size, edge.target < next.weights.size
  claim result.is_zero() == not is_open(edge, allowed, next)
  claim identical(result, weight_of_edge(edge, allowed, next))

  if allowed[edge.symbol] {
    edge.probability.times(next.weights[edge.target])
  } else {
    Probability.zero()
  }
}

fn weight_through_any(edges: [Edge], allowed: [Bool], next: Layer) -> Probability {
  proved require every edge in edges {
    edge.symbol < allowed.size and edge.target < next.weights.size
  }

  claim result.is_zero() == not has_open(edges, allowed, next)
  claim identical(result, weight_of_edges(edges, allowed, next))

  var sum = Probability.zero()
  for at, edge in edges {
    invariant identical(sum, weight_of_edges(edges[..at], allowed, next))

    sum = sum.plus(weight_through(edge, allowed, next))
  }

  sum
}

fn weigh_ending<Symbol: Key + Copy + Owned>(
  graph: Graph<Symbol>,
  demands: Demands<Symbol>,
  length: Int,
  edit budget: Budget,
) -> List<Layer> {
  proved require demands.end_reach <= length <= demands.max_length
  claim if succeeds { is_ending(graph, demands, length, result) }
  claim if succeeds { bytes_in(result) == ending_bytes(graph, demands) }
  claim if succeeds { budget.left() == (old budget).left() - bytes_in(result) }
  claim if fails { (old budget).left() < ending_bytes(graph, demands) }

  budget.spend(1, layer_bytes(graph.states.size, 0))
  budget.spend(demands.end_reach, layer_bytes(graph.states.size, graph.symbols.size))
  var layers: List<Layer> = [Layer { allowed: [], weights: graph.states.map(state => state.end) }]
  for after in 0..demands.end_reach {
    invariant layers.size == after + 1 and is_stop(graph, layers[0])
    invariant bytes_in(layers) == bytes_for_steps(graph, after)
    invariant every done in 0..after {
      is_ending_layer(graph, demands, length, done, layers[done + 1], layers[done])
    }

    allowed = demands.allowed_among(graph.symbols, length - 1 - after, after)
    weights = graph.states.map(state => weight_through_any(state.edges, allowed, layers[after]))
    layers.push(Layer { allowed, weights })
  }

  layers
}

// Weighs the body from its last place back to `first`, or until a layer repeats the one after it.
// More room never lowers a weight, and a float has only so many digits, so one always does.
fn weigh_late_places<Symbol: Key + Copy + Owned>(
  graph: Graph<Symbol>,
  demands: Demands<Symbol>,
  endings: Endings,
  first: Size,
  size: Int,
  edit budget: Budget,
) -> List<Layer> {
  proved require endings.are_for(graph, demands) and size == demands.max_length - endings.size + 1
  proved require first == size
    or max(demands.start_reach, demands.shortest() - endings.size) <= first < size
  claim if succeeds {
    0 < result.size <= size - first + 1 and is_dead_end(graph, result[0])
  }

  claim if succeeds {
    every place in first..size {
      is_body_layer(
        graph,
        demands,
        endings,
        place,
        result[min(size - place, result.size - 1)],
        result[min(size - place - 1, result.size - 1)],
      )
    }
  }

  claim if succeeds { budget.left() == (old budget).left() - bytes_in(result) }
  claim if fails { (old budget).left() < bytes_for_steps(graph, size - first) }

  budget.spend(1, layer_bytes(graph.states.size, 0))
  var layers: List<Layer> = [
    Layer { allowed: [], weights: graph.states.map(_ => Probability.zero()) },
  ]
  for place in reverse first..size {
    invariant layers.size == size - place + 1 and is_dead_end(graph, layers[0])
    invariant bytes_in(layers) == bytes_for_steps(graph, size - place)
    invariant budget.left() == (old budget).left() - bytes_in(layers)

    budget.spend(1, layer_bytes(graph.states.size, graph.symbols.size))
    layers.push(weigh_body_place(graph, demands, endings, place, layers[layers.size - 1]))
    if has_same_weights(layers[layers.size - 1], layers[layers.size - 2]) {
      prove every earlier in first..place {
        is_body_layer(
          graph,
          demands,
          endings,
          earlier,
          layers[layers.size - 1],
          layers[layers.size - 1],
        )
      } by {
        layer_is_shared(
          graph,
          demands,
          endings,
          place,
          earlier,
          layers[layers.size - 1],
          layers[layers.size - 2],
        )
      }

      break
    }
  }

  layers
}

// Returns what a layer counts for. One that ends a body or an ending has no symbols.
fn layer_bytes(state_count: Size, symbol_count: Size) -> Int {
  bytes_per_layer + bytes_per_weight * state_count + symbol_count
}

fn has_same_weights(a: Layer, b: Layer) -> Bool {
  proved require a.weights.size == b.weights.size
  claim result == identical(a.weights, b.weights)

  for state, weight in a.weights {
    if not weight.is_same_as(b.weights[state]) { return false }
  }

  true
}

// In the body, a sequence can either begin its ending or take another step.
fn weigh_body_place<Symbol: Key + Copy + Owned>(
  graph: Graph<Symbol>,
  demands: Demands<Symbol>,
  endings: Endings,
  place: Size,
  next: Layer,
) -> Layer {
  proved require endings.are_for(graph, demands) and place + endings.size <= demands.max_length
  proved require next.weights.size == graph.states.size
  claim is_body_layer(graph, demands, endings, place, result, next)
  claim never panics except [probability.add_scales]

  prove if place + endings.size >= demands.shortest() {
    is_ending_or_clash(graph, demands, place + endings.size, endings.ending(place + endings.size))
  }

  allowed = demands.allowed_among(graph.symbols, place, demands.end_reach)
  weights = List.filled_by(graph.states.size, state => {
    stepping = weight_through_any(graph.states[state].edges, allowed, next)
    endings.weight_at(place, state).plus(stepping)
  })

  Layer { allowed, weights }
}

// The claims are written in terms of these definitions, which are never compiled.

pub spec fn Weights.are_for<Symbol: Key + Copy + Owned>(
  self,
  graph: Graph<Symbol>,
  demands: Demands<Symbol>,
) -> Bool {
  @endings.are_for(graph, demands) and @body.is_for(graph, demands, @endings)
}

pub spec fn Body.layer(self, place: Int) -> Layer {
  if 0 <= place < @early.size {
    @early[place]
  } else {
    @late[max(0, min(@size - place, @late.size - 1))]
  }
}

pub spec fn is_open(edge: Edge, allowed: [Bool], next: Layer) -> Bool {
  edge.symbol < allowed.size
    and allowed[edge.symbol]
    and not edge.probability.is_zero()
    and next.has_weight(edge.target)
}

pub spec fn Endings.weight_of_beginning(self, place: Int, state: Int) -> Probability {
  if place + @size < @shortest { return Probability.zero() }
  first = @ending(place + @size).layers.get(@size) else return Probability.zero()
  first.weights.get(state) else Probability.zero()
}

pub spec fn weight_of_edge(edge: Edge, allowed: [Bool], next: Layer) -> Probability {
  if allowed.get(edge.symbol) == true and next.weights.get(edge.target) is some(onward) {
    product_of(edge.probability, onward)
  } else {
    Probability.zero()
  }
}

// The count of the memory that's kept, which goes by the lists themselves.
pub spec fn Weights.bytes(self) -> Int { @endings.bytes() + @body.bytes() }

// What the count comes to if no positions clash, and weighing doesn't stop early.
pub spec fn most_bytes<Symbol: Key + Copy + Owned>(
  graph: Graph<Symbol>,
  demands: Demands<Symbol>,
) -> Int {
  most_endings_bytes(graph, demands) + most_body_bytes(graph, demands)
}
