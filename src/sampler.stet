// Draws sequences from a chain, given that they meet some demands.

part proofs/sampler

import random { Rng }
import ./demands { Demands, Position, hold_place_by_place }
import ./graph { Edge, Graph, start }
import ./model { Chain }
import ./narrowing { is_narrowed, most_growth, most_narrowing_bytes, narrow, narrowing_bytes }
import ./probability { Probability, product_of, quotient_of }
import ./weights {
  Layer, Weights, has_open, is_body_layer, is_ending, is_ending_or_clash, is_open, most_bytes,
  most_bytes_scale, weight_through,
}

// Why no sequence can be drawn. If several reasons apply, the first of them is given, except that
// `:too_large` comes before a `:no_sequence` that only weighing would find.
pub type Impossible =
  | no_examples
  | no_length            // The range is empty, or too short for a position that's restricted.
  | no_symbol(Position)  // The chain can produce none of the symbols that are allowed there.
  | no_sequence          // The model's steps can't be put together in a way that meets the demands.
  | too_large            // Weighing would pass the memory limit. The demands may still be possible.

pub Impossible is Shown {
  fn text(self) -> Text {
    match self {
      :no_examples => "the chain has no examples"
      :no_length => "the range of lengths is empty, or too short for a restricted position"
      :no_symbol(:from_start(n)) => "no learned symbol is allowed at position {n} from the start"
      :no_symbol(:from_end(n)) => "no learned symbol is allowed at position {n} from the end"
      :no_sequence => "no sequence that the chain can produce meets the demands"
      :too_large => "weighing the demands needs more memory than the limit allows"
    }
  }
}

pub data Draw<Symbol: Owned> {
  symbols: List<Symbol>,

  // The probability of drawing this sequence, from among those that meet the demands.
  probability: Probability,

  // The probability that the model would produce it if there were no demands.
  model_probability: Probability,
}

// It keeps what it needs of the chain and the demands, so later changes to them don't affect it.
pub type Sampler<Symbol: Key + Copy + Owned> {
  pub readonly demands: Demands<Symbol>,

  // The chain's whole graph, and what the demands on runs leave of it.
  model: ProofOnly<Graph<Symbol>>,
  graph: Graph<Symbol>,

  weights: Weights,
}
  claim @weights.are_for(@graph, @demands) and @weights.body.layer(0).has_weight(start)
  claim is_narrowed(@graph, @model, @demands)

// Weighs every way of meeting the demands. It fails if there's none, or if weighing would take
// more than `memory_limit` bytes. README.md says how those are counted.
pub fn Sampler.new(
  chain: Chain<Symbol>,
  demands: Demands<Symbol>,
  memory_limit: Size = 1_000_000_000,
) -> Sampler<Symbol> fails Impossible {
  // Demands are never called impossible if some sequence could meet them, however unlikely it is.
  claim if fails and not fails :too_large {
    every sequence: List<Symbol> { not (demands.hold_for(sequence) and chain.permits(sequence)) }
  }

  claim if succeeds {
    identical(result.demands, demands)
      and every sequence: List<Symbol> { result.permits(sequence) == chain.permits(sequence) }
  }

  claim if succeeds {
    every sequence: List<Symbol> {
      if chain.permits(sequence) {
        identical(result.model_probability(sequence), chain.probability_of(sequence))
      }
    }
  }

  claim if succeeds { result.weighing_bytes() <= memory_limit }
  claim if fails :too_large and not demands.has_runs() {
    memory_limit < most_bytes(Graph.new(chain), demands)
  }

  claim if fails :too_large {
    memory_limit
      < most_narrowing_bytes(Graph.new(chain), demands)
        + most_bytes(Graph.new(chain), demands) * most_growth(demands)
  }

  claim terminates
  claim never panics except [probability.add_scales]

  if chain.is_empty() { fail :no_examples }
  if demands.shortest() > demands.max_length { fail :no_length }

  var graph = Graph.new(chain)
  if demands.position_without(graph.symbols) is some(position) {
    prove every sequence: List<Symbol> {
      not (demands.hold_for(sequence) and graph.produces(sequence))
    } by {
      paths_use_known_symbols(graph, sequence)
    }

    fail :no_symbol(position)
  }

  // Weighing would find this too, but only after it had made a layer for every place.
  if graph.longest() is some(longest) and longest < demands.shortest() { fail :no_sequence }

  spec model = graph
  budget = narrow(edit graph, demands, memory_limit) catch _ { fail :too_large }
  proof most_bytes_scale(model, graph, demands, most_growth(demands))
  weights = Weights.new(graph, demands, budget) catch _ { fail :too_large }
  if weights.total().is_zero() {
    prove every sequence: List<Symbol> {
      not (demands.hold_for(sequence) and graph.produces(sequence))
    } by {
      valid_sequence_has_weight(graph, demands, weights, sequence)
    }

    fail :no_sequence
  }

  Sampler { demands, model: proof_only(model), graph, weights }
}

// Returns the probability that the model would meet the demands by chance, which is never zero.
pub fn Sampler.probability_of_demands(self) -> Probability {
  claim not result.is_zero() and identical(result, @total_weight())

  @weights.total()
}

// Draws a sequence that meets the demands. It only takes steps that have some weight, so it never
// meets a dead end or has to start again.
pub fn Sampler.draw(self, edit rng: Rng) -> Draw<Symbol> {
  claim @demands.hold_for(result.symbols) and @permits(result.symbols)
  claim not result.probability.is_zero() and not result.model_probability.is_zero()

  // Every sequence's probability is divided by the same number, so they keep their proportions.
  claim identical(result.model_probability, @model_probability(result.symbols))
  claim identical(result.probability, quotient_of(result.model_probability, @total_weight()))
  claim terminates
  claim never panics except [probability.add_scales]

  var walk = Walk<Symbol> { symbols: [], state: start, probability: Probability.one() }
  while @next_in_body(walk.symbols.size, walk.state, rng.float()) is some(edge) {
    // The walk stays on a permitted path, in a state from which the demands can still be met.
    invariant walk.symbols.size < @weights.body.size
      and @weights.body.layer(walk.symbols.size).has_weight(walk.state)
      and @graph.leads_to(walk.symbols, walk.state)
    invariant walk.is_on(@graph)
    decreases @weights.body.size - walk.symbols.size

    walk.follow(@graph, edge)
  }

  length = walk.symbols.size + @weights.endings.size
  ending = @weights.endings.for_length(length).layers
  prove is_ending(@graph, @demands, length, ending)
  for after in reverse 0..@weights.endings.size {
    invariant walk.symbols.size == length - after and ending[after].has_weight(walk.state)
    invariant walk.state < @graph.states.size and walk.is_on(@graph)
    invariant @graph.leads_to(walk.symbols, walk.state) and not walk.probability.is_zero()
    invariant every at, symbol in walk.symbols { @demands.allow_at(symbol, at, length - 1 - at) }

    edge = @choose(walk.state, ending[after + 1], ending[after], rng.float())
      else panic("a state with weight has a way on")
    walk.follow(@graph, edge)
  }

  // Each place has been checked by itself, and that's enough for the whole sequence.
  proof hold_place_by_place(@demands, walk.symbols)

  model_probability = walk.probability.times(@graph.states[walk.state].end)
  probability = model_probability.given(@weights.total())
  Draw { symbols: take walk.symbols, probability, model_probability }
}

// The part of a sequence that's been drawn, and its probability under the model.
type Walk<Symbol: Key + Copy + Owned> {
  symbols: List<Symbol>,
  state: Size,
  probability: Probability,
}

fn Walk.follow(edit self, graph: Graph<Symbol>, edge: Edge) {
  proved require @state < graph.states.size and graph.states[@state].has_edge(edge)
  proved require graph.leads_to(@symbols, @state) and not edge.probability.is_zero()
  proved require @is_on(graph)
  claim @is_on(graph)
  claim @symbols == old @symbols + [graph.symbols[edge.symbol]] and @state == edge.target
  claim graph.leads_to(@symbols, @state) and @probability.is_zero() == (old @probability).is_zero()

  @symbols.push(graph.symbols[edge.symbol])
  @state = edge.target
  @probability = @probability.times(edge.probability)
}

// Chooses the body's next edge by a roll from 0 to 1, or returns none to begin the ending.
fn Sampler.next_in_body(self, place: Size, state: Size, roll: F64) -> Edge? {
  proved require place < @weights.body.size and @weights.body.layer(place).has_weight(state)

  spec length = place + @weights.endings.size
  prove if length >= @demands.shortest() {
    is_ending_or_clash(@graph, @demands, length, @weights.endings.ending(length))
  }

  here = @weights.body.at(place)
  ending = @weights.endings.weight_at(place, state)
  share = ending.given(here.weights[state]).to_float()
  if not ending.is_zero() and roll < share { return none }
  @choose(state, here, @weights.body.at(place + 1), roll - share)
}

// Gives each edge its share of the state's weight, and returns the one that the roll falls on.
// Rounding can leave a sliver after the last share, which goes to the last edge that has any
// weight.
fn Sampler.choose(self, state: Size, here: Layer, next: Layer, roll: F64) -> Edge? {
  proved require state < @graph.states.size and here.has_weight(state)
  proved require here.allowed.size == @graph.symbols.size
    and next.weights.size == @graph.states.size
  claim if result is some(edge) {
    @graph.states[state].has_edge(edge) and is_open(edge, here.allowed, next)
  } else {
    not has_open(@graph.states[state].edges, here.allowed, next)
  }

  var chosen: Edge? = none, left = roll
  for edge in @graph.states[state].edges {
    weight = weight_through(edge, here.allowed, next)
    if weight.is_zero() { continue }

    chosen = edge
    left -= weight.given(here.weights[state]).to_float()
    if left < 0.0 { break }
  }

  chosen
}

// Whether the chain permitted a sequence when this sampler was made.
pub spec fn Sampler.permits(self, sequence: [Symbol]) -> Bool { @model.produces(sequence) }

// The probability that the chain gave a sequence when this sampler was made.
pub spec fn Sampler.model_probability(self, sequence: [Symbol]) -> Probability {
  @model.probability_of(sequence)
}

// The count of the memory that its weights take, with any graph that was made for the demands.
pub spec fn Sampler.weighing_bytes(self) -> Int {
  @weights.bytes() + narrowing_bytes(@graph, @demands)
}

pub spec fn Sampler.total_weight(self) -> Probability {
  @weights.body.layer(0).weights.get(start) else Probability.zero()
}

// Whether a walk has the state and the probability of its symbols' path.
spec fn Walk.is_on(self, graph: Graph<Symbol>) -> Bool {
  @state == graph.state_after(@symbols)
    and identical(@probability, graph.probability_along(@symbols))
}
