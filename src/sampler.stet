// Draws sequences from a chain, given that they meet some demands.

import ./demands { Demands, Position }
import ./graph { Graph }
import ./model { Chain }
import ./probability { Probability }
import ./weights { Weights }

// Why no sequence can be drawn. If several reasons apply, the first of them is given.
pub type Impossible =
  | no_examples
  | no_length            // The range is empty, or too short for a position that's restricted.
  | no_symbol(Position)  // The chain can produce none of the symbols that are allowed there.
  | no_sequence          // The model's steps can't be put together in a way that meets the demands.

pub Impossible is Shown {
  fn text(self) -> Text {
    match self {
      :no_examples => "the chain has no examples"
      :no_length => "the range of lengths is empty, or too short for a restricted position"
      :no_symbol(:from_start(n)) => "no learned symbol is allowed at position {n} from the start"
      :no_symbol(:from_end(n)) => "no learned symbol is allowed at position {n} from the end"
      :no_sequence => "no sequence that the chain can produce meets the demands"
    }
  }
}

// It keeps what it needs of the chain and the demands, so later changes to them don't affect it.
pub type Sampler<Symbol: Key + Copy + Owned> { graph: Graph<Symbol>, weights: Weights }

// Weighs every way of meeting the demands, and fails if there's none.
pub fn Sampler.new(chain: Chain<Symbol>, demands: Demands<Symbol>) -> Sampler<Symbol>
    fails Impossible {
  if chain.is_empty() { fail :no_examples }
  if demands.shortest() > demands.max_length { fail :no_length }

  graph = Graph.new(chain)
  if demands.position_without(graph.symbols) is some(position) { fail :no_symbol(position) }

  weights = Weights.new(graph, demands)
  if weights.total().is_zero() { fail :no_sequence }
  Sampler { graph, weights }
}

// Returns the probability that the model would meet the demands by chance, which is never zero.
pub fn Sampler.probability_of_demands(self) -> Probability { @weights.total() }
