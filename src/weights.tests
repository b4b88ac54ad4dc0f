import random
import sim
import ../tests/long_reference { Pattern, long_case }
import ../tests/reference { Letter, Wishes, sequences_up_to }
import ../tests/samples { chain_of }
import ./model { Chain, Settings }

test "joining a long start to a long ending weighs one ending, even with no minimum length" {
  var demands = Demands<Char>.new(0, 1000)
  demands.start_with("ab".repeat(100).char_list())
  demands.end_with("cd".repeat(100).char_list())
  graph = Graph.new(chain_of(["ababcdcd"], Settings { max_context: 1 }))
  expect Weights.new(graph, demands, Budget.new(Size.largest())).endings.by_length
      .sum(ending => ending.layers.size)
    == 201
}

test "an ending is weighed just for the lengths at which the positions agree" (wishes: Wishes) {
  demands = wishes.demands()
  if demands.shortest() > demands.max_length or demands.position_without(Letter.all) is not none {
    return
  }

  var chain = Chain<Letter>.new()
  chain.learn(Letter.all)
  endings = Weights.new(Graph.new(chain), demands, Budget.new(Size.largest())).endings
  valid = sequences_up_to(demands.max_length).filter(sequence => wishes.are_met_by(sequence))
  for length in demands.shortest()..=demands.max_length {
    expect endings.for_length(length).is_clash()
      == not valid.any(sequence => sequence.size == length)
  }
}

test "a position that allows many symbols doesn't take weighing past its limit" {
  var chain = Chain<Int>.new(), demands = Demands<Int>.new(1, 1)
  chain.learn([0])
  demands.restrict(each(:from_start(0), :from_end(0)), List.filled_by(10_000, symbol => symbol))
  graph = Graph.new(chain)
  expect sim.bytes_allocated(() => { _ = Weights.new(graph, demands, Budget.new(1000)) }) <= 2000
}

// Returns the count as README.md gives it.
fn counted_bytes(weights: Weights) -> Int {
  endings = weights.endings.by_length
  layers = weights.body.early + weights.body.late + endings.flat_map(ending => ending.layers)
  48 * endings.size + layers.sum(layer => 96 + 16 * layer.weights.size + layer.allowed.size)
}

// Expects that the demands are refused just under the limits that their count passes, that every
// other limit gives the same weights, and that the count is within a factor of 2 of the truth.
fn check_count<Symbol: Key + Copy + Owned>(chain: Chain<Symbol>, demands: Demands<Symbol>) {
  graph = Graph.new(chain)
  weights = Weights.new(graph, demands, Budget.new(Size.largest()))
  count = counted_bytes(weights)
  for limit in [0, count / 2, count - 1] {
    expect Weights.new(graph, demands, Budget.new(limit)) fails _
  }

  for limit in [count, count + 1, 2 * count] {
    expect Weights.new(graph, demands, Budget.new(limit)) == weights
  }

  // A copy has no room to spare, so it's the least that's needed. What weighing asks for includes
  // what it frees again, so that's the most that it can hold.
  least = sim.bytes_allocated(() => { _ = copy weights })
  most = sim.bytes_allocated(() => { _ = Weights.new(graph, demands, Budget.new(count)) })
  expect count <= 2 * least and most <= 2 * count
}

test "the limit goes by a fair count of what's really kept" (seed: u64, has_maximum: Bool) {
  var rng = random.new(seed)
  (corpus, pattern) = long_case(edit rng)
  max_length = if has_maximum { pattern.max_length } else { Size.largest() }
  check_count(corpus.chain(), Pattern { ..pattern, max_length }.demands())
}

test "the count is fair if a layer is tiny, or is nearly all symbols" {
  var chain = Chain<Int>.new(Settings { max_context: 0 })
  chain.learn(List.filled_by(each(0, 1, 1000), symbol => symbol))

  // A list has the most room to spare just after it has doubled.
  length = each(0, 1, 2, 3, 4, 254, 255, 256, 257)
  var demands = Demands<Int>.new(each(0, length), length)
  if length > 0 and each(false, true) { demands.restrict(:from_end(length - 1), [0]) }
  check_count(chain, demands)
}

test "the count is fair if the positions clash at nearly every length" {
  var demands = Demands<Char>.new(0, 1000)
  demands.start_with("a".repeat(257).char_list())
  demands.end_with("b".repeat(257).char_list())
  check_count(chain_of(["aabb"], Settings { max_context: 0 }), demands)
}
