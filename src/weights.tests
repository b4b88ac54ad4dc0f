import sim
import ../tests/reference { Letter, Wishes, chain_of, sequences_up_to }
import ./model { Chain, Settings }

test "joining a long start to a long ending weighs one ending, even with no minimum length" {
  var demands = Demands<Char>.new(0, 1000)
  demands.start_with("ab".repeat(100).char_list())
  demands.end_with("cd".repeat(100).char_list())
  graph = Graph.new(chain_of(["ababcdcd"], Settings { max_context: 1 }))
  expect Weights.new(graph, demands, Size.largest()).endings.by_length.sum(ending => ending.size)
    == 201
}

test "an ending is weighed just for the lengths at which the positions agree" (wishes: Wishes) {
  demands = wishes.demands()
  if demands.shortest() > demands.max_length or demands.position_without(Letter.all) is not none {
    return
  }

  var chain = Chain<Letter>.new()
  chain.learn(Letter.all)
  endings = Weights.new(Graph.new(chain), demands, Size.largest()).endings
  valid = sequences_up_to(demands.max_length).filter(sequence => wishes.are_met_by(sequence))
  for length in demands.shortest()..=demands.max_length {
    expect endings.for_length(length).is_empty()
      == not valid.any(sequence => sequence.size == length)
  }
}

test "a position that allows many symbols doesn't take weighing past its limit" {
  var chain = Chain<Int>.new(), demands = Demands<Int>.new(1, 1)
  chain.learn([0])
  demands.restrict(each(:from_start(0), :from_end(0)), List.filled_by(10_000, symbol => symbol))
  graph = Graph.new(chain)
  expect sim.bytes_allocated(() => { _ = Weights.new(graph, demands, 1000) }) <= 2000
}
