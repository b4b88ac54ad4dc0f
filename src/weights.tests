import ../tests/reference { chain_of }
import ./model { Settings }

test "joining a long start to a long ending weighs one ending, even with no minimum length" {
  var demands = Demands<Char>.new(0, 1000)
  demands.start_with("ab".repeat(100).char_list())
  demands.end_with("cd".repeat(100).char_list())
  graph = Graph.new(chain_of(["ababcdcd"], Settings { max_context: 1 }))
  expect Weights.new(graph, demands).endings.by_length.sum(ending => ending.size) == 201
}
