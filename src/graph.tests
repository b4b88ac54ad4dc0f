import ../tests/helpers { is_close }
import ../tests/reference { Letter, Reference, sequences_up_to }
import ../tests/samples { chain_of }
import ./model { Settings }

fn probability_along(graph: Graph<Letter>, sequence: [Letter]) -> F64 {
  var state = start, product = 1.0
  for letter in sequence {
    edges = graph.states[state].edges.filter(edge => graph.symbols[edge.symbol] == letter)
    if edges.is_empty() { return 0.0 }
    expect edges.size == 1
    product *= edges[0].probability.to_float()
    state = edges[0].target
  }

  product * graph.states[state].end.to_float()
}

test "a path through the graph is as likely as its sequence" (plain: Reference) {
  graph = Graph.new(plain.chain())
  for sequence in sequences_up_to(4) + plain.examples {
    expect is_close(probability_along(graph, sequence), plain.probability(sequence))
  }
}

test "the ways out of each state add up to 1" (plain: Reference) {
  if plain.examples.is_empty() { return }
  for state in Graph.new(plain.chain()).states {
    var sum = state.end.to_float()
    for edge in state.edges { sum += edge.probability.to_float() }
    expect is_close(sum, 1.0)
  }
}

test "a context gets no state if a longer one always takes its place" {
  graph = Graph.new(chain_of(["abc"], Settings { min_evidence: 1 }))
  expect graph.states.size == 4 and graph.symbols == ['a', 'b', 'c']
}

fn longest_for(words: [Str], max_context: Size) -> Size? {
  Graph.new(chain_of(words, Settings { max_context, min_evidence: 1 })).longest()
}

test "the longest sequence may join several examples, and there's none if the steps loop" {
  expect longest_for([""], 1) == 0
  expect longest_for(["ad", "abc", "cde"], 1) == 5
  expect longest_for(["abab"], 3) == 4
  expect longest_for(["abab"], 2) is none
  expect longest_for(["ab"], 0) is none
}
