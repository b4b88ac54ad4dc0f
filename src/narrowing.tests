import random { Rng }
import sim
import ../tests/reference { Corpus }
import ./model { Chain, Settings }

// Returns how much narrowing asks for under a limit, and whether that limit was enough. It includes
// what's freed again, so for one demand it's a little more than the most that's held.
fn try_limit<Symbol: Key + Copy + Owned>(
  graph: Graph<Symbol>,
  demands: Demands<Symbol>,
  limit: Size,
) -> (Int, Bool) {
  var narrowed = copy graph, is_enough = true
  bytes = sim.bytes_allocated(() => {
    _ = narrow(edit narrowed, demands, limit) catch _ { is_enough = false }
  })

  (bytes, is_enough)
}

// Expects that no limit is passed by a factor of 2, and that the least one that's enough is within
// a factor of 2 of the truth. The same goes for the count of the graph that's kept.
fn check_count<Symbol: Key + Copy + Owned>(chain: Chain<Symbol>, demands: Demands<Symbol>) {
  var graph = Graph.new(chain), refused = -1, enough = 1 << 22
  while enough - refused > 1 {
    limit = (refused + enough) / 2
    (bytes, is_enough) = try_limit(graph, demands, limit)
    expect bytes <= 2 * limit
    if is_enough { enough = limit } else { refused = limit }
  }

  expect enough <= 2 * try_limit(graph, demands, enough).0

  left = narrow(edit graph, demands, enough)
  count = graph.states.sum(state => 80 + 32 * state.edges.size)
  expect left == Budget.new(enough - count)
  expect count <= 2 * sim.bytes_allocated(() => { _ = copy graph.states })
}

test "the limit goes by a fair count of what each kind of demand builds" (seed: u64) {
  var rng = random.new(seed), demands = Demands<Char>.new(0, 100)
  corpus = Corpus.made_up(edit rng, longest_context: 3)
  chain = corpus.chain()
  run = corpus.words[0].last_bytes(1 + rng.below(20)).char_list()
  if run.is_empty() { return }

  match rng.below(4) {
    0 => demands.bar_run(run)
    1 => demands.require_run(run)
    2 => demands.rule_out_examples(chain)
    else => demands.limit_copying(chain, rng.below(run.size))
  }

  check_count(chain, demands)
}

test "the count is fair if the graph is tiny, or is nearly all edges, or the symbols are large" {
  var chain = Chain<Text>.new(Settings { max_context: 0 }), demands = Demands<Text>.new(0, 1000)
  chain.learn(List.filled_by(each(0, 1, 50), symbol => "{symbol}".repeat(100)))

  // A list has the most room to spare just after it has doubled.
  run = List.filled(each(1, 2, 7, 8, 15, 16, 127, 128), "0".repeat(100))
  match each(0..3) {
    0 => demands.bar_run(run)
    1 => demands.require_run(run)
    else => demands.rule_out(run)
  }

  check_count(chain, demands)
}
