import ../tests/learning { learned }
import ../tests/samples { chain_of }
import ../tests/steps { Replay, Step, replayed }

// In a run, "|" is a boundary.
fn seen(chain: Chain<Char>, run: Str) -> Int {
  tokens: List<Token<Char>> =
    run.char_list().map(c => if c == '|' { :boundary } else { :symbol(c) })
  chain.counts.runs.get(tokens) else 0
}

test "it counts what follows each context, including the start and the end" {
  chain = chain_of(["anna", "an"], Settings { max_context: 2 })
  expect seen(chain, "|a") == 2 and seen(chain, "|an") == 2 and seen(chain, "|n") == 0
  expect seen(chain, "an") == 2 and seen(chain, "ann") == 1 and seen(chain, "an|") == 1
  expect seen(chain, "n") == 3 and seen(chain, "|") == 2 and seen(chain, "") == 8
  expect seen(chain, "anna") == 0
}

test "an example that's learned twice has to be forgotten twice" {
  var chain = chain_of(["ab", "ab"])
  chain.forget(['a', 'b'])
  expect chain.times_learned(['a', 'b']) == 1 and chain == chain_of(["ab"])
  chain.forget(['a', 'b'])
  expect chain == chain_of([])
  expect chain.forget(['a', 'b']) fails NotLearned {}
}

test "an example isn't forgotten just because others have all of its steps" {
  settings = Settings { max_context: 1 }
  var chain = chain_of(["abc", "xbd"], settings)
  expect chain.forget(['a', 'b', 'd']) fails NotLearned {}
  expect chain == chain_of(["abc", "xbd"], settings)
}

test "a refusal to forget says why" {
  expect "{NotLearned {}}" == "the chain doesn't have that example"
}

test "a chain equals one that only learned the examples that remain" (
  settings: Settings,
  steps: List<Step>,
) {
  Replay { chain, held } = replayed(steps, settings)
  expect chain == learned(held, settings)
}
