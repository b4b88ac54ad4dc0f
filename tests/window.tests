import chains { Chain, Demands, Evidence, NotLearned, Sampler, Settings }
import random
import sim
import ./helpers { chance_of, is_close, results_of }
import ./samples { chain_of, chain_of_names }

// Whether each of these words is learned once, and they share all of the probability evenly.
fn goes_by(chain: Chain<Char>, words: [Str]) -> Bool {
  words.all(word => {
    chain.times_learned(word.char_list()) == 1
      and is_close(chain.probability(word.char_list()).to_float(), 1.0 / F64(words.size))
  })
}

test "the oldest example stops counting when the window is overfilled" {
  var chain = chain_of(["ab", "ac"], Settings { window: 2 })
  expect goes_by(chain, ["ab", "ac"])

  chain.learn(['a', 'd'])
  expect chain.times_learned(['a', 'b']) == 0 and chain.probability(['a', 'b']).is_zero()
  expect goes_by(chain, ["ac", "ad"])
  expect chain.evidence(['a'], 'b') == Evidence { context_size: 2, count: 0, total: 2 }
}

test "a sampler keeps an example that leaves the window, and a new one lacks it" {
  var chain = chain_of(["ab", "ac"], Settings { window: 2 })
  var demands = Demands<Char>.new(0, 5), rng = random.new(1)
  demands.end_with(['b'])
  sampler = Sampler.new(chain, demands)
  before = sampler.draw(edit rng)
  expect before.symbols == ['a', 'b'] and "{before.probability}" == "1"

  chain.learn(['a', 'd'])
  expect sampler.draw(edit rng) == before
  expect Sampler.new(chain, demands) fails :no_symbol(:from_end(0))
}

test "each learning takes one place, and leaves in its own turn" {
  var chain = chain_of(["ab", "ab", "ac", "ad"], Settings { window: 3 })
  expect goes_by(chain, ["ab", "ac", "ad"])
  chain.learn(['a', 'b'])
  expect goes_by(chain, ["ac", "ad", "ab"])
  chain.learn([])
  expect goes_by(chain, ["ad", "ab", ""]) and chain.probability(['a', 'c']).is_zero()
}

test "nothing counts in a window of 0" {
  chain = chain_of(["ab"], Settings { window: 0 })
  expect chain.is_empty() and chain.times_learned(['a', 'b']) == 0
  expect Sampler.new(chain, Demands<Char>.new(0, 5)) fails :no_examples
}

test "ruling out examples and limiting copying go by the window as it was at the time" {
  chain = chain_of(["ab", "ba", "aa"], Settings { max_context: 0, window: 2 })
  var source = copy chain, demands = Demands<Char>.new(2, 2)
  if each(true, false) {
    demands.rule_out_examples(source)
  } else {
    demands.limit_copying(source, 1)
  }

  if each(false, true) { source.learn(['b', 'b']) }
  expect is_close(chance_of(chain, demands), 1.0 / 27.0)
  expect results_of(chain, demands) == ["ab 0.75", "bb 0.25"]
}

test "forgetting an example brings back the one that it pushed out" {
  var chain = chain_of(["ab", "ac", "ad"], Settings { window: 2 })
  chain.forget(['a', 'd'])
  expect goes_by(chain, ["ab", "ac"]) and chain == chain_of(["ab", "ac"], Settings { window: 2 })
}

test "an example that has left the window can be forgotten, and then doesn't come back" {
  var chain = chain_of(["ab", "ac", "ad"], Settings { window: 2 })
  chain.forget(['a', 'b'])
  expect goes_by(chain, ["ac", "ad"])
  expect chain.forget(['a', 'b']) fails NotLearned {}
  chain.forget(['a', 'd'])
  expect goes_by(chain, ["ac"])
}

test "forgetting undoes an example's latest learning" {
  settings = Settings { window: each(0, 1, 2, 3, Size.largest()) }
  var chain = chain_of(["ab", "ac", "ab"], settings)
  chain.forget(['a', 'b'])
  expect chain == chain_of(["ab", "ac"], settings)
}

test "an example that was learned twice is forgotten one learning at a time, latest first" {
  settings = Settings { window: 2 }
  var chain = chain_of(["ab", "ac", "ab", "ad"], settings)
  chain.forget(['a', 'b'])
  expect goes_by(chain, ["ac", "ad"])
  chain.forget(['a', 'd'])
  expect goes_by(chain, ["ab", "ac"])
  chain.forget(['a', 'b'])
  expect goes_by(chain, ["ac"])
  expect chain.forget(['a', 'b']) fails NotLearned {}
  expect chain == chain_of(["ac"], settings)
}

test "what a chain has forgotten takes no more of its memory" {
  var chain = Chain<Int>.new(Settings { window: each(0, 3, 100) })
  for page in 0..10 { chain.learn([page]) }
  before = sim.bytes_allocated(() => { _ = copy chain })
  for page in 10..1000 {
    chain.forget([page - 10])
    chain.learn([page])
  }

  expect sim.bytes_allocated(() => { _ = copy chain }) <= 2 * before
}

fn chance_of_name(window: Size?) -> Text {
  "{Sampler.new(chain_of_names(window), Demands<Char>.new(5, 9)).probability_of_demands()}"
}

test "a window changes the odds only if it's too small for all of the names" {
  expect chance_of_name(20) == "0.518498"
  expect chain_of_names(20).times_learned("miranda".char_list()) == 0
  expect chain_of_names(20).times_learned("mirella".char_list()) == 1
  expect chance_of_name(67) == "0.65362" and chance_of_name(Size.largest()) == "0.65362"
  expect chance_of_name(none) == "0.65362"
}

test "an example that comes back isn't ruled out until the examples are ruled out again" {
  var chain = chain_of(["ab", "ac", "ad"], Settings { window: 2 })
  var demands = Demands<Char>.new(0, 5)
  demands.end_with(['b'])
  demands.rule_out_examples(chain)
  expect Sampler.new(chain, demands) fails :no_symbol(:from_end(0))

  chain.forget(['a', 'd'])
  expect chance_of(chain, demands) == 0.5 and results_of(chain, demands) == ["ab 1"]

  demands.rule_out_examples(chain)
  expect Sampler.new(chain, demands) fails :no_sequence
}
