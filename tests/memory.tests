import chains { Chain, Demands, Sampler, Settings }
import random { Rng }
import sim
import ./reference { Corpus, chain_of }

// After each "a" comes another or a "b", so this has one sequence of every length from 2 up.
fn aab() -> Chain<Char> { chain_of(["aab"], Settings { max_context: 1 }) }

test "a huge length is refused, whether or not it's possible" {
  var demands = Demands<Char>.new(1 << 40, 1 << 40)
  demands.start_with(['b'])
  expect Sampler.new(aab(), demands) fails :too_large
  expect Sampler.new(aab(), Demands<Char>.new(1 << 40, 1 << 40)) fails :too_large
}

// Half of these are below 2^12, and the rest are of any magnitude.
fn any_size(edit rng: Rng) -> Size {
  bits = rng.below(if rng.below(2) == 0 { 13 } else { 57 })
  rng.below(1 << bits)
}

// Makes up lengths and positions of any size. The positions allow every letter.
fn any_demands(edit rng: Rng) -> Demands<Char> {
  min_length = any_size(edit rng)
  max_length = if rng.below(2) == 0 {
    Size.largest()
  } else {
    min_length.plus_capped(any_size(edit rng))
  }

  var demands = Demands<Char>.new(min_length, max_length)
  letters = "abcdefghijklmnopqrstuvwxyz".char_list()
  if rng.below(2) == 0 { demands.restrict(:from_start(any_size(edit rng)), letters) }
  if rng.below(2) == 0 { demands.restrict(:from_end(any_size(edit rng)), letters) }
  demands
}

// This includes what was freed again, so it's no less than the most that was held at once.
fn bytes_asked_for(chain: Chain<Char>, demands: Demands<Char>, limit: Size) -> Int {
  sim.bytes_allocated(() => {
    _ = Sampler.new(chain, demands, memory_limit: limit) catch _ { return }
  })
}

test "whatever the lengths and positions, weighing holds at most twice the limit" (seed: u64) {
  var rng = random.new(seed)
  chain = Corpus.made_up(edit rng, longest_context: 3).chain()
  for _ in 0..10 {
    demands = any_demands(edit rng)
    limit = rng.below(1 << rng.below(21))

    // The limit doesn't cover the sampler's own form of the chain and the demands.
    uncovered = bytes_asked_for(chain, Demands<Char>.new(0, 0), 0)
      + sim.bytes_allocated(() => { _ = copy demands })
    expect bytes_asked_for(chain, demands, limit) - uncovered <= 2 * limit
  }
}
