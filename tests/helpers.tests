// Ways to look at what the package draws, which the tests of several subjects share.

import chains { Chain, Demands, Sampler }
import math
import random
import ./reference { Letter }

// The tolerance is relative, so only 0 is close to 0.
pub fn is_close(actual: F64, expected: F64) -> Bool {
  (actual - expected).abs() <= expected * 1e-12
}

pub fn chance_of<Symbol: Key + Copy + Owned>(
  chain: Chain<Symbol>,
  demands: Demands<Symbol>,
) -> F64 {
  Sampler.new(chain, demands).probability_of_demands().to_float()
}

// Returns each word that comes up in many draws, with its probability, in alphabetical order.
pub fn results_of(chain: Chain<Char>, demands: Demands<Char>) -> List<Text> {
  sampler = Sampler.new(chain, demands)
  var rng = random.new(1), results = Set<Text>()
  for _ in 0..2000 {
    draw = sampler.draw(edit rng)
    expect draw.model_probability == chain.probability(draw.symbols)
    results.add("{draw.symbols.map(letter => "{letter}").join("")} {draw.probability}")
  }

  results.keys().sorted()
}

// Expects that only valid sequences are drawn, each with the probability that the plain version
// gives it, and about that often. Returns how many sequences are valid.
pub fn check_draws_among(
  valid: Map<List<Letter>, F64>,
  chain: Chain<Letter>,
  demands: Demands<Letter>,
  draws: Int,
) -> Int {
  total = math.sum(valid.values())
  sampler = Sampler.new(chain, demands) catch _ {
    expect valid.is_empty()
    return 0
  }

  var rng = random.new(1), tally = Map<List<Letter>, Int>()
  for _ in 0..draws {
    draw = sampler.draw(edit rng)
    expect valid.has(draw.symbols)
    expect is_close(draw.model_probability.to_float(), valid[draw.symbols])
    expect is_close(draw.probability.to_float(), valid[draw.symbols] / total)
    tally.increment(draw.symbols)
  }

  // A fair tally is this far out less than once in a billion times.
  for sequence, probability in valid {
    expected = F64(draws) * probability / total
    expect F64(tally.get(sequence) else 0).is_near(expected, 6.0 * expected.sqrt() + 6.0)
  }

  valid.size
}
