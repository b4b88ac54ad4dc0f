import random
import ../tests/long_reference { long_case }
import ../tests/samples { chain_of }
import ./model { Settings }

test "a roll that rounding leaves past every share goes to the last edge that's allowed" {
  var demands = Demands<Char>.new(1, 1)
  demands.restrict(:from_start(0), ['a', 'b'])
  sampler = Sampler.new(chain_of(["a", "b", "c"]), demands)
  expect sampler.next_in_body(0, start, 1.0) is some(edge)
    and sampler.graph.symbols[edge.symbol] == 'b'
}

// A tally can't tell how likely one long sequence is. So these tests measure it: at each step, they
// find what part of all the rolls would have made the same choice.

const roll_count = 1 << 53

fn roll_at(index: Int) -> F64 { F64(index) / F64(roll_count) }

// Returns the last index that gives the same choice, on the way from `inside` to `outside`.
fn last_alike(inside: Int, outside: Int, choice: fn(F64) -> Edge?) -> Int {
  chosen = choice(roll_at(inside))
  var near = inside, far = outside
  while (far - near).abs() > 1 {
    middle = (near + far) / 2
    if choice(roll_at(middle)) == chosen { near = middle } else { far = middle }
  }

  near
}

// Makes a choice by one roll, and adds the logarithm of its odds to `ln`.
fn measure(edit ln: F64, roll: F64, choice: fn(F64) -> Edge?) -> Edge? {
  index = (roll * F64(roll_count)).to_int_clamped(0, roll_count)
  alike = last_alike(index, roll_count, choice) - last_alike(index, -1, choice) + 1
  ln += roll_at(alike).ln()
  choice(roll)
}

// Expects that a draw makes each choice by a roll of its own, and that the odds of those choices
// multiply to the probability that it reports.
fn check_odds(sampler: Sampler<Char>, edit rng: Rng) {
  var rolls = copy rng, symbols = List<Char>(), state = start, ln = 0.0
  draw = sampler.draw(edit rng)

  while measure(edit ln, rolls.float(), roll => sampler.next_in_body(symbols.size, state, roll))
      is some(edge) {
    symbols.push(sampler.graph.symbols[edge.symbol])
    state = edge.target
  }

  ending = sampler.weights.endings.for_length(draw.symbols.size).layers
  for left in reverse 1..ending.size {
    edge = measure(
      edit ln,
      rolls.float(),
      roll => sampler.choose(state, ending[left], ending[left - 1], roll),
    ) else panic("the ending came to a dead end")
    symbols.push(sampler.graph.symbols[edge.symbol])
    state = edge.target
  }

  expect symbols == draw.symbols and rolls.float() == rng.float()
  expect ln.is_near(draw.probability.ln(), 1e-9)
}

test "a draw is as likely as it says" (seed: u64) {
  var rng = random.new(seed)
  (corpus, pattern) = long_case(edit rng)
  check_odds(Sampler.new(corpus.chain(), pattern.demands()), edit rng)
}

test "a draw is as likely as it says, even if that's too small for a float" {
  var demands = Demands<Char>.new(1500, 1600), rng = random.new(each(0..3))
  demands.restrict(:from_start(700), ['c'])
  demands.restrict(:from_end(400), ['a', 'c'])
  sampler =
    Sampler.new(chain_of(["aabcb", "a", "cab", "bacc"], Settings { max_context: 1 }), demands)
  expect sampler.probability_of_demands().ln() < -400.0
  expect sampler.draw(edit rng).probability.to_float() == 0.0
  check_odds(sampler, edit rng)
}
