import chains { Chain, Demands, Draw, Position, Sampler, Settings }
import random { Rng }
import sim
import ./helpers { chance_of, is_close, results_of }
import ./reference { Corpus }
import ./runs_reference { demands_for, made_up_rules }
import ./samples { any_of_six, chain_of, chain_of_names, even, tangled }

// After each "a" comes another or a "b", so this has one sequence of every length from 2 up.
fn aab() -> Chain<Char> { chain_of(["aab"], Settings { max_context: 1 }) }

test "a huge length is refused, whether or not it's possible" {
  var demands = Demands<Char>.new(1 << 40, 1 << 40)
  demands.start_with(['b'])
  expect Sampler.new(aab(), demands) fails :too_large
  expect Sampler.new(aab(), Demands<Char>.new(1 << 40, 1 << 40)) fails :too_large
}

test "a far position is refused, from either end or from both" {
  start = Position.from_start(1 << 40)
  end = Position.from_end(1 << 40)
  positions: List<Position> = each([start], [end], [start, end])
  var demands = Demands<Char>.new(0, Size.largest())
  for position in positions { demands.restrict(position, ['a']) }
  expect Sampler.new(aab(), demands, memory_limit: 10_000_000) fails :too_large
}

test "the largest demands are refused under the largest limit" {
  var demands = Demands<Char>.new(each(0, Size.largest()), Size.largest())
  far = Size.largest() - 1
  demands.restrict(each(Position.from_start(far), Position.from_end(far)), ['a'])
  expect Sampler.new(aab(), demands, memory_limit: Size.largest()) fails :too_large
}

test "long demands are weighed if the limit allows it" {
  var demands = Demands<Char>.new(1000, 1000), rng = random.new(each(0..3))
  expect Sampler.new(aab(), demands, memory_limit: 10_000) fails :too_large

  draw = Sampler.new(aab(), demands, memory_limit: 1_000_000).draw(edit rng)
  expect draw.symbols == List.filled(999, 'a') + ['b'] and draw.probability.to_float() == 1.0
  expect draw.model_probability.to_float() == F64(0.5).powi(999)
  expect "{draw.model_probability}" == "1.86653e-301"

  demands.start_with(['b'])
  expect Sampler.new(aab(), demands, memory_limit: 1_000_000) fails :no_sequence
}

test "the refusals that need no weighing come first, under any limit" {
  limit = each(0, 1_000_000_000)
  var huge = Demands<Char>.new(1 << 40, 1 << 40)
  expect Sampler.new(chain_of([]), huge, limit) fails :no_examples
  expect Sampler.new(aab(), Demands<Char>.new(5, 4), limit) fails :no_length
  expect Sampler.new(chain_of(["ab"]), huge, limit) fails :no_sequence
  huge.start_with(['z'])
  expect Sampler.new(aab(), huge, limit) fails :no_symbol(:from_start(0))
}

test "a limit of 0 leaves no room for any weighing" {
  expect Sampler.new(aab(), Demands<Char>.new(2, 3), memory_limit: 0) fails :too_large
}

// Half of these are below 2^12, and the rest are of any magnitude.
fn any_size(edit rng: Rng) -> Size {
  bits = rng.below(if rng.below(2) == 0 { 13 } else { 57 })
  rng.below(1 << bits)
}

// Makes up lengths and positions of any size. The positions allow every letter.
fn any_demands(edit rng: Rng) -> Demands<Char> {
  min_length = any_size(edit rng)
  max_length = if rng.below(2) == 0 {
    Size.largest()
  } else {
    min_length.plus_capped(any_size(edit rng))
  }

  var demands = Demands<Char>.new(min_length, max_length)
  letters = "abcdefghijklmnopqrstuvwxyz".char_list()
  if rng.below(2) == 0 { demands.restrict(:from_start(any_size(edit rng)), letters) }
  if rng.below(2) == 0 { demands.restrict(:from_end(any_size(edit rng)), letters) }
  demands
}

// This includes what was freed again, so it's no less than the most that was held at once.
fn bytes_asked_for(chain: Chain<Char>, demands: Demands<Char>, limit: Size) -> Int {
  sim.bytes_allocated(() => {
    _ = Sampler.new(chain, demands, memory_limit: limit) catch _ { return }
  })
}

test "whatever the lengths and positions, weighing holds at most twice the limit" (seed: u64) {
  var rng = random.new(seed)
  chain = Corpus.made_up(edit rng, longest_context: 3).chain()
  for _ in 0..10 {
    demands = any_demands(edit rng)
    limit = rng.below(1 << rng.below(21))

    // The limit doesn't cover the sampler's own form of the chain and the demands.
    uncovered = bytes_asked_for(chain, Demands<Char>.new(0, 0), 0)
      + sim.bytes_allocated(() => { _ = copy demands })
    expect bytes_asked_for(chain, demands, limit) - uncovered <= 2 * limit
  }
}

test "two far positions are refused at once, however many places lie between them" {
  far = 1 << 40
  var demands = Demands<Char>.new(0, far + 2)
  demands.restrict(:from_start(far), ['a'])
  demands.restrict(:from_end(far), ['b'])
  expect Sampler.new(aab(), demands) fails :too_large
}

test "a long start and a long ending take less than a copy of the demands to refuse" {
  var demands = Demands<Char>.new(0, each(2000, 2001, 4000))
  demands.start_with("a".repeat(2000).char_list())
  demands.end_with("b".repeat(2000).char_list())
  expect bytes_asked_for(aab(), demands, 100) <= sim.bytes_allocated(() => { _ = copy demands })
}

test "the refusals that need no weighing don't look at runs, and still come first" {
  limit = each(0, 1_000_000_000)
  var huge = Demands<Char>.new(1 << 40, 1 << 40), backward = Demands<Char>.new(5, 4)
  huge.require_run(['z'])
  huge.bar_run([])
  backward.require_run(['z'])
  expect Sampler.new(chain_of([]), huge, limit) fails :no_examples
  expect Sampler.new(aab(), backward, limit) fails :no_length
  expect Sampler.new(chain_of(["ab"]), huge, limit) fails :no_sequence
  huge.start_with(['z'])
  expect Sampler.new(aab(), huge, limit) fails :no_symbol(:from_start(0))
}

test "with demands on runs, a limit either refuses them or changes nothing" (seed: u64) {
  var rng = random.new(seed), was_enough = false
  chain = tangled().chain()
  demands = demands_for(any_of_six, made_up_rules(edit rng))
  ample = Sampler.new(chain, demands) catch _ { return }
  for bits in 0..24 {
    sampler = Sampler.new(chain, demands, (1 << bits) + rng.below(1 << bits)) catch reason {
      expect reason == :too_large and not was_enough
      continue
    }

    was_enough = true
    var same_rng = copy rng
    expect sampler.draw(edit rng) == ample.draw(edit same_rng)
  }

  expect was_enough
}

test "demands take no more memory for a long copying limit than for a short one" {
  chain = chain_of(["abcdefghij".repeat(200)])
  var demands = Demands<Char>.new(0, Size.largest())
  longest = each(0, 5, 1000)
  expect sim.bytes_allocated(() => demands.limit_copying(chain, longest)) <= 2 * 4 * 2000
  expect sim.bytes_allocated(() => demands.limit_copying(chain, longest)) == 0
}

test "a demand that the lengths already meet takes none of the limit" {
  long = "a".repeat(500) + "b"
  chain = chain_of([long], Settings { max_context: 1 })
  var demands = Demands<Char>.new(2, 9)
  demands.bar_run(long.char_list())
  demands.require_run([])
  demands.rule_out(['a'])
  demands.rule_out_examples(chain)
  demands.limit_copying(chain, each(9, 400, Size.largest()))

  // This is the count for the lengths alone: an ending, 10 places and the one past them.
  count = 48 + 2 * (96 + 16 * 3) + 10 * (96 + 16 * 3 + 2)
  expect Sampler.new(chain, Demands<Char>.new(2, 9), count - 1) fails :too_large
  expect Sampler.new(chain, demands, count) succeeds
}

test "required runs only cost what a sequence can come to within the maximum length" {
  alphabet = List.filled_by(40, symbol => symbol)
  var chain = Chain<Int>.new(Settings { max_context: 0 })
  var short = Demands<Int>.new(0, 2), long = Demands<Int>.new(0, 1000)
  chain.learn(alphabet)
  for symbol in alphabet {
    short.require_run([symbol])
    long.require_run([symbol])
  }

  expect Sampler.new(chain, short, memory_limit: 1_000_000) fails :no_sequence
  expect Sampler.new(chain, long, memory_limit: 1_000_000) fails :too_large
}

test "what one required run has freed doesn't count against the next" {
  example = List.filled_by(100, symbol => symbol)
  var chain = Chain<Int>.new(), demands = Demands<Int>.new(0, 100), rng = random.new(1)
  chain.learn(example)
  for at in 0..99 { demands.require_run(example[at..at + 2]) }
  expect Sampler.new(chain, demands, memory_limit: 250_000).draw(edit rng).symbols == example
}

fn hundred_draws(sampler: Sampler<Char>) -> List<Draw<Char>> {
  var rng = random.new(1)
  List.filled_by(100, _ => sampler.draw(edit rng))
}

test "names of any length take only the memory that they really need" {
  demands = Demands<Char>.new(0, Size.largest())
  expect Sampler.new(chain_of_names(), demands, memory_limit: 10_000_000) succeeds
  expect Sampler.new(chain_of_names(), demands, memory_limit: 100_000) fails :too_large
}

test "new names of any length are still cheap, with runs barred and required" {
  chain = chain_of_names()
  var demands = Demands<Char>.new(0, Size.largest())
  demands.rule_out_examples(chain)
  demands.limit_copying(chain, 5)
  demands.bar_run("ss".char_list())
  demands.require_run("el".char_list())
  sampler = Sampler.new(chain, demands, memory_limit: 10_000_000)
  for draw in hundred_draws(sampler) { expect demands.are_met_by(draw.symbols) }
}

test "a small limit doesn't change which names are drawn" {
  demands = Demands<Char>.new(5, 9)
  sampler = Sampler.new(chain_of_names(), demands, memory_limit: 100_000)
  draws = hundred_draws(sampler)
  expect "{sampler.probability_of_demands()}" == "0.65362"
  expect draws == hundred_draws(Sampler.new(chain_of_names(), demands))

  // These were recorded from the version that had no limit.
  expect draws[..3].map(draw => draw.symbols)
    == ["marina", "gdelinda", "amalia"].map(name => name.char_list())
  expect draws[..3].map(draw => "{draw.probability}") == ["0.0152233", "9.51456e-05", "0.000487926"]
}

test "the default limit allows a name of 100,000 letters, but not of a million" {
  set_time_limit(120s)
  chain = chain_of_names()
  long = Demands<Char>.new(100_000, 100_000)
  expect "{Sampler.new(chain, long).probability_of_demands()}" == "1.55931e-15663"
  expect Sampler.new(chain, long, memory_limit: 100_000_000) fails :too_large
  for length in [1_000_000, 1_000_000_000_000] {
    expect Sampler.new(chain, Demands<Char>.new(length, length)) fails :too_large
  }
}

test "a start and an ending that clash at some lengths need just the limit that was recorded" {
  var demands = Demands<Char>.new(0, 6)
  demands.start_with("aba".char_list())
  demands.end_with("aba".char_list())
  expect is_close(chance_of(even(), demands), 31.0 / 2187.0)
  expect results_of(even(), demands) == ["aba 0.870968", "abaaba 0.0322581", "ababa 0.0967742"]
  expect Sampler.new(even(), demands, memory_limit: 2122) succeeds
  expect Sampler.new(even(), demands, memory_limit: 2121) fails :too_large
}

test "barring, requiring and ruling out together need just the limit that was recorded" {
  var demands = Demands<Char>.new(0, 4)
  demands.bar_run(['a', 'a'])
  demands.require_run(['a', 'b'])
  demands.require_run(['b', 'a'])
  demands.rule_out("aba".char_list())
  expect is_close(chance_of(even(), demands), 8.0 / 243.0)
  expect results_of(even(), demands)
    == ["abab 0.125", "abba 0.125", "bab 0.375", "baba 0.125", "babb 0.125", "bbab 0.125"]
  expect Sampler.new(even(), demands, memory_limit: 4320) succeeds
  expect Sampler.new(even(), demands, memory_limit: 4319) fails :too_large
}
