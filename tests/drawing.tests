import chains { Chain, Demands, Sampler, Settings }
import random
import ./helpers { chance_of, check_draws_among, is_close, results_of }
import ./learning { learned }
import ./long_reference { long_case }
import ./reference { Letter, Reference, Wish, Wishes }
import ./samples { chain_of, tangled }

fn check_draws(plain: Reference, wishes: Wishes, draws: Int) -> Int {
  check_draws_among(plain.valid_sequences(wishes), plain.chain(), wishes.demands(), draws)
}

test "draws follow the plain version, whatever the examples" (plain: Reference, wishes: Wishes) {
  _ = check_draws(plain, wishes, 300)
}

test "draws follow the plain version, however the positions from each end overlap" {
  first = Wish { from_end: false, offset: each(0..3), barred: :a }
  last = Wish { from_end: true, offset: each(0..3), barred: :b }
  (min_length, extra_length) = each((0, 4), (2, 4), (3, 0), (4, 2))
  wishes = Wishes { min_length, extra_length, list: [first, last] }
  expect check_draws(tangled(), wishes, 1000) > 1
}

test "draws follow the plain version if the positions clash at one of the lengths" {
  from_start = each(0..3)
  list: List<Wish> = [
    Wish { from_end: false, offset: from_start, barred: :a },
    Wish { from_end: false, offset: from_start, barred: :c },
    Wish { from_end: true, offset: each(0..3), barred: :b },
  ]
  expect check_draws(tangled(), Wishes { min_length: 2, extra_length: 4, list }, 1000) > 1
}

test "a great many draws keep the sequences' relative probabilities" {
  list: List<Wish> = each(
    [],
    [
      Wish { from_end: true, offset: 0, barred: :b },
      Wish { from_end: false, offset: 1, barred: :c },
    ],
  )
  expect check_draws(tangled(), Wishes { min_length: 0, extra_length: 4, list }, 100_000) > 10
}

test "long draws from many letters report the plain version's probabilities" (seed: u64) {
  var rng = random.new(seed)
  (corpus, pattern) = long_case(edit rng)
  sampler = Sampler.new(corpus.chain(), pattern.demands())
  total = pattern.probability(corpus)
  expect is_close(sampler.probability_of_demands().to_float(), total)
  for _ in 0..3 {
    draw = sampler.draw(edit rng)
    probability = corpus.probability(draw.symbols.map(letter => "{letter}").join(""))
    expect is_close(draw.model_probability.to_float(), probability)
    expect is_close(draw.probability.to_float(), probability / total)
  }
}

test "a demand on the ending changes the odds of the first step" {
  // Most sequences start with "a", but only one of those ends with "z", as all of the "b"s do.
  chain = chain_of(["ay", "ay", "ay", "ay", "az", "bz", "bz", "bz"])
  var demands = Demands<Char>.new(0, 5), rng = random.new(each(0..20))
  demands.end_with(['z'])
  sampler = Sampler.new(chain, demands)
  draw = sampler.draw(edit rng)
  expect "{sampler.probability_of_demands()}" == "0.5"
  expect (draw.symbols, "{draw.probability}") is (['a', 'z'], "0.25") | (['b', 'z'], "0.75")
}

test "a long draw reports a probability that's too small for a float" {
  chain = chain_of(["aabba"], Settings { max_context: 1 })
  var demands = Demands<Char>.new(5000, 5000), rng = random.new(1)
  demands.restrict(:from_start(2500), ['b'])
  demands.end_with(['b', 'b', 'a'])
  sampler = Sampler.new(chain, demands)
  draw = sampler.draw(edit rng)
  expect demands.are_met_by(draw.symbols)
  expect draw.model_probability == chain.probability(draw.symbols)
  expect draw.probability.to_float() == 0.0 and draw.probability.ln().is_finite()
}

test "learning an example and forgetting it again leaves a seed's draws as they were" (
  extra: List<Letter>,
) {
  var chain = tangled().chain()
  before = ten_draws(chain)
  chain.learn(extra)
  chain.forget(extra)
  expect ten_draws(chain) == before
}

fn ten_draws(chain: Chain<Letter>) -> List<List<Letter>> {
  sampler = Sampler.new(chain, Demands<Letter>.new(0, 9))
  var rng = random.new(1)
  List.filled_by(10, _ => sampler.draw(edit rng).symbols)
}

test "a sampler isn't affected by later changes to its chain or its demands" {
  var chain = chain_of(["ab"]), demands = Demands<Char>.new(0, 9), rng = random.new(1)
  sampler = Sampler.new(chain, demands)
  chain.forget(['a', 'b'])
  chain.learn(['c'])
  demands.end_with(['c'])
  expect sampler.draw(edit rng).symbols == ['a', 'b'] and sampler.demands.are_met_by(['a', 'b'])
  expect Sampler.new(chain, demands).draw(edit rng).symbols == ['c']
}

data Note { pitch: Int, tie: Bool? }

test "a symbol can be a record, or an optional" {
  tune = [Note { pitch: 60, tie: none }, Note { pitch: 62, tie: true }]
  var notes = Chain<Note>.new(), beats = Chain<Int?>.new(), rng = random.new(1)
  notes.learn(tune)
  beats.learn([1, none, 2])
  expect Sampler.new(notes, Demands<Note>.new(0, 9)).draw(edit rng).symbols == tune
  expect Sampler.new(beats, Demands<Int?>.new(0, 9)).draw(edit rng).symbols == [1, none, 2]
}

test "by default, a result starts, ends and pairs its symbols only as some example did" (
  examples: List<List<Letter>>,
) {
  if examples.is_empty() { return }
  var rng = random.new(1)
  sampler = Sampler.new(learned(examples), Demands<Letter>.new(0, examples[0].size + 5))
  for _ in 0..20 {
    drawn = sampler.draw(edit rng).symbols
    expect examples.any(example => example.first() == drawn.first())
    expect examples.any(example => example.last() == drawn.last())
    for at in 1..drawn.size {
      expect examples.any(example => has_pair(example, drawn[at - 1..at + 1]))
    }
  }
}

fn has_pair(example: [Letter], pair: [Letter]) -> Bool {
  for at in 1..example.size {
    if example[at - 1..at + 1] == pair { return true }
  }

  false
}

test "choices are still fair where every weight is too small for a float" {
  // The first symbol is "x" three times in four, and either is followed by the same long run.
  chain = chain_of(["xaa", "xa", "xa", "ya"], Settings { max_context: 1 })
  sampler = Sampler.new(chain, Demands<Char>.new(600, 600))
  expect sampler.probability_of_demands().to_float() == 0.0

  var rng = random.new(1), xs = 0
  for _ in 0..1000 { xs += Int(sampler.draw(edit rng).symbols[0] == 'x') }
  expect 700 < xs < 800
}

test "an empty start and ending allow the empty sequence, but a restricted position doesn't" {
  chain = chain_of(["", "ab"])
  var demands = Demands<Char>.new(0, 2)
  demands.start_with([])
  demands.end_with([])
  expect chance_of(chain, demands) == 1.0 and results_of(chain, demands) == [" 0.5", "ab 0.5"]

  demands.restrict(:from_start(0), ['a', 'z'])
  expect chance_of(chain, demands) == 0.5 and results_of(chain, demands) == ["ab 1"]
}
