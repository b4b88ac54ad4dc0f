// Jobs of any size, whose work has to grow in proportion to it. Each draws its shape from a seed.
// test/growth.sh counts the work, and the tests here only check the answers.

import chains { Chain, NotLearned, Settings }
import random { Rng }

fn one_of(choices: [Int], edit rng: Rng) -> Int { choices[rng.below(choices.size)] }

// Learns some examples and forgets them all, with refusals and new learnings in between.
fn forgetting(seed: u64, size: Size) {
  var rng = random.new(seed)
  window = one_of([0, 1, 10, size / 2, size, Size.largest()], edit rng)
  variety = one_of([1, 3, size / 4, size], edit rng)
  order = rng.below(5)

  settings = Settings { window, max_context: 0 }
  var chain = Chain<Int>.new(settings)
  var examples: List<List<Int>> = List.filled_by(size, at => [at * variety / size])
  if order == 0 { rng.shuffle(edit examples) }
  for example in examples { chain.learn(example) }

  // These go at random, from the newest, and from the middle. Otherwise it's from the oldest.
  if order == 1 { rng.shuffle(edit examples) }
  if order == 2 { examples.reverse() }
  if order == 3 { examples.rotate_left(size / 2) }
  for example in examples {
    chain.forget(example)
    expect chain.forget([-1]) fails NotLearned {}
    chain.learn([-1])
    chain.forget([-1])
  }

  expect chain == Chain<Int>.new(settings)
}

test "a chain that forgets all that it learned is like new" (seed: u64) { forgetting(seed, 40) }
