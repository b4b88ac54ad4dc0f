// Compares a chain that has a window with a plain list, whose latest examples are learned afresh.

import chains { Chain, Demands, Sampler, Settings }
import random
import ./helpers { chance_of, is_close }
import ./reference { Letter, Reference, Small, sequences_up_to }
import ./steps { Replay, ShortStep, replayed }

fn expect_same_odds(chain: Chain<Letter>, reference: Reference) {
  plain = reference.chain()
  expect chain.is_empty() == reference.examples.is_empty()

  var chance_of_new = 0.0
  for sequence in sequences_up_to(2) {
    times = reference.examples.count(example => example == sequence)
    expect chain.times_learned(sequence) == times
    expect chain.probability(sequence) == plain.probability(sequence)
    expect chain.evidence(sequence, none) == plain.evidence(sequence, none)
    expect Letter.all.all(next => chain.evidence(sequence, next) == plain.evidence(sequence, next))
    if times == 0 { chance_of_new += reference.probability(sequence) }
  }

  var demands = Demands<Letter>.new(0, 2)
  demands.rule_out_examples(chain)
  if reference.examples.is_empty() {
    expect Sampler.new(chain, demands) fails :no_examples
  } else if chance_of_new == 0.0 {
    expect Sampler.new(chain, demands) fails :no_sequence
  } else {
    expect is_close(chance_of(chain, demands), chance_of_new)
  }
}

test "whatever is learned and forgotten, a chain has the odds of its latest examples" (
  window: Small,
  max_context: Small,
  min_evidence: Small,
  min_context: Small,
  steps: List<ShortStep>,
) {
  settings = Settings { max_context, min_evidence, min_context, window }
  var replay = Replay { chain: Chain<Letter>.new(settings) }
  for step in steps {
    replay.follow(step)
    examples = replay.held.last_items(window).reversed()
    expect_same_odds(replay.chain, Reference { examples, max_context, min_evidence, min_context })
  }
}

test "chains with a window are equal just when they hold the same examples in the same order" (
  window: Small,
  steps: List<ShortStep>,
  seed: u64,
) {
  var others = copy steps, rng = random.new(seed)
  rng.shuffle(edit others)
  Replay { chain, held } = replayed(steps, Settings { window })
  learnings: List<ShortStep> = held.map(example => :learn(example))
  for other_steps in [others, learnings, steps.first_items(3)] {
    other = replayed(other_steps, Settings { window })
    expect (chain == other.chain) == (held == other.held)
  }
}
