// Compares a chain that has a window with a plain list, whose latest examples are learned afresh.

import chains { Chain, Demands, NotLearned, Sampler, Settings }
import random
import ./helpers { chance_of, is_close }
import ./reference { Letter, Reference, Small, sequences_up_to }

// With so few, the same example is often learned again or forgotten.
type Example = List<Letter> where it.size <= 2
type Step = learn(Example) | forget(Example) | forget_held(u8)

fn expect_same_odds(chain: Chain<Letter>, reference: Reference) {
  plain = reference.chain()
  expect chain.is_empty() == reference.examples.is_empty()

  var chance_of_new = 0.0
  for sequence in sequences_up_to(2) {
    times = reference.examples.count(example => example == sequence)
    expect chain.times_learned(sequence) == times
    expect chain.probability(sequence) == plain.probability(sequence)
    expect chain.evidence(sequence, none) == plain.evidence(sequence, none)
    expect Letter.all.all(next => chain.evidence(sequence, next) == plain.evidence(sequence, next))
    if times == 0 { chance_of_new += reference.probability(sequence) }
  }

  var demands = Demands<Letter>.new(0, 2)
  demands.rule_out_examples(chain)
  if reference.examples.is_empty() {
    expect Sampler.new(chain, demands) fails :no_examples
  } else if chance_of_new == 0.0 {
    expect Sampler.new(chain, demands) fails :no_sequence
  } else {
    expect is_close(chance_of(chain, demands), chance_of_new)
  }
}

test "whatever is learned and forgotten, a chain has the odds of its latest examples" (
  window: Small,
  max_context: Small,
  min_evidence: Small,
  min_context: Small,
  steps: List<Step>,
) {
  var chain = Chain<Letter>.new(Settings { max_context, min_evidence, min_context, window })
  var newest_first = List<List<Letter>>()
  for step in steps {
    example: List<Letter> = match step {
      :learn(given) | :forget(given) => given
      :forget_held(_) if newest_first.is_empty() => []
      :forget_held(pick) => newest_first[Int(pick) % newest_first.size]
    }

    if step is :learn(_) {
      chain.learn(example)
      newest_first.insert(0, example)
    } else if newest_first.find(example) is some(at) {
      chain.forget(example)
      newest_first.remove(at)
    } else {
      expect chain.forget(example) fails NotLearned {}
    }

    examples = newest_first.first_items(window)
    expect_same_odds(chain, Reference { examples, max_context, min_evidence, min_context })
  }
}

// Takes the steps, and returns the chain with the examples that it should hold, oldest first.
fn chain_after(steps: [Step], window: Small) -> (Chain<Letter>, List<List<Letter>>) {
  var chain = Chain<Letter>.new(Settings { window }), held = List<List<Letter>>()
  for step in steps {
    if step is :learn(example) {
      chain.learn(example)
      held.push(example)
    } else if step is :forget(example) and held.find_last(example) is some(at) {
      chain.forget(example)
      held.remove(at)
    }
  }

  (chain, held)
}

test "chains with a window are equal just when they hold the same examples in the same order" (
  window: Small,
  steps: List<Step>,
  seed: u64,
) {
  var others = copy steps, rng = random.new(seed)
  rng.shuffle(edit others)
  (chain, held) = chain_after(steps, window)
  for other_steps in [others, held.map(example => Step.learn(example)), steps.first_items(3)] {
    (other, other_held) = chain_after(other_steps, window)
    expect (chain == other) == (held == other_held)
  }
}
