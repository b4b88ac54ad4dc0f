// Laws about several calls. This file is only here for its proofs, and users can't import it.

import random { Rng }
import ./src/demands { Demands }
import ./src/model {
  Chain, Settings, counts_add_up, same_examples_same_chain, same_examples_same_odds,
}
import ./src/probability { quotient_of }
import ./src/runs { occurs_in, shared_run_passes_limit }
import ./src/sampler { Sampler }

// An example that was just learned can always be forgotten, which leaves the chain as it was, even
// if it had pushed another out of the window.
pub fn learn_then_forget(edit chain: Chain<Int>, example: [Int]) {
  claim succeeds and chain == old chain

  chain.learn(example)
  chain.forget(example)
  proof same_examples_same_chain(chain, old chain)
}

// With no window, nothing is brought back, so forgetting can't even overflow a count.
pub fn forget_with_no_window(edit chain: Chain<Int>, example: [Int]) {
  proved require chain.settings.window is none
  claim never panics

  chain.forget(example)
}

// Of all that a chain has learned, just the latest examples count, as many as there's room for.
pub fn learn_all(settings: Settings, examples: [List<Int>]) -> Chain<Int> {
  claim result.settings == settings
  claim every example: List<Int> {
    result.times_learned(example)
      == examples.last_items(settings.window else examples.size).count_of(example)
  }

  var chain = Chain<Int>.new(settings)
  for at, next in examples {
    invariant chain.settings == settings
    invariant if settings.window is none {
      every example: List<Int> {
        chain.times_learned(example) == examples[..at].count_of(example)
      }
    } else {
      chain.held_in_order() == examples[..at]
    }

    chain.learn(next)
  }

  chain
}

// Whatever it has learned and forgotten, a chain with a window has the same evidence and odds as
// one without, which has learned only the latest examples that it holds.
pub fn matches_its_latest(
  chain: Chain<Int>,
  latest: [List<Int>],
  sequence: [Int],
  next: Int?,
) -> ProofOnly<Bool> {
  proved require chain.settings.window is some(window)
    and latest == chain.held_in_order().last_items(window)
  claim result

  plain = learn_all(Settings { ..chain.settings, window: none }, latest)
  proof same_examples_same_odds(chain, plain, sequence)
  is_same = chain.is_empty() == plain.is_empty()
    and chain.evidence(sequence, next) == plain.evidence(sequence, next)
  odds = chain.probability(sequence)
  plain_odds = plain.probability(sequence)
  proof_only(is_same and identical(odds, plain_odds))
}

// After any beginning, the counts of the end and of each symbol add up to each one's total. So a
// step's probabilities add up to 1 before they're rounded.
pub fn counts_make_the_total(
  chain: Chain<Int>,
  beginning: [Int],
  alphabet: [Int],
  next: Int?,
) -> Bool {
  proved require chain.is_alphabet(alphabet)
  claim result

  var sum = chain.evidence(beginning, none).count
  for symbol in alphabet { sum += chain.evidence(beginning, symbol).count }

  proof counts_add_up(chain, beginning, alphabet)
  sum == chain.evidence(beginning, next).total
}

// Unless the demands are too large, either they're refused and nothing could meet them, or a draw
// meets them.
pub fn weigh_then_draw(chain: Chain<Int>, demands: Demands<Int>, edit rng: Rng) -> List<Int>? {
  claim if fails {
    fails :too_large
  } else if result is some(drawn) {
    demands.hold_for(drawn) and chain.permits(drawn)
  } else {
    every sequence: List<Int> { not (demands.hold_for(sequence) and chain.permits(sequence)) }
  }

  sampler = Sampler.new(chain, demands) catch reason {
    if reason is :too_large { fail reason }
    return none
  }

  sampler.draw(edit rng).symbols
}

// The same holds where each symbol is a list. A user whose claims rely on ours proves them again
// for their own symbols, and lists are the hardest, since a proof's lists have no limits.
pub fn weigh_then_draw_lists(
  chain: Chain<List<Int>>,
  demands: Demands<List<Int>>,
  edit rng: Rng,
) -> List<List<Int>>? {
  claim if fails {
    fails :too_large
  } else if result is some(drawn) {
    demands.hold_for(drawn) and chain.permits(drawn)
  } else {
    every sequence: List<List<Int>> { not (demands.hold_for(sequence) and chain.permits(sequence)) }
  }

  sampler = Sampler.new(chain, demands) catch reason {
    if reason is :too_large { fail reason }
    return none
  }

  sampler.draw(edit rng).symbols
}

// A draw reports just what the chain says of its sequence, and divides that by the probability of
// the demands.
pub fn draw_then_score(chain: Chain<Int>, demands: Demands<Int>, edit rng: Rng) -> ProofOnly<Bool> {
  claim if succeeds { result }

  sampler = Sampler.new(chain, demands)
  draw = sampler.draw(edit rng)
  score = chain.probability(draw.symbols)
  total = sampler.probability_of_demands()
  proof_only(
    identical(draw.model_probability, score)
      and identical(draw.probability, quotient_of(score, total))
  )
}

// No draw has a barred run, lacks a required one, is ruled out or copies too much, whatever else is
// demanded. `source` needn't be the chain that's drawn from.
pub fn demand_then_draw(
  chain: Chain<Int>,
  source: Chain<Int>,
  take demands: Demands<Int>,
  rude: [Int],
  wanted: [Int],
  used: [Int],
  longest: Size,
  edit rng: Rng,
) -> List<Int> {
  claim if succeeds {
    every at in 0..result.size + 1 { not rude.is_prefix_of(result[at..]) }
  }

  claim if succeeds {
    any at in 0..result.size + 1 { wanted.is_prefix_of(result[at..]) }
  }

  claim if succeeds { result != used and source.times_learned(result) == 0 }
  claim if succeeds {
    every example: List<Int> {
      every run: List<Int> {
        if source.times_learned(example) > 0
            and occurs_in(run, example)
            and occurs_in(run, result) {
          run.size <= longest
        }
      }
    }
  }

  demands.bar_run(rude)
  demands.require_run(wanted)
  demands.rule_out(used)
  demands.rule_out_examples(source)
  demands.limit_copying(source, longest)
  drawn = Sampler.new(chain, demands).draw(edit rng).symbols

  prove every example: List<Int> {
    every run: List<Int> {
      if source.times_learned(example) > 0 and occurs_in(run, example) and occurs_in(run, drawn) {
        run.size <= longest
      }
    }
  } by {
    if run.size > longest { shared_run_passes_limit(drawn, example, run, longest) }
  }

  drawn
}
