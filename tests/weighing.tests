import chains { Demands, Impossible, Position, Sampler, Settings }
import math
import random
import ./helpers { is_close }
import ./reference { Corpus, Reference, Wishes }
import ./samples { chain_of }

test "demands are refused just when nothing meets them, and otherwise weigh what their sequences do" (
  plain: Reference,
  wishes: Wishes,
) {
  valid = plain.valid_sequences(wishes)
  sampler = Sampler.new(plain.chain(), wishes.demands()) catch _ {
    expect valid.is_empty()
    return
  }

  expect not valid.is_empty()
  expect is_close(sampler.probability_of_demands().to_float(), math.sum(valid.values()))
}

test "a refusal says why" {
  chain = chain_of(["ab", "ba"], Settings { min_evidence: 1 })
  var demands = Demands<Char>.new(2, 4)
  expect Sampler.new(chain_of([]), demands) fails :no_examples
  expect Sampler.new(chain, Demands<Char>.new(3, 2)) fails :no_length
  expect Sampler.new(chain, Demands<Char>.new(3, 9)) fails :no_sequence

  demands.end_with(['a', 'a'])
  expect Sampler.new(chain, demands) fails :no_sequence
  demands.restrict(:from_start(1), ['z'])
  expect Sampler.new(chain, demands) fails :no_symbol(:from_start(1))
  demands.restrict(:from_end(each(4, Size.largest())), ['a'])
  expect Sampler.new(chain, demands) fails :no_length
}

test "a refusal gives the first reason that's true" (plain: Reference, wishes: Wishes) {
  longest = wishes.min_length + wishes.extra_length
  learned = plain.examples.flatten()
  barren = wishes.list.filter(wish => not learned.any(letter => wishes.allow(wish, letter)))
  _ = Sampler.new(plain.chain(), wishes.demands()) catch reason {
    if plain.examples.is_empty() {
      expect reason == :no_examples
    } else if wishes.list.any(wish => wish.offset >= longest) {
      expect reason == :no_length
    } else if barren.is_empty() {
      expect reason == :no_sequence
    } else {
      expect barren.any(wish => reason == :no_symbol(wish.position()))
    }

    return
  }
}

fn wording(reason: Impossible) -> Text { "{reason}" }

test wording {
  :no_examples               => "the chain has no examples"
  :no_length                 => "the range of lengths is empty, or too short for a restricted position"
  :no_symbol(:from_start(2)) => "no learned symbol is allowed at position 2 from the start"
  :no_symbol(:from_end(3))   => "no learned symbol is allowed at position 3 from the end"
  :no_sequence               => "no sequence that the chain can produce meets the demands"
  :too_large                 => "weighing the demands needs more memory than the limit allows"
}

test "a position that allows nothing is reported" {
  var demands = Demands<Char>.new(1, 4)
  demands.restrict(:from_end(0), [])
  expect Sampler.new(chain_of(["a"]), demands) fails :no_symbol(:from_end(0))
}

test "demands that are too unlikely for a float aren't taken for impossible" {
  // Each "a" is followed by another once in ten times, while the "b"s go on far more readily.
  chain = chain_of(["a", "a", "a", "a", "a", "a", "a", "a", "aa", "b".repeat(100)], Settings {
    max_context: 1,
  })

  var demands = Demands<Char>.new(2000, 2000)
  demands.start_with(['a'])
  expect "{Sampler.new(chain, demands).probability_of_demands()}" == "8.1e-2000"
}

test "the maximum length may be as large as a Size can be" {
  // After each "a" come "a", "b" and the end, equally often. So half of all sequences end in "b".
  chain = chain_of(["aab", "a"], Settings { max_context: 1 })
  max_length = each(1000, 1 << 32, Size.largest())
  var demands = Demands<Char>.new(0, max_length), rng = random.new(1)
  expect is_close(Sampler.new(chain, demands).probability_of_demands().to_float(), 1.0)

  demands.end_with(['b'])
  demands.restrict(:from_start(2), ['a'])
  sampler = Sampler.new(chain, demands)
  expect is_close(sampler.probability_of_demands().to_float(), 1.0 / 18.0)
  for _ in 0..100 { expect demands.are_met_by(sampler.draw(edit rng).symbols) }

  demands.end_with(['b', 'b'])
  expect Sampler.new(chain, demands) fails :no_sequence
}

test "a length or a position far beyond what the chain can produce is refused" {
  chain = chain_of(["ab"])
  far = each(1 << 40, Size.largest() - 1)
  expect Sampler.new(chain, Demands<Char>.new(far, far)) fails :no_sequence

  var demands = Demands<Char>.new(0, Size.largest())
  demands.restrict(:from_start(far), ['a'])
  expect Sampler.new(chain, demands) fails :no_sequence
}

test "if a chain can't produce some length or more, any demand for more is refused" (
  seed: u64,
  beyond: Size,
) {
  var rng = random.new(seed)
  chain = Corpus.made_up(edit rng, longest_context: 20).chain()
  near = rng.below(100)
  far = min(near + beyond, Size.largest() - 1)
  _ = Sampler.new(chain, Demands<Char>.new(near, Size.largest())) catch _ {
    expect Sampler.new(chain, Demands<Char>.new(far, Size.largest())) fails :no_sequence
    for position in [Position.from_start(far), Position.from_end(far)] {
      var demands = Demands<Char>.new(0, Size.largest())
      demands.restrict(position, "abcdefghijklmnopqrstuvwxyz".char_list())
      expect Sampler.new(chain, demands) fails :no_sequence | :no_symbol(_)
    }

    return
  }
}

test "with no demands and no real maximum, the model's sequences add up to 1" (seed: u64) {
  var rng = random.new(seed)
  chain = Corpus.made_up(edit rng, longest_context: 4).chain()
  sampler = Sampler.new(chain, Demands<Char>.new(0, Size.largest()))
  expect is_close(sampler.probability_of_demands().to_float(), 1.0)
}
