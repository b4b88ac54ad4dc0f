// Compares the demands on runs with a plain version, which lists every sequence and searches its
// text.

import chains { Demands, Sampler }
import math
import random { Rng }
import ./helpers { check_draws_among, is_close }
import ./learning { learned }
import ./reference { Letter, Reference, Wishes, sequences_up_to, spelled }
import ./samples { any_of_six, tangled }

pub type Rule =
  | bar(List<Letter>)
  | demand(List<Letter>)
  | rule_out(List<Letter>)
  | rule_out_examples(List<List<Letter>>)
  | limit_copying(List<List<Letter>>, Size)

fn made_up_run(edit rng: Rng, longest: Size) -> List<Letter> {
  List.filled_by(rng.below(longest + 1), _ => Letter.all[rng.below(3)])
}

fn made_up_examples(edit rng: Rng) -> List<List<Letter>> {
  List.filled_by(rng.below(5), _ => made_up_run(edit rng, 7))
}

fn made_up_rule(edit rng: Rng) -> Rule {
  match rng.below(5) {
    0 => :bar(made_up_run(edit rng, 3) + made_up_run(edit rng, 3))
    1 => :demand(made_up_run(edit rng, 3))
    2 => :rule_out(made_up_run(edit rng, 4))
    3 => :rule_out_examples(made_up_examples(edit rng))
    else => :limit_copying(made_up_examples(edit rng), rng.below(7))
  }
}

pub fn made_up_rules(edit rng: Rng) -> List<Rule> {
  List.filled_by(rng.below(6), _ => made_up_rule(edit rng))
}

fn Rule.is_met_by(self, word: Str) -> Bool {
  match self {
    :bar(run) => not word.contains(spelled(run))
    :demand(run) => word.contains(spelled(run))
    :rule_out(sequence) => word != spelled(sequence)
    :rule_out_examples(examples) => examples.all(example => word != spelled(example))
    :limit_copying(examples, longest) => {
      examples.all(example => longest_shared(word, spelled(example)) <= longest)
    }
  }
}

pub fn longest_shared(word: Str, example: Str) -> Int {
  var longest = 0
  for from in 0..word.size {
    for to in from..=word.size {
      if example.contains(word[from..to]) { longest = max(longest, to - from) }
    }
  }

  longest
}

fn Rule.add_to(self, edit demands: Demands<Letter>) {
  match self {
    :bar(run) => demands.bar_run(run)
    :demand(run) => demands.require_run(run)
    :rule_out(sequence) => demands.rule_out(sequence)
    :rule_out_examples(examples) => demands.rule_out_examples(learned(examples))
    :limit_copying(examples, longest) => demands.limit_copying(learned(examples), longest)
  }
}

pub fn demands_for(wishes: Wishes, rules: [Rule]) -> Demands<Letter> {
  var demands = wishes.demands()
  for rule in rules { rule.add_to(edit demands) }
  demands
}

fn meets_all(sequence: [Letter], rules: [Rule]) -> Bool {
  rules.all(rule => rule.is_met_by(spelled(sequence)))
}

// Tries several lists of rules on one chain, since listing its sequences is the slow part.
fn check_rules(plain: Reference, wishes: Wishes, seed: u64) {
  var rng = random.new(seed)
  candidates = plain.valid_sequences(wishes)
  for _ in 0..5 {
    rules = made_up_rules(edit rng)
    demands = demands_for(wishes, rules)
    valid = candidates.filter((sequence, _) => meets_all(sequence, rules))
    if check_draws_among(valid, plain.chain(), demands, 50) > 0 {
      chance = Sampler.new(plain.chain(), demands).probability_of_demands()
      expect is_close(chance.to_float(), math.sum(valid.values()))
    } else if candidates.is_empty() {
      _ = Sampler.new(plain.chain(), wishes.demands()) catch reason {
        expect Sampler.new(plain.chain(), demands) fails same and same == reason
        continue
      }
    } else {
      expect Sampler.new(plain.chain(), demands) fails :no_sequence
    }
  }
}

test "draws and refusals follow the plain version, whatever the examples and the positions" (
  plain: Reference,
  wishes: Wishes,
  seed: u64,
) {
  check_rules(plain, wishes, seed)
}

test "draws and refusals follow the plain version where many sequences are permitted" (seed: u64) {
  check_rules(tangled(), any_of_six, seed)
}

test "the demands accept the same sequences as the plain version" (wishes: Wishes, seed: u64) {
  var rng = random.new(seed)
  rules = made_up_rules(edit rng)
  demands = demands_for(wishes, rules)
  for sequence in sequences_up_to(5) {
    expect demands.are_met_by(sequence)
      == (wishes.are_met_by(sequence) and meets_all(sequence, rules))
  }
}

test "long sequences keep to copying limits just when the plain version says so" (seed: u64) {
  var rng = random.new(seed)
  rules = List.filled_by(rng.below(4), _ => {
    Rule.limit_copying(List.filled_by(2, _ => made_up_run(edit rng, 30)), 2 + rng.below(6))
  })

  var demands = Demands<Letter>.new(0, Size.largest())
  for rule in rules { rule.add_to(edit demands) }
  for _ in 0..5 {
    sequence = made_up_run(edit rng, 40)
    expect demands.are_met_by(sequence) == meets_all(sequence, rules)
  }
}

test "repeating or reordering the demands changes no draw" (seed: u64) {
  var rng = random.new(seed)
  rules = made_up_rules(edit rng)
  var others = rules + rules
  rng.shuffle(edit others)

  sampler = Sampler.new(tangled().chain(), demands_for(any_of_six, rules)) catch _ {
    expect Sampler.new(tangled().chain(), demands_for(any_of_six, others)) fails :no_sequence
    return
  }

  other = Sampler.new(tangled().chain(), demands_for(any_of_six, others))
  var other_rng = copy rng
  for _ in 0..10 { expect sampler.draw(edit rng) == other.draw(edit other_rng) }
}
