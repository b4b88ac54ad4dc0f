// Does one long job, and checks its answers. Build it before you run it, so that it's optimized.
// test/long_jobs.sh limits the time.

import chains { Chain, Demands, Evidence, Sampler, Settings }
import random { Rng }
import ../tests/learning { learned }

fn check(is_right: Bool, what: Str) {
  if not is_right { panic("it isn't so that {what}") }
}

// Makes 200,000 different visits of 8 pages from 20.
fn made_up_visits(edit rng: Rng) -> List<List<Int>> {
  var visits = Set<List<Int>>()
  while visits.size < 200_000 { visits.add(List.filled_by(8, _ => rng.below(20))) }
  visits.keys()
}

fn learn_under_windows(edit rng: Rng) {
  visits = made_up_visits(edit rng)
  for window in [100, 10_000, 100_000, Size.largest()] {
    started = Clock.monotonic()
    chain = learned(visits, Settings { window })
    Console.print("{(Clock.monotonic() - started).ms()} ms with a window of {window}")

    plain = learned(visits.last_items(window))
    for visit in visits.first_items(1000) + visits.last_items(1000) {
      check(chain.probability(visit) == plain.probability(visit), "the odds are the latest visits'")
    }
  }
}

fn forget_oldest(edit rng: Rng) {
  visits = made_up_visits(edit rng)
  settings = Settings { window: 1000 }
  var chain = learned(visits, settings)
  for visit in visits[..100_000] { chain.forget(visit) }
  for visit in visits[..100_000] {
    chain.forget(visit) catch _ { continue }
    panic("a visit was forgotten twice")
  }

  check(chain == learned(visits[100_000..], settings), "just the latest visits are left")
}

fn forget_at_random(edit rng: Rng) {
  visits = made_up_visits(edit rng)
  settings = Settings { window: 100_000 }
  var chain = learned(visits, settings), shuffled = copy visits
  rng.shuffle(edit shuffled)
  for visit in shuffled[..150_000] { chain.forget(visit) }

  kept = Set.of(shuffled[150_000..])
  check(kept.all(visit => chain.times_learned(visit) == 1), "each of the others counts once")
  check(chain == learned(visits.filter(visit => kept.has(visit)), settings), "they're in order")
}

fn made_up_letters(length: Size, edit rng: Rng) -> List<Char> {
  List.filled_by(length, _ => ['a', 'c', 'g', 't'][rng.below(4)])
}

fn look_for_copying(edit rng: Rng) {
  examples = List.filled_by(1000, _ => made_up_letters(1000, edit rng))
  var demands = Demands<Char>.new(0, Size.largest())
  demands.limit_copying(learned(examples), 30)

  piece = made_up_letters(30_000, edit rng)
  last = examples[examples.size - 1]
  check(demands.are_met_by(piece), "a new piece passes")
  check(demands.are_met_by(piece + ['x'] + last.last_items(30)), "it may copy 30")
  check(not demands.are_met_by(piece + ['x'] + last.last_items(31)), "it may not copy 31")
}

// Returns the context's size, the count and the total.
fn numbers_in(evidence: Evidence) -> (Int, Int, Int) {
  (evidence.context_size, evidence.count, evidence.total)
}

fn score_each_word() {
  words = List.filled_by(200_000, at => "{at % 1000}")
  chain = learned([words])
  found = List.filled_by(words.size, at => numbers_in(chain.evidence(words[..at], words[at])))
  check(
    found[..4] == [(1, 1, 1), (1, 200, 200), (2, 200, 200), (3, 200, 200)],
    "the start is right",
  )
  check(found[1000] == (3, 199, 200) and found[199_000] == (3, 199, 200), "each new round is right")
  check(numbers_in(chain.evidence(words, none)) == (3, 1, 200), "the end is right")
}

// Returns the chance of a start and an ending as it prints, where 0, 1 and the end are as likely.
fn chance_of_joining(start: [Int], ending: [Int], min_length: Size) -> Text {
  var chain = Chain<Int>.new(Settings { max_context: 0 })
  chain.learn([0, 1])

  var demands = Demands<Int>.new(min_length, 200_100)
  demands.start_with(start)
  demands.end_with(ending)
  "{Sampler.new(chain, demands).probability_of_demands()}"
}

fn join_zeros_to_ones() {
  zeros = List.filled(100_000, 0)
  ones = List.filled(100_000, 1)
  check(chance_of_joining(zeros, ones, 0) == "5.6112e-95425", "they can't overlap")
  check(chance_of_joining(zeros[1..] + [1], ones, 0) == "1.12224e-95424", "one place can overlap")
}

fn join_at_random(edit rng: Rng) {
  start = List.filled_by(100_000, _ => rng.below(2))
  ending = List.filled_by(100_000, _ => rng.below(2))
  check(
    chance_of_joining(start, ending, 0) == chance_of_joining(start, ending, 199_900),
    "the short lengths add nothing",
  )
}

fn main() {
  [name] = Env.args() else panic("usage: long_jobs JOB")
  var rng = random.new(1)
  started = Clock.monotonic()
  match name {
    "learn_under_windows" => learn_under_windows(edit rng)
    "forget_oldest" => forget_oldest(edit rng)
    "forget_at_random" => forget_at_random(edit rng)
    "look_for_copying" => look_for_copying(edit rng)
    "score_each_word" => score_each_word()
    "join_zeros_to_ones" => join_zeros_to_ones()
    "join_at_random" => join_at_random(edit rng)
    else => panic("there's no such job")
  }

  Console.print("{name} took {(Clock.monotonic() - started).ms()} ms")
}
