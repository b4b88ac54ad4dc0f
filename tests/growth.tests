// Jobs of any size, whose work has to grow in proportion to it. Each draws its shape from a seed.
// test/growth.sh counts the work, and the tests here only check the answers.

import chains { Chain, Demands, NotLearned, Position, Sampler, Settings }
import random { Rng }

fn one_of(choices: [Int], edit rng: Rng) -> Int { choices[rng.below(choices.size)] }

// Learns some examples and forgets them all, with refusals and new learnings in between.
fn forgetting(seed: u64, size: Size) {
  var rng = random.new(seed)
  window = one_of([0, 1, 10, size / 2, size, Size.largest()], edit rng)
  variety = one_of([1, 3, size / 4, size], edit rng)
  order = rng.below(5)

  settings = Settings { window, max_context: 0 }
  var chain = Chain<Int>.new(settings)
  var examples: List<List<Int>> = List.filled_by(size, at => [at * variety / size])
  if order == 0 { rng.shuffle(edit examples) }
  for example in examples { chain.learn(example) }

  // These go at random, from the newest, and from the middle. Otherwise it's from the oldest.
  if order == 1 { rng.shuffle(edit examples) }
  if order == 2 { examples.reverse() }
  if order == 3 { examples.rotate_left(size / 2) }
  for example in examples {
    chain.forget(example)
    expect chain.forget([-1]) fails NotLearned {}
    chain.learn([-1])
    chain.forget([-1])
  }

  expect chain == Chain<Int>.new(settings)
}

test "a chain that forgets all that it learned is like new" (seed: u64) { forgetting(seed, 40) }

// Makes symbols from an alphabet, which come round again after a period.
fn made_up(length: Size, alphabet: Int, period: Size, edit rng: Rng) -> List<Int> {
  round = List.filled_by(period, _ => rng.below(alphabet))
  List.filled_by(length, at => round[at % period])
}

// Tests a sequence against copying limits that it just keeps to, so that no search can stop early.
// The examples are cut from the same stuff, and there may be few or many, with one limit or
// several.
fn checking_copies(seed: u64, size: Size) {
  var rng = random.new(seed)
  alphabet = one_of([1, 2, 4, size], edit rng)
  period = one_of([2, 7, size], edit rng)
  longest_piece = one_of([1, 30, size / 50, size / 2], edit rng)
  do_limits_differ = rng.below(2) == 0

  sequence = made_up(size, alphabet, period, edit rng)
  var demands = Demands<Int>.new(0, Size.largest())
  for number in 0..size / longest_piece {
    longest = longest_piece - if do_limits_differ { number % longest_piece } else { 0 }
    piece = sequence[number * longest_piece..].first_items(longest)
    var source = Chain<Int>.new(Settings { max_context: 0 })
    source.learn(piece + [-1 - number] + piece)
    demands.limit_copying(source, longest)
  }

  expect demands.are_met_by(sequence)
  expect not demands.are_met_by(sequence.first_items(longest_piece) + [-1])
}

test "a sequence may copy right up to each limit" (seed: u64) { checking_copies(seed, 100) }

// Asks for the evidence at each place of a sequence, and gives the whole beginning each time.
fn asking_for_evidence(seed: u64, size: Size) {
  var rng = random.new(seed)
  var chain = Chain<Int>.new(Settings {
    max_context: rng.below(7),
    min_evidence: rng.below(4),
    min_context: rng.below(9),
  })

  alphabet = one_of([1, 4, size], edit rng)
  period = one_of([1, 7, size], edit rng)
  sequence = made_up(size, alphabet, period, edit rng)
  chain.learn(sequence)

  var ln = 0.0
  for at in 0..=size {
    evidence = chain.evidence(sequence[..at], sequence.get(at))
    ln += (F64(evidence.count) / F64(evidence.total)).ln()
  }

  expect ln.is_near(chain.probability(sequence).ln(), 1e-6)
}

test "the evidence at each place multiplies to a sequence's probability" (seed: u64) {
  asking_for_evidence(seed, 40)
}

// Weighs a start and an ending that clash at every overlap, with no minimum length. One of them may
// have gaps, or be only its innermost few symbols, and the positions are fixed in any order.
fn joining(seed: u64, size: Size) {
  var rng = random.new(seed)
  alphabet = one_of([2, 4], edit rng)
  sparse_side = rng.below(2)
  spacing = one_of([1, 3], edit rng)
  outermost = one_of([0, size - 20, size - 1], edit rng)
  order = rng.below(3)

  // Each side's innermost symbol is its own, which is why no overlap agrees.
  var fixed = List<(Position, Int)>()
  for side in 0..2 {
    for offset in 0..size {
      if side == sparse_side and (offset < outermost or (size - 1 - offset) % spacing != 0) {
        continue
      }

      position: Position = if side == 0 { :from_start(offset) } else { :from_end(offset) }
      fixed.push((position, if offset == size - 1 { alphabet + side } else { rng.below(alphabet) }))
    }
  }

  if order == 1 { fixed.reverse() }
  if order == 2 { rng.shuffle(edit fixed) }
  var chain = Chain<Int>.new(Settings { max_context: 0 }), demands = Demands<Int>.new(0, 2 * size)
  chain.learn(List.filled_by(alphabet + 2, symbol => symbol))
  for (position, symbol) in fixed { demands.restrict(position, [symbol]) }
  expect Sampler.new(chain, demands).draw(edit rng).symbols.size == 2 * size
}

test "a start and an ending that clash at every overlap are joined end to end" (seed: u64) {
  joining(seed, 40)
}
