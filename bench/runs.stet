// Weighs one set of large demands on runs, and prints how that ends. test/memory.sh measures the
// memory.

import chains { Chain, Demands, Sampler, Settings }
import random { Rng }

type Case = (Chain<Int>, Demands<Int>)

fn made_up(length: Int, alphabet: Int, edit rng: Rng) -> List<Int> {
  List.filled_by(length, _ => rng.below(alphabet))
}

// New names, from 20,000 examples, with 500 runs barred.
fn new_names(max_length: Size) -> Case {
  var chain = Chain<Int>.new(), demands = Demands<Int>.new(4, max_length), rng = random.new(1)
  for _ in 0..20_000 { chain.learn(made_up(5 + rng.below(6), 26, edit rng)) }
  demands.rule_out_examples(chain)
  for _ in 0..500 { demands.bar_run(made_up(4, 26, edit rng)) }
  (chain, demands)
}

// A tune of 64 notes, from 50 examples of 200.
fn limited_tune(longest_copy: Size) -> Case {
  var chain = Chain<Int>.new(), demands = Demands<Int>.new(64, 64), rng = random.new(1)
  for _ in 0..50 { chain.learn(made_up(200, 12, edit rng)) }
  demands.limit_copying(chain, longest_copy)
  (chain, demands)
}

// Each of these symbols may follow any other, and each is required.
fn every_symbol(count: Size) -> Case {
  var chain = Chain<Int>.new(Settings { max_context: 0 }), demands = Demands<Int>.new(0, 1000)
  chain.learn(List.filled_by(count, symbol => symbol))
  for symbol in 0..count { demands.require_run([symbol]) }
  (chain, demands)
}

// Nothing may be copied whole from one long example, which makes the most of the trie.
fn long_example(length: Size) -> Case {
  var chain = Chain<Int>.new(), demands = Demands<Int>.new(0, length), rng = random.new(1)
  chain.learn(made_up(length, 12, edit rng))
  demands.limit_copying(chain, length / 2)
  (chain, demands)
}

// One note may not come this many times in a row.
fn long_run(length: Size) -> Case {
  var chain = Chain<Int>.new(Settings { max_context: 0 })
  var demands = Demands<Int>.new(0, Size.largest())
  chain.learn([0, 1])
  demands.bar_run(List.filled(length, 0))
  (chain, demands)
}

fn main() {
  [name, number, limit] = Env.args() else panic("usage: runs CASE SIZE MEMORY_LIMIT")
  size = number.to_int() else panic("SIZE isn't a number")
  memory_limit = limit.to_int() else panic("MEMORY_LIMIT isn't a number")
  (chain, demands) = match name {
    "new_names" => new_names(size)
    "limited_tune" => limited_tune(size)
    "every_symbol" => every_symbol(size)
    "long_example" => long_example(size)
    "long_run" => long_run(size)
    else => panic("there's no such case")
  }

  sampler = Sampler.new(chain, demands, memory_limit) catch reason {
    Console.print("{reason}")
    return
  }

  var rng = random.new(2)
  for _ in 0..100 {
    if not demands.are_met_by(sampler.draw(edit rng).symbols) { panic("a draw broke the demands") }
  }

  Console.print("a sampler")
}
