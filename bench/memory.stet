// Weighs one set of large demands, and prints how that ends. test/memory.sh measures the memory.

import chains { Chain, Demands, Sampler, Settings }
import random

const memory_limit = 100_000_000

// 50 tunes of 200 notes, each drawn evenly from 12.
fn tunes() -> Chain<Int> {
  var chain = Chain<Int>.new(), rng = random.new(1)
  for _ in 0..50 { chain.learn(List.filled_by(200, _ => rng.below(12))) }
  chain
}

// This has one state and one symbol, so its layers are the smallest, and it seldom ends.
fn drone() -> Chain<Int> {
  var chain = Chain<Int>.new(Settings { max_context: 0 })
  chain.learn(List.filled(100_000, 0))
  chain
}

fn main() {
  [name, least, most] = Env.args() else panic("usage: memory tunes|drone MIN_LENGTH MAX_LENGTH")
  min_length = least.to_int() else panic("MIN_LENGTH isn't a number")
  max_length = most.to_int() else panic("MAX_LENGTH isn't a number")

  // Below a length of 512 these positions can pass each other, and they never clash.
  var demands = Demands<Int>.new(min_length, max_length)
  demands.restrict(:from_start(255), [0])
  demands.restrict(:from_end(255), [0, 1, 2])

  chain = if name == "tunes" { tunes() } else { drone() }
  _ = Sampler.new(chain, demands, memory_limit) catch reason {
    Console.print("{reason}")
    return
  }

  Console.print("a sampler")
}
