// Times each stage on large, made-up examples. Build it before you run it, so that it's optimized.

import chains { Chain, Demands, Sampler }
import random

// Makes examples in which each symbol tends to be followed by a few others, as in real data.
fn made_up_examples(count: Size, length: Size, alphabet: Int) -> List<List<Int>> {
  var rng = random.new(1), symbol = 0
  List.filled_by(count, _ => List.filled_by(length, _ => {
    symbol = (symbol * 7 + rng.below(1 + rng.below(12))) % alphabet
    symbol
  }))
}

fn time_stages(count: Size, length: Size, alphabet: Int) {
  examples = made_up_examples(count, length, alphabet)
  started = Clock.monotonic()
  var chain = Chain<Int>.new()
  for example in examples { chain.learn(example) }
  learned = Clock.monotonic()

  var demands = Demands<Int>.new(length / 2, length), rng = random.new(2)
  demands.start_with(examples[0].first_items(1))
  demands.end_with(examples[0].last_items(2))
  sampler = Sampler.new(chain, demands)
  weighed = Clock.monotonic()

  for _ in 0..1000 {
    if not demands.are_met_by(sampler.draw(edit rng).symbols) { panic("a draw broke the demands") }
  }

  drawn = Clock.monotonic()
  for example in examples { chain.forget(example) }
  if chain != Chain<Int>.new() { panic("some counts were left over") }

  Console.print("{count} examples of {length} symbols, from an alphabet of {alphabet}:")
  Console.print(
    "  learn {learned - started}, weigh {weighed - learned}, draw 1,000 {drawn - weighed}, forget {Clock.monotonic() - drawn}"
  )
}

fn main() {
  time_stages(100_000, 10, 26)    // These are like names,
  time_stages(1_000, 1_000, 40)   // these like melodies,
  time_stages(20_000, 50, 5_000)  // and these like click paths.
}
