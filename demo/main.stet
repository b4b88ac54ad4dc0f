// A program that uses the package, to invent names, a tune and the paths of a shop's visitors.
// Change the seed for other results.

import chains { Chain, Demands, Sampler, Settings }
import random { Rng }
import ./examples { Page, chain_of_tunes, chain_of_visits, names }

const seed = 1

fn invent_names(edit rng: Rng) {
  var chain = Chain<Char>.new(Settings { max_context: 2, min_evidence: 3 })
  for name in names.words() { chain.learn(name.char_list()) }

  var demands = Demands<Char>.new(6, 9)
  demands.restrict(:from_start(0), ['m', 's', 'v'])
  demands.end_with("ia".char_list())
  demands.rule_out_examples(chain)
  demands.bar_run("mal".char_list())
  sampler = Sampler.new(chain, demands)

  Console.print("New names of 6 to 9 letters that start with m, s or v, end with ia, and lack mal:")
  for _ in 0..6 {
    draw = sampler.draw(edit rng)
    name = draw.symbols.map(letter => "{letter}").join("")
    Console.print("  {name} (probability {draw.probability})")
  }
}

fn compose_tune(edit rng: Rng) {
  chain = chain_of_tunes()
  var demands = Demands<Text>.new(16, 16)
  demands.restrict(:from_start(7), ["G"])
  demands.end_with(["D", "C"])
  demands.limit_copying(chain, 6)
  draw = Sampler.new(chain, demands).draw(edit rng)
  Console.print(
    "A tune of 16 notes that's on G halfway, ends on D and C, and copies at most 6 in a row:"
  )
  Console.print("  {draw.symbols.join(" ")}")
}

fn find_paths(edit rng: Rng) {
  chain = chain_of_visits()
  Console.print("Visits that pass through the search page, and end at the checkout:")
  for max_length in [7, 3] {
    var demands = Demands<Page>.new(1, max_length)
    demands.end_with([:checkout])
    demands.require_run([:search])
    sampler = Sampler.new(chain, demands) catch why {
      Console.print("  within {max_length} pages: {why}")
      continue
    }

    path = sampler.draw(edit rng).symbols.map(page => page.name).join(" > ")
    Console.print(
      "  within {max_length} pages (probability {sampler.probability_of_demands()}): {path}"
    )
  }
}

fn main() {
  var rng = random.new(seed)
  invent_names(edit rng)
  compose_tune(edit rng)
  find_paths(edit rng)
}
