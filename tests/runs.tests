import chains { Demands, Sampler, Settings }
import random
import ../demo/examples { Page, chain_of_tunes, chain_of_visits }
import ./helpers { chance_of, is_close, results_of }
import ./samples { chain_of, chain_of_names, even }

test "a sequence that's ruled out isn't drawn, but longer ones that contain it are" {
  var demands = Demands<Char>.new(0, 2)
  for word in ["", "a", "ab"] { demands.rule_out(word.char_list()) }
  expect is_close(chance_of(even(), demands), 2.0 / 9.0)
  expect results_of(even(), demands) == ["aa 0.166667", "b 0.5", "ba 0.166667", "bb 0.166667"]
}

test "no digits are lost when nearly everything is ruled out" {
  chain = chain_of(List.filled(999, "a"[..]) + ["aa"], Settings { max_context: 1 })
  var demands = Demands<Char>.new(0, 11)
  for length in 1..=10 { demands.rule_out(List.filled(length, 'a')) }
  expect "{Sampler.new(chain, demands).probability_of_demands()}" == "9.89066e-31"
  expect is_close(chance_of(chain, demands), 1000.0 / F64(1001).powi(11))
  expect results_of(chain, demands) == ["aaaaaaaaaaa 1"]
}

test "the examples that are ruled out are those that the chain held at the time" {
  var other = chain_of(["a", "b", "b", "ab"]), demands = Demands<Char>.new(1, 2)
  other.forget(['b'])
  other.forget(['a', 'b'])
  demands.rule_out_examples(other)
  other.forget(['a'])
  other.learn(['b', 'b'])
  expect results_of(even(), demands) == ["aa 0.25", "ab 0.25", "ba 0.25", "bb 0.25"]
}

test "no result has a barred run" {
  var demands = Demands<Char>.new(0, 3)
  demands.bar_run(['a', 'b'])
  expect is_close(chance_of(even(), demands), 58.0 / 81.0)
  expect results_of(even(), demands).map(result => copy result.cut(' ').0)
    == ["", "a", "aa", "aaa", "b", "ba", "baa", "bb", "bba", "bbb"]
}

test "a run can be barred from sequences of any length" {
  var demands = Demands<Char>.new(0, Size.largest())
  demands.bar_run(['a', 'b'])
  expect "{Sampler.new(even(), demands, memory_limit: 100_000).probability_of_demands()}" == "0.75"
}

test "a barred run is found where it starts inside a false start" {
  var demands = Demands<Char>.new(4, 4)
  demands.start_with("aaa".char_list())
  demands.bar_run("aab".char_list())
  expect results_of(even(), demands) == ["aaaa 1"]
  expect not demands.are_met_by("aaab".char_list())
}

test "barring the empty run leaves nothing" {
  var demands = Demands<Char>.new(0, each(0, 6, Size.largest()))
  demands.bar_run([])
  expect Sampler.new(even(), demands) fails :no_sequence
}

test "barring the only symbol that a position allows isn't blamed on that position" {
  var demands = Demands<Char>.new(0, 6)
  demands.start_with(['a'])
  demands.bar_run(['a'])
  expect Sampler.new(even(), demands) fails :no_sequence
}

test "a run with a symbol that was never seen is harmless to bar" {
  var demands = Demands<Char>.new(0, 3)
  results = results_of(even(), demands)
  demands.bar_run(each("z", "az", "zb").char_list())
  expect results_of(even(), demands) == results
}

test "required runs may come in any order, and may overlap" {
  var demands = Demands<Char>.new(0, 3)
  demands.require_run(['a', 'b'])
  demands.require_run(['b', 'a'])
  expect is_close(chance_of(even(), demands), 2.0 / 81.0)
  expect results_of(even(), demands) == ["aba 0.5", "bab 0.5"]

  var rng = random.new(each(0..5))
  draw = Sampler.new(even(), demands).draw(edit rng)
  expect is_close(draw.model_probability.to_float(), 1.0 / 81.0)

  demands.end_with(['a', 'b'])
  expect results_of(even(), demands) == ["bab 1"]
}

test "a run can be required of sequences of any length" {
  var demands = Demands<Char>.new(0, Size.largest())
  demands.require_run(['a', 'b'])
  expect "{Sampler.new(even(), demands, memory_limit: 100_000).probability_of_demands()}" == "0.25"
}

test "a required run is impossible if it holds a barred one, has an unseen symbol or is too long" {
  var demands = Demands<Char>.new(0, 6)
  run = each("abab", "z", "aaaaaaa")
  demands.require_run(run.char_list())
  if run == "abab" { demands.bar_run(['b', 'a']) }
  expect Sampler.new(even(), demands) fails :no_sequence
}

test "requiring the empty run changes nothing" {
  var demands = Demands<Char>.new(0, 3)
  results = results_of(even(), demands)
  demands.require_run([])
  expect results_of(even(), demands) == results and demands.are_met_by([])
}

test "a required run that's too unlikely for a float isn't taken for impossible" {
  var demands = Demands<Char>.new(0, 1000), rng = random.new(1)
  run = "ab".repeat(500).char_list()
  demands.require_run(run)
  sampler = Sampler.new(even(), demands)
  expect sampler.probability_of_demands().ln().is_near(-1001.0 * F64(3).ln(), 1e-9)
  expect sampler.draw(edit rng).symbols == run
}

test "copying is limited by the examples that the chain held at the time, each by itself" {
  // Joined, these would have "bb", and their starts and ends aren't symbols.
  var other = chain_of(["ab", "ba"]), demands = Demands<Char>.new(1, 2)
  demands.limit_copying(other, 1)
  other.forget(['a', 'b'])
  other.learn(['a', 'a'])
  expect results_of(even(), demands) == ["a 0.375", "aa 0.125", "b 0.375", "bb 0.125"]
}

test "a copying limit of 0 bars each symbol of the examples" {
  var demands = Demands<Char>.new(0, 1)
  demands.limit_copying(chain_of(["a", ""]), 0)
  expect results_of(even(), demands) == [" 0.75", "b 0.25"]
  demands.limit_copying(even(), 0)
  expect results_of(even(), demands) == [" 1"]
}

test "the strictest of several copying limits holds" {
  var demands = Demands<Char>.new(0, 9)
  limits = each([1, 3], [3, 1], [1, Size.largest()])
  for longest in limits { demands.limit_copying(chain_of(["abab"]), longest) }
  expect demands.are_met_by(['a', 'a']) and not demands.are_met_by(['b', 'a'])
}

test "each chain's examples are tested against their own copying limit" {
  var demands = Demands<Char>.new(0, 9)
  demands.limit_copying(chain_of(["abc"]), 1)
  demands.limit_copying(chain_of(["wxyz"]), 3)
  expect demands.are_met_by(each("acwxy", "xyzcba").char_list())
  expect not demands.are_met_by(each("abwxy", "acwxyz").char_list())
}

test "about one name in six is an example, unless those are ruled out" {
  var demands = Demands<Char>.new(5, 9)
  demands.rule_out_examples(chain_of_names())
  expect "{Sampler.new(chain_of_names(), demands).probability_of_demands()}" == "0.551961"
}

test "ruling out each name that's drawn gives every new name once, and then a refusal" {
  chain = chain_of_names()
  var demands = Demands<Char>.new(5, 7), rng = random.new(each(0..3)), drawn = List<List<Char>>()
  demands.start_with(['m'])
  demands.end_with("ina".char_list())
  demands.rule_out_examples(chain)
  expect "{Sampler.new(chain, demands).probability_of_demands()}" == "0.00275375"
  expect results_of(chain, demands) == [
    "madrina 0.135501", "magdina 0.0074044", "marcina 0.150556", "matrina 0.0967861",
    "melina 0.609753",
  ]

  for _ in 0..5 {
    name = Sampler.new(chain, demands).draw(edit rng).symbols
    demands.rule_out(name)
    drawn.push(name)
  }

  expect drawn.sorted()
    == ["madrina", "magdina", "marcina", "matrina", "melina"].map(name => name.char_list())
  expect Sampler.new(chain, demands) fails :no_sequence
}

test "barred and required runs hold together with the examples that are ruled out" {
  var demands = Demands<Char>.new(5, 9)
  demands.rule_out_examples(chain_of_names())
  demands.bar_run("ss".char_list())
  demands.bar_run("mar".char_list())
  demands.require_run("el".char_list())
  expect "{Sampler.new(chain_of_names(), demands).probability_of_demands()}" == "0.158786"
}

fn visits_to_checkout() -> Demands<Page> {
  var demands = Demands<Page>.new(1, 7)
  demands.end_with([:checkout])
  demands
}

test "a visit can be made to pass through the search page, and not go back to it" {
  var demands = visits_to_checkout(), rng = random.new(1), visits = Map<List<Page>, F64>()
  demands.require_run([:search])
  demands.bar_run([:product, :search])
  sampler = Sampler.new(chain_of_visits(), demands)
  expect is_close(sampler.probability_of_demands().to_float(), 3.0 / 32.0)

  for _ in 0..200 {
    draw = sampler.draw(edit rng)
    visits[draw.symbols] = draw.probability.to_float()
  }

  direct: List<Page> = [:home, :search, :product, :cart, :checkout]
  expect visits.size == 2 and is_close(visits[direct], 8.0 / 9.0)
  expect is_close(visits[[Page.home, Page.help] + direct], 1.0 / 9.0)
}

test "no visit comes to the checkout without the cart" {
  var demands = visits_to_checkout()
  demands.bar_run([:cart])
  expect Sampler.new(chain_of_visits(), demands) fails :no_sequence
}

fn chance_of_tune(longest_copy: Size?) -> Text {
  var demands = Demands<Text>.new(16, 16)
  demands.restrict(:from_start(7), ["G"])
  demands.end_with(["D", "C"])
  if longest_copy is some(longest) { demands.limit_copying(chain_of_tunes(), longest) }
  "{Sampler.new(chain_of_tunes(), demands).probability_of_demands()}"
}

test "the less that a tune may copy, the less likely it is, until none is left" {
  expect chance_of_tune(none) == "0.00100698" and chance_of_tune(Size.largest()) == "0.00100698"
  expect chance_of_tune(6) == "0.000355149"
  expect chance_of_tune(4) == "4.68363e-06"
  expect chance_of_tune(3) fails :no_sequence
}

test "a copying limit is exact for sequences on both sides of the length that's indexed" {
  var demands = Demands<Char>.new(0, 99)
  demands.limit_copying(chain_of(["a".repeat(20)]), 15)
  run = "a".repeat(15)
  for word in ["{run}b", "b{run}b"] { expect demands.are_met_by(word.char_list()) }
  for word in ["{run}a", "{run}ab"] { expect not demands.are_met_by(word.char_list()) }
}

test "the README's first example has just five names to draw from" {
  chain = chain_of(["amelia", "marina", "melina", "selena", "valeria", "emilia"], Settings {
    max_context: 2,
  })

  var demands = Demands<Char>.new(5, 8)
  demands.restrict(:from_start(0), ['m', 's'])
  demands.end_with(['i', 'a'])
  demands.rule_out_examples(chain)
  demands.limit_copying(chain, 5)
  demands.require_run(['e', 'l'])
  demands.bar_run(['m', 'a'])
  expect is_close(chance_of(chain, demands), 179.0 / 1296.0)

  // These are 18, 96, 9, 48 and 8 in 179.
  expect results_of(chain, demands) == [
    "meleria 0.100559", "melia 0.536313", "seleria 0.0502793", "selia 0.268156",
    "semelia 0.0446927",
  ]
}
