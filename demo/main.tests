import chains { Draw }
import system { FakeLog, FakeStdout }
import ../tests/helpers { is_close, results_of }

test "the demo prints results that meet its demands, and reports the one that's impossible" {
  var stdout = FakeStdout.new()
  code = with Console = edit stdout, Log = FakeLog.new() { main() }
  expect code == 0

  output = stdout.out.utf8_lossy()
  lines = output.lines()
  expect lines.size == 12
  for line in lines[1..7] {
    expect line.words().first() is some(name)
      and 6 <= name.size <= 9
      and name[0] is 'm' | 's' | 'v'
      and name.ends_with("ia")
      and not name.contains("mal")
      and not names.words().has(name)
  }

  notes = lines[8].words().list()
  expect notes.size == 16 and notes[7] == "G" and lines[8].ends_with("D C")
  for at in 0..10 {
    expect not tunes.any(tune => tune.contains(notes[at..at + 7].join(" ")))
  }

  expect lines[10].ends_with("cart > checkout") and lines[10].contains("search")
  expect lines[11] == "  within 3 pages: no sequence that the chain can produce meets the demands"
}

fn chain_of_names(window: Size? = none) -> Chain<Char> {
  var chain = Chain<Char>.new(Settings { window })
  for name in names.words() { chain.learn(name.char_list()) }
  chain
}

fn hundred_draws(sampler: Sampler<Char>) -> List<Draw<Char>> {
  var rng = random.new(1)
  List.filled_by(100, _ => sampler.draw(edit rng))
}

test "names of any length take only the memory that they really need" {
  demands = Demands<Char>.new(0, Size.largest())
  expect Sampler.new(chain_of_names(), demands, memory_limit: 10_000_000) succeeds
  expect Sampler.new(chain_of_names(), demands, memory_limit: 100_000) fails :too_large
}

test "new names of any length are still cheap, with runs barred and required" {
  chain = chain_of_names()
  var demands = Demands<Char>.new(0, Size.largest())
  demands.rule_out_examples(chain)
  demands.limit_copying(chain, 5)
  demands.bar_run("ss".char_list())
  demands.require_run("el".char_list())
  sampler = Sampler.new(chain, demands, memory_limit: 10_000_000)
  for draw in hundred_draws(sampler) { expect demands.are_met_by(draw.symbols) }
}

test "a small limit doesn't change which names are drawn" {
  demands = Demands<Char>.new(5, 9)
  sampler = Sampler.new(chain_of_names(), demands, memory_limit: 100_000)
  draws = hundred_draws(sampler)
  expect "{sampler.probability_of_demands()}" == "0.65362"
  expect draws == hundred_draws(Sampler.new(chain_of_names(), demands))

  // These were recorded from the version that had no limit.
  expect draws[..3].map(draw => draw.symbols)
    == ["marina", "gdelinda", "amalia"].map(name => name.char_list())
  expect draws[..3].map(draw => "{draw.probability}") == ["0.0152233", "9.51456e-05", "0.000487926"]
}

test "the default limit allows a name of 100,000 letters, but not of a million" {
  set_time_limit(120s)
  chain = chain_of_names()
  long = Demands<Char>.new(100_000, 100_000)
  expect "{Sampler.new(chain, long).probability_of_demands()}" == "1.55931e-15663"
  expect Sampler.new(chain, long, memory_limit: 100_000_000) fails :too_large
  for length in [1_000_000, 1_000_000_000_000] {
    expect Sampler.new(chain, Demands<Char>.new(length, length)) fails :too_large
  }
}

test "about one name in six is an example, unless those are ruled out" {
  var demands = Demands<Char>.new(5, 9)
  demands.rule_out_examples(chain_of_names())
  expect "{Sampler.new(chain_of_names(), demands).probability_of_demands()}" == "0.551961"
}

test "ruling out each name that's drawn gives every new name once, and then a refusal" {
  chain = chain_of_names()
  var demands = Demands<Char>.new(5, 7), rng = random.new(each(0..3)), drawn = List<List<Char>>()
  demands.start_with(['m'])
  demands.end_with("ina".char_list())
  demands.rule_out_examples(chain)
  expect "{Sampler.new(chain, demands).probability_of_demands()}" == "0.00275375"
  expect results_of(chain, demands) == [
    "madrina 0.135501", "magdina 0.0074044", "marcina 0.150556", "matrina 0.0967861",
    "melina 0.609753",
  ]

  for _ in 0..5 {
    name = Sampler.new(chain, demands).draw(edit rng).symbols
    demands.rule_out(name)
    drawn.push(name)
  }

  expect drawn.sorted()
    == ["madrina", "magdina", "marcina", "matrina", "melina"].map(name => name.char_list())
  expect Sampler.new(chain, demands) fails :no_sequence
}

test "barred and required runs hold together with the examples that are ruled out" {
  var demands = Demands<Char>.new(5, 9)
  demands.rule_out_examples(chain_of_names())
  demands.bar_run("ss".char_list())
  demands.bar_run("mar".char_list())
  demands.require_run("el".char_list())
  expect "{Sampler.new(chain_of_names(), demands).probability_of_demands()}" == "0.158786"
}

fn chance_of_name(window: Size?) -> Text {
  "{Sampler.new(chain_of_names(window), Demands<Char>.new(5, 9)).probability_of_demands()}"
}

test "a window changes the odds only if it's too small for all of the names" {
  expect chance_of_name(20) == "0.518498"
  expect chain_of_names(20).times_learned("miranda".char_list()) == 0
  expect chain_of_names(20).times_learned("mirella".char_list()) == 1
  expect chance_of_name(67) == "0.65362" and chance_of_name(Size.largest()) == "0.65362"
  expect chance_of_name(none) == "0.65362"
}

fn visits_to_checkout() -> Demands<Page> {
  var demands = Demands<Page>.new(1, 7)
  demands.end_with([:checkout])
  demands
}

test "a visit can be made to pass through the search page, and not go back to it" {
  var demands = visits_to_checkout(), rng = random.new(1), visits = Map<List<Page>, F64>()
  demands.require_run([:search])
  demands.bar_run([:product, :search])
  sampler = Sampler.new(chain_of_visits(), demands)
  expect is_close(sampler.probability_of_demands().to_float(), 3.0 / 32.0)

  for _ in 0..200 {
    draw = sampler.draw(edit rng)
    visits[draw.symbols] = draw.probability.to_float()
  }

  direct: List<Page> = [:home, :search, :product, :cart, :checkout]
  expect visits.size == 2 and is_close(visits[direct], 8.0 / 9.0)
  expect is_close(visits[[Page.home, Page.help] + direct], 1.0 / 9.0)
}

test "no visit comes to the checkout without the cart" {
  var demands = visits_to_checkout()
  demands.bar_run([:cart])
  expect Sampler.new(chain_of_visits(), demands) fails :no_sequence
}

fn chance_of_tune(longest_copy: Size?) -> Text {
  var demands = Demands<Text>.new(16, 16)
  demands.restrict(:from_start(7), ["G"])
  demands.end_with(["D", "C"])
  if longest_copy is some(longest) { demands.limit_copying(chain_of_tunes(), longest) }
  "{Sampler.new(chain_of_tunes(), demands).probability_of_demands()}"
}

test "the less that a tune may copy, the less likely it is, until none is left" {
  expect chance_of_tune(none) == "0.00100698" and chance_of_tune(Size.largest()) == "0.00100698"
  expect chance_of_tune(6) == "0.000355149"
  expect chance_of_tune(4) == "4.68363e-06"
  expect chance_of_tune(3) fails :no_sequence
}
