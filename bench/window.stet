// Times learning 200,000 visits under windows of several sizes, and checks the odds that each
// leaves. Build it before you run it, so that it's optimized.

import chains { Settings }
import random
import ../tests/learning { learned }

fn main() {
  var rng = random.new(1)
  visits: List<List<Int>> = List.filled_by(200_000, _ => List.filled_by(8, _ => rng.below(20)))
  for window in [100, 10_000, 100_000, Size.largest()] {
    started = Clock.monotonic()
    chain = learned(visits, Settings { window })
    Console.print("{(Clock.monotonic() - started).ms()} ms with a window of {window}")

    plain = learned(visits.last_items(window))
    for visit in visits.first_items(1000) + visits.last_items(1000) {
      if chain.probability(visit) != plain.probability(visit) { panic("a visit's odds are wrong") }
    }
  }
}
