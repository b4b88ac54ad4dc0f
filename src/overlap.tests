import random
import ./demands { Position }

test "positions clash at just the lengths where some place allows nothing" (seed: u64) {
  var rng = random.new(seed), demands = Demands<Int>.new(rng.below(40), 70)
  for _ in 0..rng.below(40) {
    offset = rng.below(30)
    position: Position = if rng.below(3) == 0 { :from_start(offset) } else { :from_end(offset) }
    if not demands.allowed.has(position) {
      demands.restrict(position, [rng.below(3), rng.below(3)])
    }
  }

  overlap = Overlap.new(demands)
  for length in demands.shortest()..=70 {
    places = List.filled_by(length, at => demands.allowed_among([0, 1, 2], at, length - 1 - at))
    expect overlap.clashes_at(length) == places.any(allowed => not allowed.has(true))
  }
}
