// Finds the lengths at which the positions from the start and from the end clash, so that weighing
// can skip them. They clash where one place is restricted from both ends, and no symbol is allowed
// by both.

import ./demands { Demands }

pub type Overlap<Symbol: Key + Copy + Owned> {
  internal readonly demands: read Demands<Symbol>,

  // The restricted positions that the other end's can reach at the shortest length, in rising
  // order.
  from_start: List<Size>,
  from_end: List<Size>,
}

internal fn Overlap.new(demands: Demands<Symbol>) -> Overlap<Symbol> {
  claim identical(result.demands, demands)

  shortest = demands.shortest()
  var from_start = List<Size>(), from_end = List<Size>()
  for position, _ in demands.allowed {
    match position {
      :from_start(before) => if before >= shortest - demands.end_reach { from_start.push(before) }
      :from_end(after) => if after >= shortest - demands.start_reach { from_end.push(after) }
    }
  }

  from_start.sort()
  from_end.sort()
  Overlap { demands, from_start, from_end }
}

internal fn Overlap.clashes_at(self, length: Size) -> Bool {
  claim if result {
    @demands.exclude_length(length) and length < @demands.start_reach + @demands.end_reach
  }

  // A clash is among the positions that still overlap, from either end. So search the fewer.
  from_start = those_from(@from_start, length - @demands.end_reach)
  from_end = those_from(@from_end, length - @demands.start_reach)
  if from_start.size <= from_end.size {
    from_start.any(before => clash_between(@demands, before, length - 1 - before))
  } else {
    from_end.any(after => clash_between(@demands, length - 1 - after, after))
  }
}

// Says whether there's a clash at the place that has this many others before and after it.
fn clash_between<Symbol: Key + Copy + Owned>(
  demands: Demands<Symbol>,
  before: Int,
  after: Int,
) -> Bool {
  claim if result {
    demands.exclude_length(before + 1 + after)
      and before < demands.start_reach
      and after < demands.end_reach
  }

  Size.of(before) is some(from_start)
    and Size.of(after) is some(from_end)
    and demands.allowed.get(:from_start(from_start)) is some(symbols)
    and demands.allowed.get(:from_end(from_end)) is some(others)
    and not symbols.has_any(others)
}

fn those_from(rising: [Size], least: Int) -> [Size] {
  rising[rising.partition_point(number => number < least)..]
}
