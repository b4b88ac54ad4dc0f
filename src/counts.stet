// Counts what follows each short context in a set of examples.

import ./runs { ends_with }
import ./tokens { Token, framed, tokens_of }

pub type Counts<Symbol: Key + Copy + Owned> {
  internal readonly max_context: Size,

  // How many times each example counts. The runs alone can't show whether one does, since all of
  // its steps may have come from other examples.
  internal readonly examples: Map<List<Symbol>, Int>,

  // How many times each run of tokens was seen. A run is a context and the token that followed it.
  // The empty run is counted at every step, and no count is 0.
  internal readonly runs: Map<List<Token<Symbol>>, Int>,
}
  // The counts depend only on the examples that count now, and not on what came and went.
  claim every run: List<Token<Symbol>> {
    count_in(@runs, run) == sightings_in_all(@examples, run, @max_context)
  }
  claim every _, times in @examples { times > 0 }
  claim every _, count in @runs { count > 0 }

pub Counts is Equal

internal fn Counts.new(max_context: Size) -> Counts<Symbol> {
  claim result.max_context == max_context and result.examples.is_empty()

  Counts { max_context, examples: Map(), runs: Map() }
}

internal fn Counts.add(edit self, example: [Symbol]) {
  claim @max_context == old @max_context
  claim every other: List<Symbol> {
    count_in(@examples, other) == count_in(old @examples, other) + Int(other == example)
  }

  @examples.get_or_insert(example, 0) += 1
  tokens = tokens_of(example)
  count_up(edit @runs, runs_in(tokens, @max_context))
}

internal fn Counts.remove(edit self, example: [Symbol]) {
  proved require count_in(@examples, example) > 0
  claim @max_context == old @max_context
  claim every other: List<Symbol> {
    count_in(@examples, other) == count_in(old @examples, other) - Int(other == example)
  }

  edit times = @examples.get(example) else panic("only an example that counts is taken away")
  times -= 1
  if times == 0 { @examples.swap_remove(example) }

  tokens = tokens_of(example)
  count_down(edit @runs, runs_in(tokens, @max_context))
}

fn count_up<Item: Key + Copy + Owned>(edit counts: Map<List<Item>, Int>, runs: [[Item]]) {
  proved require every _, count in counts { count > 0 }
  claim every _, count in counts { count > 0 }
  claim every run: List<Item> {
    count_in(counts, run) == count_in(old counts, run) + runs.count_of(run)
  }

  for at, seen in runs {
    invariant every _, count in counts { count > 0 }
    invariant every run: List<Item> {
      count_in(counts, run) == count_in(old counts, run) + runs[..at].count_of(run)
    }

    counts.get_or_insert(seen, 0) += 1
  }
}

fn count_down<Item: Key + Copy + Owned>(edit counts: Map<List<Item>, Int>, runs: [[Item]]) {
  proved require every run: List<Item> { count_in(counts, run) >= runs.count_of(run) }
  proved require every _, count in counts { count > 0 }
  claim every _, count in counts { count > 0 }
  claim every run: List<Item> {
    count_in(counts, run) == count_in(old counts, run) - runs.count_of(run)
  }

  for at, seen in runs {
    invariant every run: List<Item> {
      count_in(counts, run) == count_in(old counts, run) - runs[..at].count_of(run)
    }

    edit count = counts.get(seen) else panic("only what was counted is taken away")
    count -= 1
    if count == 0 { counts.swap_remove(seen) }
  }
}

// Returns the runs that end at each token but the first, since the start doesn't follow anything.
fn runs_in<Item: Key + Copy + Owned>(tokens: [Item], max_context: Size) -> List<[Item]> {
  require not tokens.is_empty()
  claim every run: List<Item> { result.count_of(run) == sightings(tokens, run, max_context) }

  var runs = List<[Item]>()
  for last in 1..tokens.size {
    so_far = tokens[..last + 1]
    for size in 0..min(max_context, last) + 2 {
      invariant every run: List<Item> {
        runs.count_of(run)
          == sightings(tokens[..last], run, max_context)
            + Int(run.size < size and ends_with(so_far, run))
      }

      runs.push(so_far.last_items(size))
    }
  }

  runs
}

// The claims are written in terms of these definitions, which are never compiled.

internal spec fn count_in<Item: Key + Copy + Owned>(
  counts: Map<List<Item>, Int>,
  run: [Item],
) -> Int {
  if run.size > Size.max_items() { 0 } else { counts.get(run) else 0 }
}

// How many of these tokens, apart from the first, end a run that's short enough to be counted.
internal spec fn sightings<Item: Exact>(tokens: [Item], run: [Item], max_context: Int) -> Int {
  claim result >= 0

  if tokens.size <= 1 or run.size > max_context + 1 { return 0 }
  sightings(tokens[..tokens.size - 1], run, max_context) + Int(ends_with(tokens, run))
}

internal spec fn sightings_in_all<Symbol: Key + Copy + Owned>(
  examples: Map<List<Symbol>, Int>,
  run: [Token<Symbol>],
  max_context: Int,
) -> Int {
  examples.entry_list()
    .sum(example => example.value * sightings(framed(example.key), run, max_context))
}
