// Learning and forgetting under a window, which keep the counts to a history's latest examples.

part proofs/window

import ./counts { Counts, count_in }
import ./history { History }
import ./runs { end_of }

internal fn learn_under_window<Symbol: Key + Copy + Owned>(
  edit history: History<Symbol>,
  edit counts: Counts<Symbol>,
  example: [Symbol],
) {
  proved require counts_just_the_window(counts, history)
  claim counts_just_the_window(counts, history)
  claim history.window == old history.window and counts.max_context == old counts.max_context
  claim history.examples() == (old history).examples() + [example]

  counts.add(example)
  history.add(example)

  // Adding the last one is a removal run backward. Saying so saves the prover a long search.
  proof removal_moves_window(history.examples(), history.window, history.examples().size - 1)
  if history.last_to_leave() is some(leaving) { counts.remove(leaving) }
}

internal fn forget_under_window<Symbol: Key + Copy + Owned>(
  edit history: History<Symbol>,
  edit counts: Counts<Symbol>,
  example: [Symbol],
) {
  proved require counts_just_the_window(counts, history) and history.examples().has(example)
  claim counts_just_the_window(counts, history)
  claim history.window == old history.window and counts.max_context == old counts.max_context
  claim history.examples() == without_latest((old history).examples(), example)

  proof removal_moves_window(history.examples(), history.window, history.latest_place(example))
  was_in_window = history.remove(example)
  if was_in_window {
    // If the window is still full, its oldest example has just come back.
    if history.next_to_leave() is some(returning) { counts.add(returning) }
    counts.remove(example)
  }
}

// The claims are written in terms of these definitions, which are never compiled.

// Whether the examples that count are just the latest ones that the window has room for.
internal spec fn counts_just_the_window<Symbol: Key + Copy + Owned>(
  counts: Counts<Symbol>,
  history: History<Symbol>,
) -> Bool {
  every example: List<Symbol> {
    count_in(counts.examples, example)
      == end_of(history.examples(), history.window).count_of(example)
  }
}

internal spec fn without_latest<Item: Exact>(items: [Item], item: Item) -> [Item] {
  at = items.find_last_where(other => other == item) else return items
  items.without(at)
}
