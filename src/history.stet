// The learnings that a chain with a window holds, in order. Those that have left the window are
// kept, since forgetting a later one brings them back. Adding or removing one takes the same work
// however many there are.

import ./line { Line, outside }

// `previous` is the slot of the same example's learning before this one, or else `outside`.
data Learning<Symbol: Owned> { example: List<Symbol>, previous: Size, has_left: Bool }

pub type History<Symbol: Key + Copy + Owned> {
  pub readonly window: Size,
  line: Line,

  // By their slots in the line.
  learnings: List<Learning<Symbol>>,

  // The slot of each example's latest learning.
  latest: Map<List<Symbol>, Size>,

  // The slot of the newest learning that has left the window, or else `outside`.
  last_out: Size,
}
  claim @learnings.size == @line.slot_count()
  claim @last_out == @line.slot_at(@line.size - @window - 1)
  claim every at in 0..@line.size { @learning_at(at).has_left == (at < @line.size - @window) }
  claim every at, example in @examples() {
    @learning_at(at).previous == @line.slot_at(last_place(@examples(), example, at))
  }
  claim every example: List<Symbol> {
    @latest_slot(example) == @line.slot_at(last_place(@examples(), example, @line.size))
  }

// Which slots the learnings are in depends on what came and went, so only their order is compared.
pub History<Symbol> is Equal {
  fn equals(self, other: Self) -> Bool {
    claim result == (@window == other.window and @examples() == other.examples())

    if @window != other.window or @line.size != other.line.size { return false }
    var slot: Size = outside, other_slot: Size = outside
    for at in 0..@line.size {
      invariant slot == @line.slot_at(at - 1) and other_slot == other.line.slot_at(at - 1)
      invariant @examples()[..at] == other.examples()[..at]

      slot = @line.newer(slot)
      other_slot = other.line.newer(other_slot)
      if @learnings[slot].example != other.learnings[other_slot].example { return false }
    }

    true
  }
}

pub fn History.new(window: Size) -> History<Symbol> {
  claim result.window == window and result.examples().size == 0

  History {
    window,
    line: Line.new(),
    learnings: [Learning { example: [], previous: outside, has_left: false }],
    latest: Map(),
    last_out: outside,
  }
}

internal fn History.add(edit self, example: [Symbol]) {
  claim @window == old @window and @examples() == (old self).examples() + [example]

  slot = @line.add()
  previous = replace(edit @latest.get_or_insert(example, outside), slot)
  learning = Learning { example, previous, has_left: false }
  if slot == @learnings.size { @learnings.push(learning) } else { @learnings[slot] = learning }

  if @line.size > @window {
    @last_out = @line.newer(@last_out)
    @learnings[@last_out].has_left = true
  }

  prove @examples() == (old self).examples() + [example]
}

// Removes an example's latest learning, and says whether that was in the window.
internal fn History.remove(edit self, example: [Symbol]) -> Bool {
  proved require @examples().has(example)
  claim result == ((old self).latest_place(example) >= (old self).examples().size - @window)
  claim @window == old @window
  claim @examples() == (old self).examples().without((old self).latest_place(example))

  spec at = @latest_place(example)
  slot = @latest_slot(example)
  previous = @learnings[slot].previous
  is_in_window = not @learnings[slot].has_left
  if previous == outside { @latest.swap_remove(example) } else { @latest[example] = previous }

  // Unless an older one goes, the last one out is either removed or let back in.
  if @last_out != outside and (slot == @last_out or is_in_window) {
    @learnings[@last_out].has_left = false
    @last_out = @line.older(@last_out)
  }

  @learnings[slot].example = []
  @line.remove(slot, proof_only(at))

  prove @examples() == (old self).examples().without(at)

  // Each learning keeps its slot, though the later ones move up a place.
  prove every place in -1..@line.size {
    @line.slot_at(place) == (old self).line.slot_at(place + Int(place >= at))
  }

  prove every place, other in @examples() {
    before = last_place(@examples(), other, place)
    before + Int(before >= at) == last_place((old self).examples(), other, place + Int(place >= at))
  }

  is_in_window
}

internal fn History.has(self, example: [Symbol]) -> Bool {
  claim result == @examples().has(example)

  @latest_slot(example) != outside
}

// Returns the newest example that has left the window, if any has.
internal fn History.last_to_leave(self) -> [Symbol]? {
  claim if result is some(example) {
    @examples().size > @window and example == @examples()[@examples().size - @window - 1]
  } else {
    @examples().size <= @window
  }

  if @last_out == outside { none } else { @learnings[@last_out].example }
}

// Returns the oldest example in the window, if the window is full.
internal fn History.next_to_leave(self) -> [Symbol]? {
  proved require @window > 0
  claim if result is some(example) {
    @examples().size >= @window and example == @examples()[@examples().size - @window]
  } else {
    @examples().size < @window
  }

  if @line.size < @window { none } else { @learnings[@line.newer(@last_out)].example }
}

fn History.latest_slot(self, example: [Symbol]) -> Size { @latest.get(example) else outside }

// The claims are written in terms of these definitions, which are never compiled.

// Each learning's example, oldest first.
pub spec fn History.examples(self) -> [List<Symbol>] {
  @line.slots().map(slot => @learnings.get(slot)?.example else [])
}

pub spec fn History.latest_place(self, example: [Symbol]) -> Int {
  last_place(@examples(), example, @line.size)
}

spec fn History.learning_at(self, at: Int) -> Learning<Symbol> { @learnings[@line.slot_at(at)] }

// Where an item last comes before `end`, or -1 if it doesn't.
pub spec fn last_place<Item: Exact>(items: [Item], item: Item, end: Int) -> Int {
  require 0 <= end <= items.size
  claim -1 <= result < end and (result == -1 or items[result] == item)
  claim every at in result + 1..end { items[at] != item }

  if end == 0 or items[end - 1] == item { end - 1 } else { last_place(items, item, end - 1) }
}
