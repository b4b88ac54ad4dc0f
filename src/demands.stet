// What a sequence has to be like: a range of lengths, and the symbols allowed at chosen positions.

// Both count from 0, so `:from_end(0)` is the last symbol, whatever the length.
pub type Position = from_start(Size) | from_end(Size)

pub type Demands<Symbol: Key + Copy + Owned> {
  pub readonly min_length: Size,
  pub readonly max_length: Size,
  allowed: Map<Position, Set<Symbol>>,
}

// The range includes both of its ends.
pub fn Demands.new(min_length: Size, max_length: Size) -> Demands<Symbol> {
  Demands { min_length, max_length, allowed: Map() }
}

// Demands that a sequence reach this position, and have one of these symbols there. Earlier demands
// still hold, so restricting a position again can only narrow it.
pub fn Demands.restrict(edit self, position: Position, symbols: [Symbol]) {
  var allowed = Set.of(symbols)
  if @allowed.get(position) is some(earlier) { allowed.retain(symbol => earlier.has(symbol)) }
  @allowed[position] = allowed
}

pub fn Demands.start_with(edit self, symbols: [Symbol]) {
  for at, symbol in symbols { @restrict(:from_start(at), [symbol]) }
}

pub fn Demands.end_with(edit self, symbols: [Symbol]) {
  for at, symbol in symbols { @restrict(:from_end(symbols.size - 1 - at), [symbol]) }
}

pub fn Demands.are_met_by(self, sequence: [Symbol]) -> Bool {
  @min_length <= sequence.size <= @max_length
    and @allowed.all((position, symbols) => has_one_of(sequence, position, symbols))
}

// How many symbols at each end of a sequence it takes to cover all of the restricted positions.
internal data Reach { from_start: Int, from_end: Int }

internal fn Demands.reach(self) -> Reach {
  var reach = Reach { from_start: 0, from_end: 0 }
  for position, _ in @allowed {
    match position {
      :from_start(before) => reach.from_start = max(reach.from_start, before + 1)
      :from_end(after) => reach.from_end = max(reach.from_end, after + 1)
    }
  }

  reach
}

// Returns the least length from `min_length` up that has all of the restricted positions.
internal fn Demands.shortest(self) -> Int {
  reach = @reach()
  max(@min_length, max(reach.from_start, reach.from_end))
}

// Says which of these symbols may stand at a place that has this many others before and after it.
internal fn Demands.allowed_among(
  self,
  symbols: [Symbol],
  before: Size,
  after: Size,
) -> List<Bool> {
  from_start = @allowed.get(:from_start(before))
  from_end = @allowed.get(:from_end(after))
  symbols.map(symbol => (from_start?.has(symbol) else true) and (from_end?.has(symbol) else true))
}

// Returns a position that allows none of these symbols, if there is one.
internal fn Demands.position_without(self, symbols: [Symbol]) -> Position? {
  for position, allowed in @allowed {
    if not symbols.any(symbol => allowed.has(symbol)) { return position }
  }

  none
}

fn has_one_of<Symbol: Key>(sequence: [Symbol], position: Position, symbols: Set<Symbol>) -> Bool {
  at = match position {
    :from_start(before) => before
    :from_end(after) => sequence.size - 1 - after
  }

  0 <= at < sequence.size and symbols.has(sequence[at])
}
