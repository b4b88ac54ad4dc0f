// What a sequence has to be like: a range of lengths, and the symbols allowed at chosen positions.

// Both count from 0, so `:from_end(0)` is the last symbol, whatever the length.
pub type Position = from_start(Size) | from_end(Size)

pub type Demands<Symbol: Key + Copy + Owned> {
  pub readonly min_length: Size,
  pub readonly max_length: Size,
  allowed: Map<Position, Set<Symbol>>,
}

// The range includes both of its ends.
pub fn Demands.new(min_length: Size, max_length: Size) -> Demands<Symbol> {
  Demands { min_length, max_length, allowed: Map() }
}

// Demands that a sequence reach this position, and have one of these symbols there. Earlier demands
// still hold, so restricting a position again can only narrow it.
pub fn Demands.restrict(edit self, position: Position, symbols: [Symbol]) {
  var allowed = Set.of(symbols)
  if @allowed.get(position) is some(earlier) { allowed.retain(symbol => earlier.has(symbol)) }
  @allowed[position] = allowed
}

pub fn Demands.start_with(edit self, symbols: [Symbol]) {
  for at, symbol in symbols { @restrict(:from_start(at), [symbol]) }
}

pub fn Demands.end_with(edit self, symbols: [Symbol]) {
  for at, symbol in symbols { @restrict(:from_end(symbols.size - 1 - at), [symbol]) }
}

pub fn Demands.are_met_by(self, sequence: [Symbol]) -> Bool {
  @min_length <= sequence.size <= @max_length
    and @allowed.all((position, symbols) => has_one_of(sequence, position, symbols))
}

fn has_one_of<Symbol: Key>(sequence: [Symbol], position: Position, symbols: Set<Symbol>) -> Bool {
  at = match position {
    :from_start(before) => before
    :from_end(after) => sequence.size - 1 - after
  }

  0 <= at < sequence.size and symbols.has(sequence[at])
}
