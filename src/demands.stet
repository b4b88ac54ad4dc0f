// What a sequence has to be like: a range of lengths, the symbols allowed at chosen positions, and
// what it may have anywhere.

import ./model { Chain }
import ./run_index { RunIndex }
import ./runs { copies_more_than, has_run, occurs_in, shares_less_too, shares_more_than }

// A sequence this short, such as a name, is quicker to search again and again than to index.
const longest_unindexed = 16

// Both count from 0, so `:from_end(0)` is the last symbol, whatever the length.
pub type Position = from_start(Size) | from_end(Size)

pub type Demands<Symbol: Key + Copy + Owned> {
  pub readonly min_length: Size,
  pub readonly max_length: Size,
  internal readonly allowed: Map<Position, Set<Symbol>>,

  // How many symbols at each end of a sequence it takes to cover the restricted positions.
  internal readonly start_reach: Int = 0,
  internal readonly end_reach: Int = 0,

  // A demand that every length in the range meets is left out of these, so that it costs nothing.
  internal readonly barred: Set<List<Symbol>> = Set(),
  internal readonly required: Set<List<Symbol>> = Set(),
  internal readonly ruled_out: Set<List<Symbol>> = Set(),

  // For each example, the longest run that may be copied from it.
  internal readonly copy_limits: Map<List<Symbol>, Size> = Map(),
}
  claim @start_reach >= 0 and @end_reach >= 0
  claim every position, _ in @allowed { fits_within(position, @start_reach, @end_reach) }
  claim @start_reach == 0
    or any position, _ in @allowed { position is :from_start(n) and n + 1 == @start_reach }
  claim @end_reach == 0
    or any position, _ in @allowed { position is :from_end(n) and n + 1 == @end_reach }

// The range includes both of its ends.
pub fn Demands.new(min_length: Size, max_length: Size) -> Demands<Symbol> {
  claim every sequence: List<Symbol> {
    result.hold_for(sequence) == (min_length <= sequence.size <= max_length)
  }

  Demands { min_length, max_length, allowed: Map() }
}

// Demands that a sequence reach this position, and have one of these symbols there. Earlier demands
// still hold, so restricting a position again can only narrow it.
pub fn Demands.restrict(edit self, position: Position, symbols: [Symbol]) {
  claim every sequence: List<Symbol> {
    @hold_for(sequence)
      == ((old self).hold_for(sequence)
        and symbol_at(sequence, position) is some(symbol)
        and symbols.has(symbol))
  }

  @allowed[position] = still_allowed(@allowed.get(position), symbols)
  match position {
    :from_start(before) => @start_reach = max(@start_reach, before + 1)
    :from_end(after) => @end_reach = max(@end_reach, after + 1)
  }
}

pub fn Demands.start_with(edit self, symbols: [Symbol]) {
  claim every sequence: List<Symbol> {
    @hold_for(sequence)
      == ((old self).hold_for(sequence)
        and sequence.size >= symbols.size
        and every i, symbol in symbols { sequence[i] == symbol })
  }

  for at, symbol in symbols { @restrict(:from_start(at), [symbol]) }
}

pub fn Demands.end_with(edit self, symbols: [Symbol]) {
  claim every sequence: List<Symbol> {
    @hold_for(sequence)
      == ((old self).hold_for(sequence)
        and sequence.size >= symbols.size
        and every i, symbol in symbols { sequence[sequence.size - symbols.size + i] == symbol })
  }

  for at, symbol in symbols {
    invariant every sequence: List<Symbol> {
      @hold_for(sequence)
        == ((old self).hold_for(sequence)
          and (at == 0 or sequence.size >= symbols.size)
          and every i in 0..at { sequence[sequence.size - symbols.size + i] == symbols[i] })
    }

    @restrict(:from_end(symbols.size - 1 - at), [symbol])
  }
}

// Demands that a sequence not have these symbols next to each other, in this order, anywhere.
pub fn Demands.bar_run(edit self, run: [Symbol]) {
  claim every sequence: List<Symbol> {
    @hold_for(sequence) == ((old self).hold_for(sequence) and not occurs_in(run, sequence))
  }

  if run.size <= @max_length { @barred.add(run) }
}

// Demands that a sequence have this run at least once. Required runs may come in any order, and may
// overlap. Each one can double what a sampler costs.
pub fn Demands.require_run(edit self, run: [Symbol]) {
  claim every sequence: List<Symbol> {
    @hold_for(sequence) == ((old self).hold_for(sequence) and occurs_in(run, sequence))
  }

  if not run.is_empty() { @required.add(run) }
}

// Demands that a sequence not be exactly this one. A longer one may still contain it.
pub fn Demands.rule_out(edit self, unwanted: [Symbol]) {
  claim every sequence: List<Symbol> {
    @hold_for(sequence) == ((old self).hold_for(sequence) and sequence != unwanted)
  }

  if @min_length <= unwanted.size <= @max_length { @ruled_out.add(unwanted) }
}

// Rules out each example that counts in the chain now. It needn't be the chain that's drawn from.
pub fn Demands.rule_out_examples(edit self, chain: Chain<Symbol>) {
  claim every sequence: List<Symbol> {
    @hold_for(sequence) == ((old self).hold_for(sequence) and chain.times_learned(sequence) == 0)
  }

  for example, _ in chain.counts.examples { @rule_out(example) }
}

// Demands that a sequence share no run of more than `longest` symbols with any one of the examples
// that counts in the chain now. It needn't be the chain that's drawn from.
pub fn Demands.limit_copying(edit self, chain: Chain<Symbol>, longest: Size) {
  claim every sequence: List<Symbol> {
    @hold_for(sequence)
      == ((old self).hold_for(sequence) and every example, _ in chain.counts.examples {
        not shares_more_than(sequence, example, longest)
      })
  }

  for example, _ in chain.counts.examples { @limit_copying_of(example, longest) }
}

fn Demands.limit_copying_of(edit self, example: [Symbol], longest: Size) {
  claim every sequence: List<Symbol> {
    @hold_for(sequence)
      == ((old self).hold_for(sequence) and not shares_more_than(sequence, example, longest))
  }

  if @copy_limits.get(example) is some(earlier) {
    prove every sequence: List<Symbol> {
      if shares_more_than(sequence, example, max(earlier, longest)) {
        shares_more_than(sequence, example, min(earlier, longest))
      }
    } by {
      shares_less_too(sequence, example, min(earlier, longest), max(earlier, longest))
    }
  }

  if longest < min(@max_length, @copy_limits.get(example) else example.size) {
    @copy_limits[example] = longest
  }
}

pub fn Demands.are_met_by(self, sequence: [Symbol]) -> Bool {
  claim result == @hold_for(sequence)

  @min_length <= sequence.size <= @max_length
    and @allowed.all((position, symbols) => has_one_of(sequence, position, symbols))
    and not @barred.any(run => has_run(sequence, run))
    and @required.all(run => has_run(sequence, run))
    and not @ruled_out.has(sequence)
    and not @copies_too_much(sequence)
}

fn Demands.copies_too_much(self, sequence: [Symbol]) -> Bool {
  claim result
    == any example, longest in @copy_limits { shares_more_than(sequence, example, longest) }

  if sequence.size <= longest_unindexed or @copy_limits.is_empty() {
    return @copy_limits.any((example, longest) => copies_more_than(sequence, example, longest))
  }

  index = RunIndex.new(sequence)
  @copy_limits.any((example, longest) => {
    longest < sequence.size and index.copies_more_than(example, longest)
  })
}

// Returns the least length from `min_length` up that has all of the restricted positions.
internal fn Demands.shortest(self) -> Int { max(@min_length, max(@start_reach, @end_reach)) }

// Says which of these symbols may stand at a place that has this many others before and after it.
internal fn Demands.allowed_among(
  self,
  symbols: [Symbol],
  before: Size,
  after: Size,
) -> List<Bool> {
  claim result.size == symbols.size
  claim every i, symbol in symbols { result[i] == @allow_at(symbol, before, after) }

  // Without `read`, the sets would be copied, and the memory limit wouldn't count the copies.
  from_start: read Set<Symbol>? = @allowed.get(:from_start(before))
  from_end: read Set<Symbol>? = @allowed.get(:from_end(after))
  symbols.map(symbol => (from_start?.has(symbol) else true) and (from_end?.has(symbol) else true))
}

// Returns a position that allows none of these symbols, if there is one.
internal fn Demands.position_without(self, symbols: [Symbol]) -> Position? {
  claim if result is not none {
    every sequence: List<Symbol> {
      if @hold_for(sequence) {
        any symbol in sequence { not symbols.has(symbol) }
      }
    }
  }

  for position, allowed in @allowed {
    if not symbols.any(symbol => allowed.has(symbol)) { return position }
  }

  none
}

// Returns those of the symbols that a position's earlier restriction allows too, if it has one.
fn still_allowed<Symbol: Key + Copy + Owned>(
  earlier: read Set<Symbol>?,
  symbols: [Symbol],
) -> Set<Symbol> {
  claim every symbol: Symbol {
    result.has(symbol) == (symbols.has(symbol) and (earlier?.has(symbol) else true))
  }

  Set.of(symbols.filter(symbol => earlier?.has(symbol) else true))
}

fn has_one_of<Symbol: Key>(sequence: [Symbol], position: Position, symbols: Set<Symbol>) -> Bool {
  at = match position {
    :from_start(before) => before
    :from_end(after) => sequence.size - 1 - after
  }

  0 <= at < sequence.size and symbols.has(sequence[at])
}

// The claims are written in terms of these definitions, which are never compiled.

pub spec fn Demands.hold_for(self, sequence: [Symbol]) -> Bool {
  @min_length <= sequence.size <= @max_length
    and @runs_hold_for(sequence)
    and every position, symbols in @allowed {
      symbol_at(sequence, position) is some(symbol) and symbols.has(symbol)
    }
}

// Whether a sequence meets the demands that aren't on its length or its positions.
internal spec fn Demands.runs_hold_for(self, sequence: [Symbol]) -> Bool {
  not has_barred_or_copied_run(sequence, self)
    and (every run in @required { occurs_in(run, sequence) })
    and every unwanted in @ruled_out { sequence != unwanted }
}

// Whether a sequence has a run that's barred, or that's too long a copy.
internal spec fn has_barred_or_copied_run<Symbol: Key + Copy + Owned>(
  sequence: [Symbol],
  demands: Demands<Symbol>,
) -> Bool {
  (any run in demands.barred { occurs_in(run, sequence) })
    or any example, longest in demands.copy_limits { shares_more_than(sequence, example, longest) }
}

// Whether there are any demands but those on the length and the positions.
pub spec fn Demands.has_runs(self) -> Bool {
  @barred.size + @required.size + @ruled_out.size + @copy_limits.size > 0
}

pub spec fn symbol_at<Symbol: Key + Copy + Owned>(
  sequence: [Symbol],
  position: Position,
) -> Symbol? {
  match position {
    :from_start(n) => if n < sequence.size { sequence[n] } else { none }
    :from_end(n) => if n < sequence.size { sequence[sequence.size - 1 - n] } else { none }
  }
}

internal spec fn Demands.exclude_length(self, length: Int) -> Bool {
  every sequence: List<Symbol> { sequence.size != length or not @hold_for(sequence) }
}

// Whether a symbol may stand at a place that has this many others before and after it.
internal spec fn Demands.allow_at(self, symbol: Symbol, before: Int, after: Int) -> Bool {
  every position, symbols in @allowed {
    symbols.has(symbol) or match position {
      :from_start(n) => n != before
      :from_end(n) => n != after
    }
  }
}

spec fn fits_within(position: Position, start_reach: Int, end_reach: Int) -> Bool {
  match position {
    :from_start(n) => n < start_reach
    :from_end(n) => n < end_reach
  }
}

// Positions can be checked one place at a time, which is how a sequence is weighed and drawn.
internal proof fn hold_place_by_place<Symbol: Key + Copy + Owned>(
  demands: Demands<Symbol>,
  sequence: [Symbol],
) {
  claim demands.hold_for(sequence)
    == (demands.shortest() <= sequence.size <= demands.max_length
      and demands.runs_hold_for(sequence)
      and every at, symbol in sequence { demands.allow_at(symbol, at, sequence.size - 1 - at) })
}
