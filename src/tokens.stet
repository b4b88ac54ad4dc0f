// The form in which a sequence is counted and looked up.

// A sequence is counted with a boundary on each side of it, so that how it starts and how it ends
// are learned in the same way as its other steps.
pub type Token<Symbol> = boundary | symbol(Symbol)

internal fn tokens_of<Symbol: Key + Copy + Owned>(sequence: [Symbol]) -> List<Token<Symbol>> {
  claim result == framed(sequence)

  tokens_through(sequence, none)
}

// Returns the tokens from the start through the step after a beginning. A `next` of none is the
// end.
internal fn tokens_through<Symbol: Key + Copy + Owned>(
  beginning: [Symbol],
  next: Symbol?,
) -> List<Token<Symbol>> {
  claim result == opened(beginning) + [token_for(next)]

  var tokens: List<Token<Symbol>> = [:boundary]
  for symbol in beginning { tokens.push(:symbol(symbol)) }
  tokens.push(if next is some(symbol) { :symbol(symbol) } else { :boundary })
  tokens
}

// The claims are written in terms of these definitions, which are never compiled.

internal spec fn framed<Symbol: Key + Copy + Owned>(sequence: [Symbol]) -> [Token<Symbol>] {
  [Token<Symbol>.boundary]
    + sequence.map(symbol => Token<Symbol>.symbol(symbol))
    + [Token<Symbol>.boundary]
}

// The tokens of a sequence that has begun, and hasn't ended yet.
internal spec fn opened<Symbol: Key + Copy + Owned>(beginning: [Symbol]) -> [Token<Symbol>] {
  [Token<Symbol>.boundary] + beginning.map(symbol => Token<Symbol>.symbol(symbol))
}

internal spec fn token_for<Symbol: Key + Copy + Owned>(next: Symbol?) -> Token<Symbol> {
  if next is some(symbol) { :symbol(symbol) } else { :boundary }
}
