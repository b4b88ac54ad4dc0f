// Counts what follows each short context in a set of examples.

// A sequence is counted with a boundary on each side of it, so that how it starts and how it ends
// are learned in the same way as its other steps.
pub type Token<Symbol> = boundary | symbol(Symbol)

pub data Settings {
  // How far back a step may look. The start of a sequence takes up one place in a context.
  max_context: Size = 3,
}

pub type Chain<Symbol: Key + Copy + Owned> {
  pub readonly settings: Settings,

  // How many times each example was learned. The counts alone can't show whether one was, since
  // all of its steps may have come from other examples.
  examples: Map<List<Symbol>, Int>,

  // How many times each run of tokens was seen. A run is a context and the token that followed it.
  // The empty run is counted at every step, and no count is 0.
  counts: Map<List<Token<Symbol>>, Int>,
}

// Two chains are equal if they have the same settings, examples and counts.
pub Chain is Equal

pub data NotLearned {}

NotLearned is Shown {
  fn text(self) -> Text { "the chain doesn't have that example" }
}

pub fn Chain.new(settings: Settings = Settings {}) -> Chain<Symbol> {
  Chain { settings, examples: Map(), counts: Map() }
}

// Adds an example. One that's learned twice counts twice.
pub fn Chain.learn(edit self, example: [Symbol]) {
  @examples.get_or_insert(example, 0) += 1
  tokens = tokens_of(example)
  for run in runs_in(tokens, @settings.max_context) { @counts.get_or_insert(run, 0) += 1 }
}

// Undoes one call of `learn` with this example.
pub fn Chain.forget(edit self, example: [Symbol]) fails NotLearned {
  if not @examples.has(example) { fail NotLearned {} }

  count_down(edit @examples, example)
  tokens = tokens_of(example)
  for run in runs_in(tokens, @settings.max_context) { count_down(edit @counts, run) }
}

// Returns how many times an example has been learned, less the times that it was forgotten.
pub fn Chain.times_learned(self, example: [Symbol]) -> Int { @examples.get(example) else 0 }

fn count_down<Item: Key + Copy + Owned>(edit counts: Map<List<Item>, Int>, key: [Item]) {
  edit count = counts.get(key) else panic("only what was counted is taken away")
  count -= 1
  if count == 0 { counts.swap_remove(key) }
}

fn tokens_of<Symbol: Copy + Owned>(sequence: [Symbol]) -> List<Token<Symbol>> {
  var tokens: List<Token<Symbol>> = [:boundary]
  for symbol in sequence { tokens.push(:symbol(symbol)) }
  tokens.push(:boundary)
  tokens
}

// Returns the runs that end at each token but the first, since the start doesn't follow anything.
fn runs_in<Item>(tokens: [Item], max_context: Size) -> List<[Item]> {
  var runs = List<[Item]>()
  for end in 2..tokens.size + 1 {
    for size in 0..min(max_context + 1, end) + 1 { runs.push(tokens[end - size..end]) }
  }

  runs
}
