// Counts what follows each short context in a set of examples, and decides which context to trust.

import ./probability { Probability }

// A sequence is counted with a boundary on each side of it, so that how it starts and how it ends
// are learned in the same way as its other steps.
pub type Token<Symbol> = boundary | symbol(Symbol)

pub data Settings {
  // How far back a step may look. The start of a sequence takes up one place in a context.
  max_context: Size = 3,

  // A context that was seen fewer times than this gives way to the next shorter one.
  min_evidence: Size = 2,

  // A context of this size or less never gives way. At 1, any two neighbors in a result were also
  // neighbors in an example. At 0, anything may follow a rare symbol.
  min_context: Size = 1,
}

pub type Chain<Symbol: Key + Copy + Owned> {
  pub readonly settings: Settings,

  // How many times each example was learned. The counts alone can't show whether one was, since
  // all of its steps may have come from other examples.
  examples: Map<List<Symbol>, Int>,

  // How many times each run of tokens was seen. A run is a context and the token that followed it.
  // The empty run is counted at every step, and no count is 0.
  counts: Map<List<Token<Symbol>>, Int>,
}

// Two chains are equal if they have the same settings, examples and counts.
pub Chain is Equal

// What a step's probability rests on: its context was seen `total` times, and this step followed it
// `count` times. The model permits the step if `count` isn't 0.
pub data Evidence { context_size: Size, count: Int, total: Int }

pub data NotLearned {}

NotLearned is Shown {
  fn text(self) -> Text { "the chain doesn't have that example" }
}

pub fn Chain.new(settings: Settings = Settings {}) -> Chain<Symbol> {
  Chain { settings, examples: Map(), counts: Map() }
}

// Adds an example. One that's learned twice counts twice.
pub fn Chain.learn(edit self, example: [Symbol]) {
  @examples.get_or_insert(example, 0) += 1
  tokens = tokens_of(example)
  for run in runs_in(tokens, @settings.max_context) { @counts.get_or_insert(run, 0) += 1 }
}

// Undoes one call of `learn` with this example.
pub fn Chain.forget(edit self, example: [Symbol]) fails NotLearned {
  if not @examples.has(example) { fail NotLearned {} }

  count_down(edit @examples, example)
  tokens = tokens_of(example)
  for run in runs_in(tokens, @settings.max_context) { count_down(edit @counts, run) }
}

// Returns how many times an example has been learned, less the times that it was forgotten.
pub fn Chain.times_learned(self, example: [Symbol]) -> Int { @examples.get(example) else 0 }

pub fn Chain.is_empty(self) -> Bool { @examples.is_empty() }

// Returns the evidence that a sequence with this beginning goes on with `next`, or ends there if
// `next` is none.
pub fn Chain.evidence(self, beginning: [Symbol], next: Symbol?) -> Evidence {
  var tokens = tokens_of(beginning)
  if next is some(symbol) { tokens[tokens.size - 1] = :symbol(symbol) }
  @evidence_for_last(tokens)
}

// Returns the probability that the model, with no demands, produces exactly this sequence.
pub fn Chain.probability(self, sequence: [Symbol]) -> Probability {
  tokens = tokens_of(sequence)
  var product = Probability.one()
  for end in 2..tokens.size + 1 {
    evidence = @evidence_for_last(tokens[..end])
    product = product.times(Probability.of(evidence.count, evidence.total))
  }

  product
}

fn Chain.evidence_for_last(self, tokens: [Token<Symbol>]) -> Evidence {
  require not tokens.is_empty()

  context = @context_after(tokens[..tokens.size - 1])
  run = tokens.last_items(context.size + 1)
  Evidence { context_size: context.size, count: @count(run), total: @count(context) }
}

// Returns the longest end of a history that's trusted to decide the next step.
internal fn Chain.context_after(self, history: [Token<Symbol>]) -> [Token<Symbol>] {
  from history

  var size = min(history.size, @settings.max_context)
  while size > 0 and not @trusts(history.last_items(size)) { size -= 1 }
  history.last_items(size)
}

fn Chain.trusts(self, context: [Token<Symbol>]) -> Bool {
  context.size <= @settings.min_context or @count(context) >= @settings.min_evidence
}

// Something follows every symbol, so a context's own count is also the total of what followed it.
// That holds for the start too: a lone boundary is counted at each end, and there are as many
// starts.
internal fn Chain.count(self, run: [Token<Symbol>]) -> Int { @counts.get(run) else 0 }

// Returns each context, with the runs that carry it one token further.
internal fn Chain.runs_by_context(self) -> Map<[Token<Symbol>], List<[Token<Symbol>]>> {
  var groups = Map<[Token<Symbol>], List<[Token<Symbol>]>>()
  for run, _ in @counts {
    if not run.is_empty() { groups.get_or_insert(run[..run.size - 1], []).push(run) }
  }

  groups
}

fn count_down<Item: Key + Copy + Owned>(edit counts: Map<List<Item>, Int>, key: [Item]) {
  edit count = counts.get(key) else panic("only what was counted is taken away")
  count -= 1
  if count == 0 { counts.swap_remove(key) }
}

fn tokens_of<Symbol: Copy + Owned>(sequence: [Symbol]) -> List<Token<Symbol>> {
  var tokens: List<Token<Symbol>> = [:boundary]
  for symbol in sequence { tokens.push(:symbol(symbol)) }
  tokens.push(:boundary)
  tokens
}

// Returns the runs that end at each token but the first, since the start doesn't follow anything.
fn runs_in<Item>(tokens: [Item], max_context: Size) -> List<[Item]> {
  var runs = List<[Item]>()
  for end in 2..tokens.size + 1 {
    for size in 0..min(max_context, end - 1) + 2 { runs.push(tokens[end - size..end]) }
  }

  runs
}
