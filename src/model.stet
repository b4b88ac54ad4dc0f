// Learns and forgets examples, and decides which context to trust for each step.

part proofs/model

import ./counts { Counts, count_in, sightings }
import ./history { History }
import ./probability { Probability, product_of }
import ./runs { end_of, ends_with }
import ./tokens { Token, framed, opened, token_for, tokens_of, tokens_through }
import ./window { counts_just_the_window, forget_under_window, learn_under_window, without_latest }

pub data Settings {
  // How far back a step may look. The start of a sequence takes up one place in a context.
  max_context: Size = 3,

  // A context that was seen fewer times than this gives way to the next shorter one.
  min_evidence: Size = 2,

  // A context of this size or less never gives way. At 1, any two neighbors in a result were also
  // neighbors in an example. At 0, anything may follow a rare symbol.
  min_context: Size = 1,

  // How many of its latest examples a chain goes by. With none, every example counts.
  window: Size? = none,
}

pub type Chain<Symbol: Key + Copy + Owned> {
  pub readonly settings: Settings,

  // With a window, each learning that hasn't been undone.
  history: History<Symbol>?,

  // The examples that count now, and their steps.
  internal readonly counts: Counts<Symbol>,
}
  claim @counts.max_context == @settings.max_context and @history?.window == @settings.window
  claim if @history is some(history) { counts_just_the_window(@counts, history) }

// Two chains are equal if they have the same settings, examples and counts. With a window, they
// also need the same learnings in the same order, since those decide what will count later.
pub Chain is Equal

// What a step's probability rests on: its context was seen `total` times, and this step followed it
// `count` times. The model permits the step if `count` isn't 0.
pub data Evidence { context_size: Size, count: Int, total: Int }

pub data NotLearned {}

NotLearned is Shown {
  fn text(self) -> Text { "the chain doesn't have that example" }
}

pub fn Chain.new(settings: Settings = Settings {}) -> Chain<Symbol> {
  claim result.settings == settings and result.held_in_order().size == 0
  claim every example: List<Symbol> { result.times_learned(example) == 0 }

  history = settings.window.map(window => History<Symbol>.new(window))
  Chain { settings, history, counts: Counts.new(settings.max_context) }
}

// Adds an example. One that's learned twice counts twice. If that overfills the window, the oldest
// one there stops counting.
pub fn Chain.learn(edit self, example: [Symbol]) {
  claim @settings == old @settings
  claim if @has_window() {
    @held_in_order() == (old self).held_in_order() + [example]
  } else {
    every other: List<Symbol> {
      @times_learned(other) == (old self).times_learned(other) + Int(other == example)
    }
  }

  if edit @history is some(history) {
    learn_under_window(edit history, edit @counts, example)
  } else {
    @counts.add(example)
  }
}

// Undoes the latest call of `learn` with this example, even if it has left the window. If that
// makes room in the window, the last example to have left counts again.
pub fn Chain.forget(edit self, example: [Symbol]) fails NotLearned {
  claim never panics except [counts.count_up]  // Bringing an example back adds to 64-bit counts.
  claim fails == not (old self).holds(example)
  claim if fails { identical(self, old self) }
  claim @settings == old @settings
  claim if succeeds and @has_window() {
    @held_in_order() == without_latest((old self).held_in_order(), example)
  }

  claim if succeeds and not @has_window() {
    every other: List<Symbol> {
      @times_learned(other) == (old self).times_learned(other) - Int(other == example)
    }
  }

  if not @can_forget(example) { fail NotLearned {} }
  if edit @history is some(history) {
    forget_under_window(edit history, edit @counts, example)
  } else {
    @counts.remove(example)
  }
}

fn Chain.can_forget(self, example: [Symbol]) -> Bool {
  claim result == @holds(example)

  if @history is some(history) { history.has(example) } else { @counts.examples.has(example) }
}

// Returns how many of an example's learnings count, which leaves out those that were forgotten or
// have left the window.
pub fn Chain.times_learned(self, example: [Symbol]) -> Int { @counts.examples.get(example) else 0 }

pub fn Chain.is_empty(self) -> Bool { @counts.examples.is_empty() }

// Returns the evidence that a sequence with this beginning goes on with `next`, or ends there if
// `next` is none.
pub fn Chain.evidence(self, beginning: [Symbol], next: Symbol?) -> Evidence {
  claim @is_evidence(result, opened(beginning), token_for(next))
  claim result.count == @count_after(beginning, next)

  // If this leaves anything out, no context reaches the boundary that's put before it.
  recent = beginning.last_items(@settings.max_context)
  proof recent_symbols_are_enough(self, beginning, recent)

  @evidence_for_last(tokens_through(recent, next))
}

// Returns the probability that the model, with no demands, produces exactly this sequence.
pub fn Chain.probability(self, sequence: [Symbol]) -> Probability {
  claim result.is_zero() == not @permits(sequence)
  claim identical(result, @probability_of(sequence))

  tokens = tokens_of(sequence)
  var product = Probability.one()
  for last in 1..tokens.size {
    invariant product.is_zero() == not @permits_steps(tokens[..last])
    invariant identical(product, @probability_of_steps(tokens[..last]))

    evidence = @evidence_for_last(tokens[..last + 1])
    product = product.times(Probability.of(evidence.count, evidence.total))
  }

  product
}

fn Chain.evidence_for_last(self, tokens: [Token<Symbol>]) -> Evidence {
  require not tokens.is_empty()
  claim (result.count != 0) == @permits_last(tokens)
  claim @is_evidence(result, tokens[..tokens.size - 1], tokens[tokens.size - 1])

  context = @context_after(tokens[..tokens.size - 1])
  run = tokens.last_items(context.size + 1)
  Evidence { context_size: context.size, count: @count(run), total: @count(context) }
}

// Returns the longest end of the tokens so far that's trusted to decide the next step.
internal fn Chain.context_after(self, so_far: [Token<Symbol>]) -> [Token<Symbol>] {
  from so_far
  claim result == @context_of(so_far)

  var size = min(so_far.size, @settings.max_context)
  while size > 0 and not @trusts(so_far.last_items(size)) { size -= 1 }

  so_far.last_items(size)
}

fn Chain.trusts(self, context: [Token<Symbol>]) -> Bool {
  context.size <= @settings.min_context or @count(context) >= @settings.min_evidence
}

// Something follows every symbol, so a context's own count is also the total of what followed it.
// That holds for the start too: a lone boundary is counted at each end, and there are as many
// starts.
internal fn Chain.count(self, run: [Token<Symbol>]) -> Int {
  claim result == count_in(@counts.runs, run) and (result != 0) == @has_seen(run)

  @counts.runs.get(run) else 0
}

// Returns each context, with the runs that carry it one token further.
internal fn Chain.runs_by_context(self) -> Map<[Token<Symbol>], List<[Token<Symbol>]>> {
  claim every context, runs in result {
    every run in runs {
      @has_seen(run) and run.size > 0 and run[..run.size - 1] == context
    }
  }

  claim every _, runs in result { runs.all_distinct(run => run) }
  claim every run: List<Token<Symbol>> {
    if @has_seen(run) and run.size > 0 {
      result.get(run[..run.size - 1]) is some(runs) and runs.has(run)
    }
  }

  var groups = Map<[Token<Symbol>], List<[Token<Symbol>]>>()
  for run, _ in @counts.runs {
    invariant every context, runs in groups {
      every done in runs {
        @has_seen(done) and done.size > 0 and done[..done.size - 1] == context
      }
    }

    invariant every _, runs in groups {
      runs.all_distinct(done => done) and every done in runs { not _rest.has(done) }
    }

    invariant every done, _ in @counts.runs {
      if done.size > 0 and not _rest.has(done) {
        groups.get(done[..done.size - 1]) is some(runs) and runs.has(done)
      }
    }

    if not run.is_empty() { groups.get_or_insert(run[..run.size - 1], []).push(run) }
  }

  groups
}

// The claims above are written in terms of these definitions, which are never compiled.

// A chain keeps a history just when its settings have a window.
pub spec fn Chain.has_window(self) -> Bool { @history is not none }

// Whether an example has been learned more often than forgotten, even if it has left the window.
pub spec fn Chain.holds(self, example: [Symbol]) -> Bool {
  if @has_window() {
    @held_in_order().has(example)
  } else {
    count_in(@counts.examples, example) > 0
  }
}

// The examples that a chain with a window holds, oldest first. One without keeps no order.
pub spec fn Chain.held_in_order(self) -> [List<Symbol>] {
  if @history is some(history) { history.examples() } else { [] }
}

// Whether the model can produce a sequence: its start, each of its steps and its end.
pub spec fn Chain.permits(self, sequence: [Symbol]) -> Bool { @permits_steps(framed(sequence)) }

internal spec fn Chain.permits_steps(self, tokens: [Token<Symbol>]) -> Bool {
  tokens.size <= 1 or (@permits_steps(tokens[..tokens.size - 1]) and @permits_last(tokens))
}

// Whether the last token has been seen to follow the context of those before it.
internal spec fn Chain.permits_last(self, tokens: [Token<Symbol>]) -> Bool {
  last = tokens.last() else return false
  @has_seen(@context_of(tokens[..tokens.size - 1]) + [last])
}

// A sequence's probability is the product of those of its steps, including its start and its end.
pub spec fn Chain.probability_of(self, sequence: [Symbol]) -> Probability {
  @probability_of_steps(framed(sequence))
}

internal spec fn Chain.probability_of_steps(self, tokens: [Token<Symbol>]) -> Probability {
  if tokens.size <= 1 { return Probability.one() }

  so_far = tokens[..tokens.size - 1]
  step = @probability_of_step(@context_of(so_far), tokens[tokens.size - 1])
  product_of(@probability_of_steps(so_far), step)
}

internal spec fn Chain.probability_of_step(
  self,
  context: [Token<Symbol>],
  next: Token<Symbol>,
) -> Probability {
  Probability.of(@times_seen(context + [next]), @times_seen(context))
}

// Whether these are the numbers behind a step. Chain's own claim ties each to the examples.
internal spec fn Chain.is_evidence(
  self,
  evidence: Evidence,
  so_far: [Token<Symbol>],
  next: Token<Symbol>,
) -> Bool {
  context = @context_of(so_far)
  evidence.context_size == context.size
    and evidence.count == @times_seen(context + [next])
    and evidence.total == @times_seen(context)
}

// How often this step followed the context of a beginning. A `next` of none is the end.
pub spec fn Chain.count_after(self, beginning: [Symbol], next: Symbol?) -> Int {
  @times_seen(@context_of(opened(beginning)) + [token_for(next)])
}

// Whether these symbols are all different, and include each one that the examples have.
pub spec fn Chain.is_alphabet(self, symbols: [Symbol]) -> Bool {
  symbols.all_distinct(symbol => symbol) and every example, _ in @counts.examples {
    every symbol in example { symbols.has(symbol) }
  }
}

internal spec fn Chain.times_seen(self, run: [Token<Symbol>]) -> Int { count_in(@counts.runs, run) }

internal spec fn Chain.seen_runs(self) -> [List<Token<Symbol>>] { @counts.runs.keys() }

internal spec fn Chain.has_seen(self, run: [Token<Symbol>]) -> Bool {
  count_in(@counts.runs, run) > 0
}

internal spec fn Chain.context_of(self, so_far: [Token<Symbol>]) -> [Token<Symbol>] {
  so_far[so_far.size - @trusted_size(so_far, min(so_far.size, @settings.max_context))..]
}

// The size of the longest end of the tokens so far that's trusted, up to `limit`.
spec fn Chain.trusted_size(self, so_far: [Token<Symbol>], limit: Int) -> Int {
  require 0 <= limit <= so_far.size
  claim 0 <= result <= limit and @trusts_end(so_far, result)
  claim every size in result + 1..limit + 1 { not @trusts_end(so_far, size) }

  if @trusts_end(so_far, limit) { limit } else { @trusted_size(so_far, limit - 1) }
}

spec fn Chain.trusts_end(self, so_far: [Token<Symbol>], size: Int) -> Bool {
  size <= @settings.min_context
    or (size <= so_far.size
      and count_in(@counts.runs, so_far[so_far.size - size..]) >= @settings.min_evidence)
}
