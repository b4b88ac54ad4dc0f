# chains
This Stet package makes up sequences that resemble your examples, such as names, melodies or the
paths of a site's visitors. It learns which symbols follow which, and then draws new sequences that
meet your demands on their length, on chosen positions, on how they end and on what they contain. A
symbol is anything that can be a Map's key, such as a letter, a note or a record of your own.

It weighs every way of meeting the demands before it draws. So nothing is retried or patched up,
valid sequences keep their relative probabilities, and impossible demands are reported first.

It's proved that every result meets your demands and takes only steps that the model permits, and
that demands are never wrongly called impossible. How often each result comes up is only tested.
"What's proved" and "What's only tested" below give the details.

## A first example
Make a program with `stet new names tool empty`. In its folder, run `stet add FOLDER local/chains`,
where FOLDER is the path of this package. Then put this in src/main.stet:

```stet
import local/chains { Chain, Demands, Sampler, Settings }
import random

fn main() {
  var chain = Chain<Char>.new(Settings { max_context: 2 })
  for name in ["amelia", "marina", "melina", "selena", "valeria", "emilia"] {
    chain.learn(name.char_list())
  }

  var demands = Demands<Char>.new(5, 8)  // 5 to 8 letters,
  demands.restrict(:from_start(0), ['m', 's'])  // of which the first is m or s,
  demands.end_with(['i', 'a'])  // and the last two are ia.
  demands.rule_out_examples(chain)  // It's a new name,
  demands.limit_copying(chain, 5)  // takes at most 5 letters in a row from any example,
  demands.require_run(['e', 'l'])  // has el somewhere,
  demands.bar_run(['m', 'a'])  // and has ma nowhere.

  sampler = Sampler.new(chain, demands)  // This fails if nothing could meet the demands.
  var rng = random.new(7)
  for _ in 0..3 {
    draw = sampler.draw(edit rng)
    name = draw.symbols.map(letter => "{letter}").join("")
    Console.print("{name} {draw.probability}")
  }
}
```

A `Chain` holds what was learned, `Demands` say what you want, and a `Sampler` draws results that
meet them. `stet run` prints three names, each with the probability of drawing it:

```text
seleria 0.0502793
melia 0.536313
melia 0.536313
```

Only five names meet these demands, and melia is the likeliest. A draw may repeat an earlier one,
and "No result twice" below shows how to avoid that.

For a larger example, run `stet run demo/main.stet` in this package's folder. It invents names, a
tune and click paths.

## The calls
| Call | What it does |
|-|-|
| `Chain<T>.new(settings)` | It makes an empty chain. You can leave out the settings, which "The model" describes. |
| `chain.learn(example)` | It counts an example. One that's learned twice counts twice. |
| `chain.forget(example)` | It undoes the example's latest `learn`, or fails with `NotLearned`. |
| `chain.times_learned(example)` | It says how many times an example counts. |
| `chain.is_empty()` | It says whether no examples count. |
| `chain.probability(sequence)` | It returns a sequence's probability under the model. |
| `chain.evidence(beginning, next)` | It returns the counts behind one step. A `next` of none is the end. |
| `Demands<T>.new(min, max)` | A result's length is in this range, which includes both ends. For any length, make the maximum `Size.largest()`. |
| `demands.restrict(position, symbols)` | A result has one of these symbols at `:from_start(n)` or `:from_end(n)`, counting from 0. So it has to reach that position. Restricting it again allows only what both calls do. |
| `demands.start_with(symbols)`, `end_with` | A result starts or ends with these symbols. |
| `demands.bar_run(run)` | No result has this run anywhere. A run is some symbols next to each other, in order. |
| `demands.require_run(run)` | Every result has this run at least once. Required runs may come in any order, and may overlap each other or restricted positions. |
| `demands.rule_out(sequence)` | No result is exactly this. Longer ones may still contain it. |
| `demands.rule_out_examples(chain)` | No result is one of the examples that count in this chain now. Without this, a draw may repeat one. It needn't be the chain that you draw from. |
| `demands.limit_copying(chain, n)` | No result shares a run of more than n symbols with any one example that counts in this chain now. It can be any chain, and n may be 0. |
| `demands.are_met_by(sequence)` | It tests any sequence against all of the demands. |
| `Sampler.new(chain, demands)` | It does the weighing, or fails with an `Impossible`. It can also take a `memory_limit`. |
| `sampler.draw(edit rng)` | It returns `symbols`, their `probability` among the valid sequences, and their `model_probability` with no demands. |
| `sampler.probability_of_demands()` | It says how likely the model is to meet the demands by chance. |

You can make any number of each demand, in any order, and they all hold together. Make a sampler
once, and draw from it many times. Later changes to its chain or its demands don't affect it.

An `Impossible` gives one of these reasons:
- `:no_examples` means that the chain is empty.
- `:no_length` means that the range is empty, or too short for a restricted position.
- `:no_symbol(position)` means that the chain can produce none of the symbols allowed there.
- `:no_sequence` means that nothing meets the demands for some other reason, such as a barred run.
- `:too_large` means that weighing would pass the memory limit. The demands may still be possible.

A `Probability` can be printed, and has `to_float()`, `ln()` and `is_zero()`. It has a 64-bit
float's digits, but it's never rounded to zero, so a long sequence can report 8.1e-2000.

## What's proved
The proofs cover which sequences can be drawn, the counts, and the formulas for the probabilities.
**How often each sequence is drawn is only tested,** and so is the arithmetic in those formulas.

These are proved of draws and demands:
- Every draw takes only steps that the model permits, and meets all of your demands: on its length,
  its positions, barred and required runs, ruled-out sequences and copying.
- Each call that adds a demand adds just that one, whatever came before, and `are_met_by` is true
  just when all of them hold.
- Demands are refused only if no sequence that the model permits meets them, or as `:too_large`.
- Making a sampler finishes, for any chain and any demands, and so does every draw. Neither can
  panic.

These are proved of learning and forgetting:
- A chain's counts are exactly those of the examples that count. Forgetting an example leaves the
  counts that it would have had without that example's latest learning, with or without a window.
- `forget` is refused just when the example has been forgotten as often as it was learned, and then
  changes nothing.
- With a window, the examples that count are the latest that haven't been forgotten, as many as it
  has room for. `evidence`, `probability` and `is_empty` give exactly what they would for a chain
  with no window that learned only those.
- `evidence` uses the longest context that the settings trust, and returns how often the examples
  have that context and that step. The counts of all that can follow a context add up to its total.

These are proved of probabilities:
- A sequence's probability is the product of count / total over its steps. It's zero just when the
  model doesn't permit the sequence.
- A draw's `model_probability` is exactly that, whatever the demands, and its `probability` is that
  divided by `probability_of_demands()`. So the reported probabilities keep the model's proportions.
  None of the three is ever zero.
- At each place, weighing adds up every allowed next step just once, even where it stops early. That
  this makes `probability_of_demands()` the total for all the valid sequences is only tested.

These are proved of the memory limit:
- What a finished sampler keeps from weighing is within the limit, by the count that "The memory
  limit" describes. That real memory stays near that count is only tested.
- `:too_large` is given only if a worst-case count would pass the limit. That worst case is far too
  high if the maximum length is huge, or there are more than a few demands on runs, ruled-out
  sequences or copying. There, it's only tested that demands which fit aren't refused.

The proofs are checked for Int symbols, and mostly for Char, Text, a list and a variant too. They
assume that memory doesn't run out, and that no count or probability's exponent overflows 64 bits.
They don't say how long a call takes. Your release only has to prove them again if your own claims
or `must` lines rely on them.

## What's only tested
- The tests check that a sequence is really drawn with the probability that it reports. Each choice
  turns 53 random bits into a step, and the proofs only say that this step is a valid one. The tests
  measure each choice's share of the rolls, on sequences of 1,500 symbols too, and tally the draws
  of short ones.
- They check that the weights come to the total probability of the valid sequences, by comparing it
  and the draws' probabilities with two plain versions, to 12 digits. One lists every sequence of up
  to 6 symbols from 3 letters. The other works forward, on up to 53 symbols from 26 letters. Only
  the first has runs, ruled-out sequences and copying.
- They check that repeating or reordering demands leaves the odds and a seed's draws as they were.
  It's proved that the same sequences meet them.
- They check that probabilities are added, multiplied and divided correctly, and round just as a
  float would if its exponent had no limit. They also cover `to_float()`, `ln()` and the text.
- They check that learning, adding a demand and asking for evidence or a probability don't panic.
- They check which reason a refusal gives, its text, the default settings and the default limit.
- They check that `:too_large` is given just when the count passes the limit, and that every limit
  which allows the demands gives the same weights.
- They check that the count is fair, and that weighing keeps to the limit on its way to a refusal
  and in what it builds and frees again. They measure what's allocated, and test/memory.sh measures
  a built program's peak. They also check that demands take memory only in proportion to what you
  give them.
- They check that weighing stops early when the maximum length is huge, and is skipped for clashing
  positions and for demands beyond the chain's longest sequence.
- Speed is only tested. test/growth.sh counts how the work grows for forgetting, evidence, testing
  for copying and finding clashes. test/long_jobs.sh times large cases of those, and of learning
  under a window.
- test/importing.sh checks that a program can add the package and be released, with each of eight
  kinds of symbol.
- test/readme.sh checks that the first example prints what's shown, and that `different_names` is
  quick, and finishes when the names run out or the rest are unlikely.

To run the proofs and the tests, use `stet prove` and `stet test --scripts`.

## Known limits
- One example that loops for long can get "any length" refused as `:too_large`, as 300 reloads of a
  page did among 20,000 short visits. A maximum length cures it.
- Ruling out examples is dear with many different symbols. The default limit refuses it for 20,000
  sentences from 10,000 words.
- The memory limit doesn't bound time. It also leaves out the sampler's own form of the chain, which
  can be as large as the chain.
- A draw slows down with the number of different next steps.
- One example of 8,000 different symbols is refused at its own length, since every place is weighed
  for every state.
- Each required run can double what a sampler costs. The default limit refused 17 different required
  symbols.
- A chain's memory grows with the square of `max_context`, so keep that short. With a huge one, one
  example of a thousand symbols took 1.6 GB.

## The model
Each step, including the first symbol and the end, is chosen in proportion to how often it followed
its context in the examples. A step that never did isn't permitted. A step's context is the symbols
just before it, and the start of a sequence takes up one place in it. The model goes by the longest
context that was seen often enough, and doesn't blend in the shorter ones.

| Setting | Default | Meaning |
|-|-|-|
| `max_context` | 3 | A step may look this far back. Lower it for more novel results. |
| `min_evidence` | 2 | A context that was seen fewer times gives way to the next shorter one. |
| `min_context` | 1 | A context this short never gives way. At 0, anything may follow a rare symbol. |
| `window` | none | A chain goes by this many of its latest examples, which may be 0. With none, they all count. |

## A window
With a window, learning one example too many stops the oldest one there from counting.

```stet
var chain = Chain<Char>.new(Settings { window: 2 })
for word in ["ab", "ac", "ad"] { chain.learn(word.char_list()) }  // Only ac and ad count.
chain.forget(['a', 'd'])  // Now ab and ac do, as if ad had never been learned.
```

Each learning takes one place, whatever its length. Evidence, probabilities, new samplers,
`times_learned`, `is_empty`, `rule_out_examples` and `limit_copying` all go by just the examples
that count.

Forgetting still leaves the counts that you'd have had without the example, so it can bring back one
that had left the window. You can also forget one that has left, and then it never comes back.

**So a window doesn't bound a chain's memory.** The chain holds each learning until it's forgotten,
which takes about 240 bytes for a visit of 8 pages. To be rid of the old ones, forget them. New
learnings then reuse their memory.

## No result twice
Draw from one sampler, and skip the repeats. That takes a fraction of a second for thousands of
names.

Skipping slows down as your results use up the probability. If their `probability` adds up to p, a
new one takes 1 / (1 - p) draws on average. **So it takes too long if the rest are very unlikely,
and never finishes if you want more results than there are.** Then rule out those that you have, and
make a new sampler. The odds are the same either way, and it fails with `:no_sequence` when none are
left. But it weighs everything again, which is far too slow to do for each result. So skip first,
and rule out only after many repeats in a row:

```stet
import local/chains { Chain, Demands, Sampler }
import random { Rng }

// Returns this many different names, or all of them if there are fewer.
fn different_names(
  chain: Chain<Char>,
  take demands: Demands<Char>,
  count: Size,
  edit rng: Rng,
) -> Set<List<Char>> {
  var sampler = Sampler.new(chain, demands), names = Set<List<Char>>(), repeats = 0
  while names.size < count {
    repeats = if names.add(sampler.draw(edit rng).symbols) { 0 } else { repeats + 1 }
    if repeats == 1000 {
      for name in names { demands.rule_out(name) }
      sampler = Sampler.new(chain, demands) catch :no_sequence { break }
    }
  }

  names
}
```

## The memory limit
Weighing keeps to a limit in bytes, which is 1,000,000,000 unless you give another:

```stet
sampler = Sampler.new(chain, demands, memory_limit: 10_000_000) catch reason {
  Console.print(if reason is :too_large { "Try a shorter name." } else { "No name fits." })
  return
}
```

Demands that need more fail with `:too_large`. **That doesn't mean that they're impossible,** or
that they're possible: a higher limit may give a sampler, or `:no_sequence`. The refusals that need
no weighing come first, under any limit. They're `:no_examples`, `:no_length`, `:no_symbol`, and
`:no_sequence` for demands beyond the chain's longest sequence. A limit never changes a sampler's
draws or probabilities, and raising it never turns a sampler into a refusal.

The limit covers all that weighing keeps, whichever demands make it large, and all that's built on
the way for runs, ruled-out sequences and copying. It doesn't cover the chain, the demands, or the
sampler's own form of them, and each sampler has its own. Demands hold one copy of each run,
sequence and example that you give them, and a sampler has a copy of the demands.

It goes by a count that's the same on every machine. Each place that's really weighed counts 16
bytes for each context, 1 for each symbol and 96 more, and each ending counts another 48. Weighing
never holds more than twice the limit, even on its way to a refusal, and demands that need under
half of it aren't refused for size.

Demands on runs, ruled-out sequences and copying split the contexts into states, which then count
in their place. Each state also counts 80 bytes, and 32 for each step out of it. Until it's freed,
what's used to make them counts too: 96 bytes for each new state, up to 160 for each different way
that one of the runs or sequences begins, and the states of the pass before.

## Cost
Weighing goes through the places of a sequence, and at each it weighs every state. A state is a
context that a sequence can reach. It weighs every place up to the minimum length and the restricted
positions, even if the demands turn out to be impossible.

Beyond those, it stops once more room would change no weight. That's soon for names, but it depends
on how long the chain can go on looping, and not on its examples' mean length. So give a large chain
the maximum length that you want.

If the shortest lengths let the positions from the start and from the end overlap, each of those
lengths also weighs its own ending, unless the positions clash there. Fixed starts and endings
nearly always clash, but two lone positions don't, and that can take gigabytes. A clash is usually
found at once. **If a start and an ending nearly match at very many overlaps, the time grows with
the square of their length.** A minimum length that keeps the two ends apart avoids both costs.

The other demands add states, though only those that can be reached within the maximum length.

| Demand | What it adds |
|-|-|
| Ruling out | It adds up to one state for each symbol of each sequence. |
| Barring a run | It adds up to one for each symbol, and a dead end for each context that it can end in. The time for a run that repeats itself grows with its square. |
| Limiting copying to n | It bars each run of n + 1 in the examples, so it adds up to n + 1 states for each of their symbols. It takes that much time even where they repeat themselves. |
| Requiring a run | **Each one can double the states,** and add one for each of its own symbols. |

`are_met_by` searches the sequence once for each barred or required run. For copying, its time goes
with the sequence's length plus the examples', whatever the limits. Meanwhile it holds an index of
the sequence, which takes about 250 bytes a symbol.

`evidence` reads only the last `max_context` symbols of a beginning, so you can give it the whole of
a long one. With a window of any size, a learning counts one example and takes away at most one.
Forgetting costs about what learning does, whichever example it is and however many the chain holds.

As a guide, learning a million symbols takes up to about a second, and making a sampler from them
takes up to a few seconds. To time that on your machine, build the benchmark with
`stet build bench/main.stet -o tmp/bench`, and run `tmp/bench`. The other programs in bench/ try
large demands and long jobs.
