# chains
A Stet package that learns which symbols follow which from examples, and draws new sequences that
meet your demands on length, fixed positions, endings, runs of symbols and novelty. A symbol is
anything that can be a Map's key: a letter, a note, a page, a record of your own.

It weighs every way of meeting the demands before it draws. So nothing is retried or patched up,
valid sequences keep their relative probabilities, and impossible demands are reported first.

## Using it
Add this folder to your project with `stet add FOLDER local/chains`, and then:

```stet
import local/chains { Chain, Demands, Sampler, Settings }
import random

fn main() {
  var chain = Chain<Char>.new(Settings { max_context: 2 })
  for name in ["amelia", "marina", "melina", "selena", "valeria", "emilia"] {
    chain.learn(name.char_list())
  }

  var demands = Demands<Char>.new(5, 8)  // 5 to 8 letters,
  demands.restrict(:from_start(0), ['m', 's'])  // of which the first is m or s,
  demands.end_with(['i', 'a'])  // and the last two are ia.
  demands.rule_out_examples(chain)  // It's a new name,
  demands.limit_copying(chain, 5)  // takes at most 5 letters in a row from any example,
  demands.require_run(['e', 'l'])  // has el somewhere,
  demands.bar_run(['m', 'a'])  // and has ma nowhere.

  sampler = Sampler.new(chain, demands)  // This fails if nothing could meet the demands.
  var rng = random.new(7)
  for _ in 0..3 {
    draw = sampler.draw(edit rng)
    name = draw.symbols.map(letter => "{letter}").join("")
    Console.print("{name} {draw.probability}")
  }
}
```

demo/main.stet invents names, a tune and click paths. Build it with
`stet build demo/main.stet -o tmp/demo`, and run `tmp/demo`.

| Call | What it does |
|-|-|
| `chain.learn(example)` | Counts an example. One that's learned twice counts twice. If that overfills a window, the oldest one there stops counting. |
| `chain.forget(example)` | Undoes its latest `learn`, or fails with `NotLearned`. |
| `chain.times_learned(example)` | Says how many times an example counts. |
| `chain.is_empty()` | Says whether no examples count. |
| `chain.probability(sequence)` | Returns a sequence's probability under the model. |
| `chain.evidence(beginning, next)` | Returns the counts behind one step. A `next` of none is the end. |
| `Demands<T>.new(min, max)` | Demands a length in this range, including both ends. |
| `demands.restrict(position, symbols)` | Allows only these symbols at `:from_start(n)` or `:from_end(n)`, counting from 0. The sequence has to reach that position. Restricting it again narrows it. |
| `demands.start_with(symbols)`, `end_with` | Fixes the first or last symbols. |
| `demands.bar_run(run)` | No result has these symbols next to each other, in this order, anywhere. |
| `demands.require_run(run)` | Every result has this run at least once. Required runs may come in any order, and may overlap each other or restricted positions. |
| `demands.rule_out(sequence)` | No result is exactly this. Longer ones may still contain it. |
| `demands.rule_out_examples(chain)` | Rules out each example that counts in a chain now. It needn't be the chain that you draw from. |
| `demands.limit_copying(chain, n)` | No result shares a run of more than n symbols with any one example that counts in a chain now. n may be 0. |
| `demands.are_met_by(sequence)` | Tests any sequence against all of the demands. |
| `Sampler.new(chain, demands)` | Does the weighing, or fails with an `Impossible`: `:no_examples`, `:no_length`, `:no_symbol(position)`, `:no_sequence` or `:too_large`. It can also take a `memory_limit`. |
| `sampler.draw(edit rng)` | Returns `symbols`, their `probability` among the valid sequences, and their `model_probability` with no demands. |
| `sampler.probability_of_demands()` | Says how likely the model is to meet the demands by chance. |

You can make any number of each demand, in any order, and they all hold together. If those on runs,
ruled-out sequences and copying leave nothing, the reason is `:no_sequence`, since `:no_length` and
`:no_symbol` look only at lengths and positions.

A `Probability` can be printed, and has `to_float()`, `ln()` and `is_zero()`. It's never rounded to
zero, so a long sequence can report 8.1e-2000.

## No result twice
Draw from one sampler, and skip the repeats. That gave 6,000 names in 0.02 s.

Skipping slows down as your results use up the probability. If their `probability` adds up to p, a
new one takes 1 / (1 - p) draws on average. **So it takes too long if the rest are very unlikely,
and never finishes if you want more results than there are.** Then rule out those that you have, and
make a new sampler. The odds are the same either way, and it fails with `:no_sequence` when none are
left. But it weighs everything again, and doing that for each of 6,000 names took 85 s. So skip
first, and rule out only after many repeats in a row:

```stet
import local/chains { Chain, Demands, Sampler }
import random { Rng }

// Returns this many different names, or all of them if there are fewer.
fn different_names(
  chain: Chain<Char>,
  take demands: Demands<Char>,
  count: Size,
  edit rng: Rng,
) -> Set<List<Char>> {
  var sampler = Sampler.new(chain, demands), names = Set<List<Char>>(), repeats = 0
  while names.size < count {
    repeats = if names.add(sampler.draw(edit rng).symbols) { 0 } else { repeats + 1 }
    if repeats == 1000 {
      for name in names { demands.rule_out(name) }
      sampler = Sampler.new(chain, demands) catch :no_sequence { break }
    }
  }

  names
}
```

## The model
Each step, including the first symbol and the end, is chosen in proportion to how often it followed
its context in the examples. A step that never did isn't permitted. The context is the longest that
was seen often enough, and the start of a sequence takes up one place in it.

| Setting | Default | Meaning |
|-|-|-|
| `max_context` | 3 | How far back a step may look. Lower it for more novel results. |
| `min_evidence` | 2 | A context that was seen fewer times gives way to the next shorter one. |
| `min_context` | 1 | A context this short never gives way. At 0, anything may follow a rare symbol. |
| `window` | none | How many of its latest examples a chain goes by, from 0 up. With none, they all count. |

## A window
```stet
var chain = Chain<Char>.new(Settings { window: 2 })
for word in ["ab", "ac", "ad"] { chain.learn(word.char_list()) }  // Only ac and ad count.
chain.forget(['a', 'd'])  // Now ab and ac do, as if ad had never been learned.
```

Each learning takes one place, whatever its length. Evidence, probabilities, new samplers,
`times_learned`, `is_empty`, `rule_out_examples` and `limit_copying` all go by just the examples that
count. Samplers and demands that you've already made stay as they are.

Forgetting still leaves the counts that you'd have had without the example, so it can bring back one
that had left the window. You can also forget one that has left, and then it never comes back.

**So a window doesn't bound a chain's memory.** The chain holds each learning until it's forgotten,
which takes about 240 bytes for a visit of 8 pages. To be rid of the old ones, forget them. New
learnings then reuse their memory.

## The memory limit
Weighing keeps to a limit in bytes, which is 1,000,000,000 unless you give another:

```stet
sampler = Sampler.new(chain, demands, memory_limit: 10_000_000) catch reason {
  Console.print(if reason is :too_large { "Try a shorter name." } else { "No name fits." })
  return
}
```

Demands that need more fail with `:too_large`. **That doesn't mean that they're impossible,** or that
they're possible: a higher limit may give a sampler, or `:no_sequence`. The refusals that need no
weighing come first, under any limit. They're `:no_examples`, `:no_length`, `:no_symbol`, and
`:no_sequence` for demands beyond the chain's longest sequence. A limit never changes a sampler's
draws or probabilities, and raising it never turns a sampler into a refusal.

The limit covers all that weighing keeps, whichever demands make it large, and all that's built on
the way for runs, ruled-out sequences and copying. It doesn't cover the chain, the demands, or the
sampler's own form of them, and each sampler has its own. Demands hold one copy of each run, sequence
and example that you give them, and a sampler has a copy of the demands.

It goes by a count that's the same on every machine. Each place that's really weighed counts 16
bytes for each context, 1 for each symbol and 96 more, and each ending counts another 48. Weighing
never holds more than twice the limit, even on its way to a refusal, and demands that need under
half of it aren't refused for size. Large demands have held 0.6 to 1.3 times their count.

Demands on runs, ruled-out sequences and copying split the contexts into states, which then count
in their place. Each state also counts 80 bytes, and 32 for each step out of it. Until it's freed,
what's used to make them counts too: 96 bytes for each new state, up to 160 for each different way
that one of the runs or sequences begins, and the states of the pass before.

## Cost
Make a sampler once, and draw from it many times. It weighs every place up to the minimum length and
the restricted positions, even if the demands turn out to be impossible. If the shortest lengths let
the positions from the start and from the end overlap, each of those lengths also weighs its own
ending, unless the positions clash there. Fixed starts and endings nearly always do, but two lone
positions don't. On the benchmark's melodies, a position 200 from each end needs 3.9 GB, which a
minimum length of 402 would avoid.

A clash is usually found at once, so a start and an ending of 100,000 random symbols each took 0.1 s
with no minimum length. **If they nearly match at very many overlaps, it's slow,** since each
overlap is compared up to its first clash. With zeros for both but a one at the start's last place,
the time grows with the square of their length. A minimum length that keeps them apart avoids that.

The maximum length can be `Size.largest()`, for "any". Weighing stops once more room would change no
weight, which is typically after 35 times the examples' mean length. That's cheap for names, but a
thousand melodies of a thousand notes need 3 GB, which the default limit refuses. So give a large
chain the length that you want.

The other demands add states, and every place is weighed for every state. There's one pass over the
states for all the barred runs and copying limits, one for each required run, and one for all that's
ruled out. Only states that can be reached within the maximum length are made.

| Demand | States that it adds | On one core |
|-|-|-|
| Ruling out | Up to one for each symbol of each sequence. | Ruling out 20,000 names, with 500 runs barred, took 0.4 s and 76 MB for lengths 4 to 12, and 2.3 s and 450 MB for any length. |
| Barring a run | Up to one for each symbol, and a dead end for each context that it can end in. | Barring one symbol 10,000 times in a row took 0.5 s. The time for a run that repeats itself grows with its square. |
| Limiting copying to n | It bars each run of n + 1 in the examples, so up to n + 1 for each of their symbols. It takes that much time even where they repeat themselves. | For 64 notes from 50 tunes of 200, a limit of 6 took 0.4 s and 38 MB, and one of 30 took 1.6 s and 300 MB. |
| Requiring a run | **Each one can double them,** and add its own symbols, so many required runs are dear. | Requiring 10 different symbols took 0.03 s and 7 MB, and 15 took 2.4 s and 300 MB. The default limit refuses 17. |

bench/runs.stet has those cases. `are_met_by` searches the sequence once for each barred or required
run. For copying, its time goes with the sequence's length plus the examples', whatever the limits.
Testing 30,000 symbols against a million took 0.2 s. Meanwhile it holds an index of the sequence,
which takes about 250 bytes a symbol.

Keep `max_context` short, since a chain's memory grows with its square, and the memory limit doesn't
cover that. With a huge one, one example of a thousand symbols took 1.6 GB. `evidence` reads only
the last `max_context` symbols of a beginning, so you can give it the whole of a long one.

bench/main.stet times a million symbols. On one core, learning them took 0.15 to 0.4 s, making a
sampler 0.01 to 1.1 s, and drawing a thousand sequences 0.4 to 100 ms, in at most 420 MB.

With a window of any size, a learning counts one example and takes away at most one. bench/long_jobs.stet
learns 200,000 visits of 8 pages in 1 to 2 s, with a window of 100 or of 100,000. Forgetting costs
about what learning does, whichever example it is and however many the chain holds. It costs less
for one that has left the window, and for a refusal.

## What's proved
The proofs cover which sequences can be drawn, the counts, and the formulas for the probabilities.
**How often each sequence is drawn is only tested,** and so is the arithmetic in those formulas.

Draws and demands:
- Every draw takes only steps that the model permits, and meets all of your demands: on its length,
  its positions, barred and required runs, ruled-out sequences and copying.
- Each call that adds a demand adds just that one, whatever came before, and `are_met_by` is true
  just when all of them hold.
- Demands are refused only if no sequence that the model permits meets them, or as `:too_large`.
- Making a sampler finishes, for any chain and any demands, and so does every draw. Neither can
  panic.

Learning and forgetting:
- A chain's counts are exactly those of the examples that count. Forgetting an example leaves the
  counts that it would have had without that example's latest learning, with or without a window.
- `forget` is refused just when the example has been forgotten as often as it was learned, and then
  changes nothing.
- With a window, the examples that count are the latest that haven't been forgotten, as many as it
  has room for. `evidence`, `probability` and `is_empty` give exactly what they would for a chain
  with no window that learned only those.
- `evidence` uses the longest context that the settings trust, and returns how often the examples
  have that context and that step. The counts of all that can follow a context add up to its total.

Probabilities:
- A sequence's probability is the product of count / total over its steps. It's zero just when the
  model doesn't permit the sequence.
- A draw's `model_probability` is exactly that, whatever the demands, and its `probability` is that
  divided by `probability_of_demands()`. So the reported probabilities keep the model's proportions.
  None of the three is ever zero.
- At each place, weighing adds up every allowed next step just once, even where it stops early. That
  this makes `probability_of_demands()` the total for all the valid sequences is only tested.

The memory limit:
- What a finished sampler keeps from weighing is within the limit, by the count that "The memory
  limit" describes. That real memory stays near that count is only tested.
- `:too_large` is given only if a worst-case count would pass the limit. That worst case is far too
  high if the maximum length is huge, or there are more than a few demands on runs, ruled-out
  sequences or copying. There, it's only tested that demands which fit aren't refused.

The proofs are checked for Int symbols, and mostly for Char, Text, a list and a variant too. They
assume that memory doesn't run out, and that no count or probability's exponent overflows 64 bits.
They don't say how long a call takes. Your release only has to prove them again if your own claims
or `must` lines rely on them.

## What's only tested
- That a sequence is really drawn with the probability that it reports. Each choice turns 53 random
  bits into a step, and the proofs only say that this step is a valid one. The tests measure each
  choice's share of the rolls, on sequences of 1,500 symbols too, and tally the draws of short ones.
- That the weights come to the total probability of the valid sequences, with little lost to
  rounding. The tests compare it, and the draws' probabilities, with two plain versions to 12
  digits. One lists every sequence of up to 6 symbols from 3 letters. The other works forward, on up
  to 53 symbols from 26 letters. Only the first has runs, ruled-out sequences and copying.
- That repeating or reordering demands leaves the odds and a seed's draws as they were. It's proved
  that the same sequences meet them.
- That probabilities are added, multiplied and divided correctly, and round just as a float would if
  its exponent had no limit. The tests also cover their `to_float()`, `ln()` and text.
- That learning, adding a demand and asking for evidence or a probability don't panic.
- That weighing stops early when the maximum length is huge, and is skipped for clashing positions
  and for demands beyond the chain's longest sequence.
- That `:too_large` is given just when the count passes the limit, and that every limit which allows
  the demands gives the same weights.
- That the count is fair, and that weighing keeps to the limit on its way to a refusal and in what
  it builds and frees again. The tests measure what's allocated, and test/memory.sh measures a built
  program's peak.
- That demands take memory only in proportion to what you give them.
- That learning is fast under a large window, which test/long_jobs.sh times.
- That forgetting, evidence, testing for copying and finding clashes cost what "Cost" says.
  test/growth.sh counts how the work grows, in cases of many shapes, and test/long_jobs.sh times
  large ones.
- That `different_names` is quick, and finishes when the names run out or the rest are unlikely.
- That a program can add the package and be released, with each of eight kinds of symbol.
- Which reason a refusal gives, its text, the default settings and the default limit.
