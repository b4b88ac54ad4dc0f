# chains
A Stet package that learns which symbols follow which from examples, and draws new sequences that
meet your demands on length, fixed positions and endings. A symbol is anything that can be a Map's
key: a letter, a note, a page, a record of your own.

It weighs every way of meeting the demands before it draws. So nothing is retried or patched up,
valid sequences keep their relative probabilities, and impossible demands are reported first.

## Using it
Add this folder to your project with `stet add FOLDER local/chains`, and then:

```stet
import local/chains { Chain, Demands, Sampler, Settings }
import random

fn main() {
  var chain = Chain<Char>.new(Settings { max_context: 2 })
  for name in ["amelia", "marina", "melina", "selena", "valeria", "emilia"] {
    chain.learn(name.char_list())
  }

  var demands = Demands<Char>.new(5, 8)  // 5 to 8 letters,
  demands.restrict(:from_start(0), ['m', 's'])  // of which the first is m or s,
  demands.end_with(['i', 'a'])  // and the last two are ia.

  sampler = Sampler.new(chain, demands)  // This fails if nothing could meet the demands.
  var rng = random.new(7)
  for _ in 0..3 {
    draw = sampler.draw(edit rng)
    name = draw.symbols.map(letter => "{letter}").join("")
    Console.print("{name} {draw.probability}")
  }
}
```

demo/main.stet invents names, a tune and click paths. Build it with
`stet build demo/main.stet -o tmp/demo`, and run `tmp/demo`.

| Call | What it does |
|-|-|
| `chain.learn(example)` | Counts an example. One that's learned twice counts twice. |
| `chain.forget(example)` | Undoes one `learn`, or fails with `NotLearned`. |
| `chain.times_learned(example)` | Says how many times an example is held. Use it to tell whether a draw is new. |
| `chain.is_empty()` | Says whether it holds no examples. |
| `chain.probability(sequence)` | Returns a sequence's probability under the model. |
| `chain.evidence(beginning, next)` | Returns the counts behind one step. A `next` of none is the end. |
| `Demands<T>.new(min, max)` | Demands a length in this range, including both ends. |
| `demands.restrict(position, symbols)` | Allows only these symbols at `:from_start(n)` or `:from_end(n)`, counting from 0. The sequence has to reach that position. Restricting it again narrows it. |
| `demands.start_with(symbols)`, `end_with` | Fixes the first or last symbols. |
| `demands.are_met_by(sequence)` | Tests any sequence. |
| `Sampler.new(chain, demands)` | Does the weighing, or fails with an `Impossible`: `:no_examples`, `:no_length`, `:no_symbol(position)` or `:no_sequence`. |
| `sampler.draw(edit rng)` | Returns `symbols`, their `probability` among the valid sequences, and their `model_probability` with no demands. |
| `sampler.probability_of_demands()` | Says how likely the model is to meet the demands by chance. |

A `Probability` can be printed, and has `to_float()`, `ln()` and `is_zero()`. It's never rounded to
zero, so a long sequence can report 8.1e-2000.

## The model
Each step, including the first symbol and the end, is chosen in proportion to how often it followed
its context in the examples. A step that never did isn't permitted. The context is the longest that
was seen often enough, and the start of a sequence takes up one place in it.

| Setting | Default | Meaning |
|-|-|-|
| `max_context` | 3 | How far back a step may look. Lower it for more novel results. |
| `min_evidence` | 2 | A context that was seen fewer times gives way to the next shorter one. |
| `min_context` | 1 | A context this short never gives way. At 0, anything may follow a rare symbol. |

## Cost
Make a sampler once, and draw from it many times. It keeps 16 bytes for each context at each place
that it weighs. If the shortest lengths let the positions from the start and from the end overlap,
each of those lengths also weighs its own ending, unless the positions clash there. Fixed starts and
endings nearly always do, but two lone positions don't. On the benchmark's melodies, a position 200
from each end took 3.9 GB, which a minimum length of 402 would avoid.

The maximum length can be `Size.largest()`, for "any". Weighing stops once more room would change no
weight, which is typically after 35 times the examples' mean length. That's cheap for names, but for
a thousand melodies of a thousand notes it took 3 GB, so give a large chain the length that you
want. Demands for more than the chain's longest sequence are refused at once, but a chain whose
steps loop has no longest. Then every place up to the minimum length and the restricted positions is
weighed, even if the demands turn out to be impossible. If the weights don't fit in memory, the
program stops, as it does when any list is too large.

Keep `max_context` short, since a chain's memory grows with its square. With no limit, one example
of a thousand symbols took 1.6 GB.

bench/main.stet times a million symbols. On one core, learning them took 0.15 to 0.4 s, making a
sampler 0.01 to 1.1 s, and drawing a thousand sequences 0.4 to 100 ms, in at most 420 MB.

## What's proved
- Every draw has a length in the range and an allowed symbol at each restricted position, and takes
  only steps that the model permits.
- Demands are refused only if no permitted sequence meets them. Otherwise every draw finishes, and
  its probabilities aren't zero.
- Making a sampler finishes, for any chain and any demands. Neither that nor a draw can panic,
  unless a probability's exponent overflows 64 bits.
- A chain's counts are exactly those of the examples that it holds, so forgetting an example leaves
  the counts that it would have had without it. `forget` is refused just when the example isn't
  held, and then changes nothing.
- `evidence` uses the longest context that the settings trust, and returns how often the examples
  have that context and that step. The counts of all that can follow a context add up to its total.
- A sequence's probability is the product of count / total over its steps. A draw's
  `model_probability` is that, to the last bit, and its `probability` is that divided by
  `probability_of_demands()`. So the reported probabilities keep the model's proportions.
- Each weight that guides a draw is the sum, over every allowed way to go on, of that step's
  probability times the weight that it leads to. No step is left out or counted twice, and that
  also holds where weighing stopped early. `probability_of_demands()` is the weight of the start.

The proofs are checked for Int, and mostly for Char, Text, a list and a variant too. They assume
that memory doesn't run out and that no exponent overflows, and they don't say how long a call
takes. Their sums, products and quotients are the package's own, with its rounding. Your release
only has to prove them again if your own claims or `must` lines rely on them.

## What's only tested
- That a sequence is really drawn with the probability that it reports. Each choice turns 53 random
  bits into a step, and the proofs only say that this step is a valid one. The tests measure each
  choice's share of the rolls, on sequences of 1,500 symbols too, and tally the draws of short ones.
- That the weights come to the total probability of the valid sequences, with little lost to
  rounding. The tests compare it, and the draws' probabilities, with two plain versions to 12
  digits. One lists every sequence of up to 6 symbols from 3 letters. The other works forward, on up
  to 53 symbols from 26 letters.
- That a `Probability` rounds just as a float would if its exponent had no limit, and what its
  `to_float()`, `ln()` and text give.
- That weighing stops early when the maximum length is huge, and is skipped for clashing positions
  and for demands beyond the chain's longest sequence.
- That a program can add the package and be released, with each of eight kinds of symbol.
- Which reason a refusal gives, its text, and the default settings.
