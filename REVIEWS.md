# Reviews

## 2027-01-07, after the window
No wrong answer, lost data or panic turned up. There's one bug, which is about time. Times are
single runs of a built program, and settings are the defaults unless they're given.

### What I tried
- 6,000 random cases against a separate version that lists every sequence. They mixed all the
  settings and demands with windows and forgetting, also between one demand and the next. Each
  refusal and probability agreed, and 4,000 draws from each of 2,503 samplers fit their odds.
- Optional symbols, empty and odd text, the largest sizes and positions, and a known answer for
  lengths from a million up, which is (2/3)^1,000,000. Settings saved before the window still load.
- Long starts, endings and runs, large alphabets, one odd example among many, and a million
  learnings under several windows, changing one argument at a time.

### Bug: a long start with a long ending takes minutes if the minimum length is low
- **Input:** A chain with `max_context: 0` learns `[0, 1]`. With `rng = random.new(1)`, make two
  lists of n symbols by `rng.below(2)`. Demand lengths 0 to 2n + 100, `start_with` the first and
  `end_with` the second, and make a sampler. It's like filling a gap between two stretches of DNA.
- **Right answer:** A sampler within seconds. The chain has one state, and README.md's "Cost" says
  that a length at which the start and the ending clash isn't weighed. With a minimum length of 2n,
  it takes under 0.1 s, and in the last two rows the chance and the first draw print the same.
- **What it did:** It gave the sampler, in a time that grows with the square of n. Only very long
  starts and endings are hurt.

  | n | Minimum length 2n | Minimum length 0 |
  |-|-|-|
  | 25,000 | 0.009 s | 3 s |
  | 50,000 | 0.019 s | 16 s |
  | 100,000 | 0.048 s | 72 s |
  | 200,000 | 0.086 s | 319 s |

### For the owner to decide
README.md or NOTES.md names each of these gaps, or comes close, but they could hurt a user.

1. **Forgetting brings stale examples back.** A window of 2 learns `[1, 9]`, `[1, 2]` and `[1, 3]`,
   so `[1, 9]` is learned 0 times. After it forgets `[1, 3]`, `[1, 9]` has probability 1/2. So a shop
   that removes a recent visit may again draw a page that's gone, which the window was meant to
   stop. This is the open question in NOTES.md.
2. **A window doesn't bound memory, and clearing it out takes minutes.** A window of 100 held 89 MB
   after a million visits of 8 pages from 20. With a window of 1,000 and 200,000 visits, forgetting
   the oldest 100,000, none of which counted, took 139 s. With no window it took 0.5 s.
3. **A larger window does make learning slower by the clock,** though rule 12 says that it doesn't.
   Once the window is full, a visit of 8 pages from 20 took 5.5 µs with a window of 100, and 12 µs
   with 100,000. From 1,000 pages it took 6.5 µs and 22 µs. The benchmark's large window is full for
   only half of its run. Is a factor of 2 to 3.5 within the rule?
4. **One odd example can get "any length" refused.** 20,000 visits of 8 pages from 20, with lengths 0
   to `Size.largest()`, take 0.3 s and 46 MB. Add one visit that reloads a page of its own 300 times,
   and they're `:too_large`, after 6 s and 1 GB. The mean length has hardly moved, so README.md's
   "35 times the examples' mean length" gives no warning. With 2,000 reloads, a maximum length of
   100 still took only 0.2 s.
5. **The memory limit doesn't bound time.** With `max_context: 1`, 1,000 examples of 1,000 symbols
   from 1,000, and any length, making a sampler took 148 s and stayed within the default limit.
6. **Ruling out examples is dear with many different symbols.** 20,000 sentences of 15 words, from
   10,000 words with a few common ones, give a sampler for lengths 5 to 20 in 0.7 s. With
   `rule_out_examples` they're `:too_large`. README.md's 76 MB for 20,000 names is for 26 letters.
7. **With a full window, learning and then forgetting can change a seed's draws.** The chain is equal
   to what it was, but with a window of 10 the first draw differed in 28 of 100 trials. With no
   window it never did. NOTES.md lists other such cases, but not this one.

## 2027-01-07, a second look
This looked where the review above didn't, and that one's findings are still open. No wrong answer,
lost data or panic turned up. There's one new bug, which is about time. Times are single runs of a
built program, some side by side, and settings are the defaults unless they're given.

### What I tried
All of it was from a separate program that added the package.
- 1,500 random cases against a separate version that works forward, since demands on runs had only
  been compared by listing short sequences. They mixed runs, ruled-out examples, copying and
  positions, at lengths up to 350 and at any length. The same cases were refused, the 599 chances
  agreed to 13 digits, and the draws' mean lengths fit. The least memory limit that each sampler
  allowed gave the same draws as the default.
- Ten more kinds of symbol, such as arrays, trees, boxes, nested empty lists and texts of NULs. In
  2,000 cases each, with windows and forgetting, they gave the same draws and refusals as Ints.
- JavaScript and WebAssembly builds, which printed the same as a native one in 60 cases. Also 5,000
  tasks that share a sampler, a copy of a chain, and README.md's first example.
- The text, `to_float()` and `ln()` of 4,506 known probabilities, down to about 1e-1,000,000.
- Real peak memory at about the least limit that's allowed, for seven shapes of demand. Weighing
  held 0.58 to 0.98 times the limit.
- The time of queries, of draws and of README.md's advice, changing one argument at a time.

### Bug: asking for the evidence of each step of a long sequence takes minutes
- **Input:** With `rng = random.new(1)`, make n words by `"word{rng.below(1000)}"`. A `Chain<Text>`
  learns them as one example. Then call `chain.evidence(words[..at], words[at])` for each place, as
  you would to find the most surprising words of a book.
- **Right answer:** The evidence within a second or so. A step looks back at most 3 places, and
  README.md gives no cost for a long beginning. Passing just `words[..at].last_items(3)` gives the
  same sum of logarithms, and `chain.probability(words)` takes every step in 0.11 s at most.
- **What it did:** It gave that same answer, in a time that grows with the square of n. Only long
  sequences are hurt: 10,000 words took 0.5 s.

  | n | The last 3 words | The whole beginning |
  |-|-|-|
  | 50,000 | 0.02 s | 13 s |
  | 100,000 | 0.06 s | 54 s |
  | 200,000 | 0.13 s | 205 s |

### For the owner to decide
README.md names each of these gaps, or comes close, but they could hurt a user. The numbers go on
from the list above.

8. **README.md's way to get no result twice takes minutes.** It says to rule out each result and
   make a new sampler. With `max_context: 2`, 1,000 names and lengths 4 to 12, that took 5 s for
   1,000 results and 137 s for 6,000. Drawing from one sampler and skipping repeats gave 6,000 in
   7 ms. Should the advice be kept for when few results are possible?
9. **A sampler can take hundreds of MB under a limit of 0.** A million visits of 2 pages from
   100,000 make a chain of 452 MB. With lengths 2 to 2 and `memory_limit: 0`, `Sampler.new` took
   3 s and raised the peak to 897 MB before it said `:too_large`. The limit leaves out the sampler's
   own form of the chain, so it can't keep a program with a large chain from running out of memory.
10. **`are_met_by` is slow with a copying limit.** With 1,000 examples of 1,000 symbols from 4, and
    a limit of 30, testing one sequence took 4 s for 1,000 symbols, and 107 s for 30,000.
11. **A draw slows down with the number of different next steps.** With the chain of gap 9, a draw
    of two pages took 0.3 ms, so 200,000 of them took 59 s. With 100 pages in place of 100,000, it
    took 0.6 µs. README.md's "Cost" gives no warning of that.
12. **One long example can be refused, though it's the only possible result.** A chain that has
    learned just the numbers 0 to 7,999, with lengths 0 to 8,000, is `:too_large`. With 7,000
    numbers it gives a sampler in 0.6 s. Every place is weighed for every state, as README.md says,
    even where only one state can be reached.
