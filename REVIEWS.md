# Reviews

## 2027-01-07, after the window
No wrong answer, lost data or panic turned up. There's one bug, which is about time. Times are
single runs of a built program, and settings are the defaults unless they're given.

### What I tried
- 6,000 random cases against a separate version that lists every sequence. They mixed all the
  settings and demands with windows and forgetting, also between one demand and the next. Each
  refusal and probability agreed, and 4,000 draws from each of 2,503 samplers fit their odds.
- Optional symbols, empty and odd text, the largest sizes and positions, and a known answer for
  lengths from a million up, which is (2/3)^1,000,000. Settings saved before the window still load.
- Long starts, endings and runs, large alphabets, one odd example among many, and a million
  learnings under several windows, changing one argument at a time.

### Bug: a long start with a long ending takes minutes if the minimum length is low
- **Input:** A chain with `max_context: 0` learns `[0, 1]`. With `rng = random.new(1)`, make two
  lists of n symbols by `rng.below(2)`. Demand lengths 0 to 2n + 100, `start_with` the first and
  `end_with` the second, and make a sampler. It's like filling a gap between two stretches of DNA.
- **Right answer:** A sampler within seconds. The chain has one state, and README.md's "Cost" says
  that a length at which the start and the ending clash isn't weighed. With a minimum length of 2n,
  it takes under 0.1 s, and in the last two rows the chance and the first draw print the same.
- **What it did:** It gave the sampler, in a time that grows with the square of n. Only very long
  starts and endings are hurt.

  | n | Minimum length 2n | Minimum length 0 |
  |-|-|-|
  | 25,000 | 0.009 s | 3 s |
  | 50,000 | 0.019 s | 16 s |
  | 100,000 | 0.048 s | 72 s |
  | 200,000 | 0.086 s | 319 s |

### For the owner to decide
README.md or NOTES.md names each of these gaps, or comes close, but they could hurt a user.

1. **Forgetting brings stale examples back.** A window of 2 learns `[1, 9]`, `[1, 2]` and `[1, 3]`,
   so `[1, 9]` is learned 0 times. After it forgets `[1, 3]`, `[1, 9]` has probability 1/2. So a shop
   that removes a recent visit may again draw a page that's gone, which the window was meant to
   stop. This is the open question in NOTES.md.
2. **A window doesn't bound memory, and clearing it out takes minutes.** A window of 100 held 89 MB
   after a million visits of 8 pages from 20. With a window of 1,000 and 200,000 visits, forgetting
   the oldest 100,000, none of which counted, took 139 s. With no window it took 0.5 s.
3. **A larger window does make learning slower by the clock,** though rule 12 says that it doesn't.
   Once the window is full, a visit of 8 pages from 20 took 5.5 µs with a window of 100, and 12 µs
   with 100,000. From 1,000 pages it took 6.5 µs and 22 µs. The benchmark's large window is full for
   only half of its run. Is a factor of 2 to 3.5 within the rule?
4. **One odd example can get "any length" refused.** 20,000 visits of 8 pages from 20, with lengths 0
   to `Size.largest()`, take 0.3 s and 46 MB. Add one visit that reloads a page of its own 300 times,
   and they're `:too_large`, after 6 s and 1 GB. The mean length has hardly moved, so README.md's
   "35 times the examples' mean length" gives no warning. With 2,000 reloads, a maximum length of
   100 still took only 0.2 s.
5. **The memory limit doesn't bound time.** With `max_context: 1`, 1,000 examples of 1,000 symbols
   from 1,000, and any length, making a sampler took 148 s and stayed within the default limit.
6. **Ruling out examples is dear with many different symbols.** 20,000 sentences of 15 words, from
   10,000 words with a few common ones, give a sampler for lengths 5 to 20 in 0.7 s. With
   `rule_out_examples` they're `:too_large`. README.md's 76 MB for 20,000 names is for 26 letters.
7. **With a full window, learning and then forgetting can change a seed's draws.** The chain is equal
   to what it was, but with a window of 10 the first draw differed in 28 of 100 trials. With no
   window it never did. NOTES.md lists other such cases, but not this one.
