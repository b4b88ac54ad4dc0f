# Notes

## Open questions
- **Should demands that need too much memory be refused?** Here they aren't, since rule 4 forbids
  refusing possible demands, and the spec gives no limit. So the caller's program stops. The
  alternative is a limit that the caller sets, and a `:too_large` refusal. It would matter to anyone
  who passes on lengths from strangers. README.md's section on cost has the cases. One of them
  breaks rule 4: if the chain's steps loop, and a huge minimum length or position is impossible for
  some other reason, memory runs out before that's reported.

## Rules that must always hold
1. Every result has a length in my range, and an allowed symbol at each position that I chose.
2. A result only takes steps that the model permits, and that includes how it starts and ends.
3. Sequences that meet my demands keep their relative probabilities, and the probability that I'm
   told is the one that the result was drawn with.
4. If my demands are impossible, I'm told before I draw. If they're possible, however unlikely,
   I'm never refused and every draw succeeds.
5. Removing an example leaves exactly the counts that I'd have had without it. Removing one that I
   never added is refused, and changes nothing.

## Other rules
- A sequence has to reach a restricted position. If the fifth symbol has to be an "a", then a
  sequence of four symbols doesn't qualify.
- A shorter context replaces a thin one, and isn't blended with it.
- A draw reports both probabilities: among the sequences that meet the demands, and under the model
  alone.
- Whether a sequence is possible is decided exactly. Probabilities are rounded as 64-bit floats are,
  but never to zero. Each choice in a draw is fair to about 1 in 2^53, so a step that's rarer than
  that may never be taken.
- A draw may repeat an example, or an earlier draw.
- If several reasons for a refusal apply, it gives the first of `:no_examples`, `:no_length`,
  `:no_symbol` and `:no_sequence`.
- The empty sequence can be an example, and can be drawn if the range includes 0.
- A sampler isn't affected by later changes to its chain or its demands.
- The same calls and the same seed give the same draws. Chains that got the same examples in another
  order are equal and have the same odds, but may turn a seed into other draws.
- An allowed symbol that the chain has never seen is ignored, unless that leaves its position with
  none.
- If `min_context` is more than `max_context`, contexts have at most `max_context` places and never
  give way.
