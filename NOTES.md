# Notes

## Open questions
None.

## Rules that must always hold
1. Every result has a length in my range, and an allowed symbol at each position that I chose. None
   has a barred run, lacks a required one, is ruled out, or copies more than I allow.
2. A result only takes steps that the model permits, and that includes how it starts and ends.
3. Sequences that meet my demands keep their relative probabilities, and the probability that I'm
   told is the one that the result was drawn with.
4. Impossible demands are refused before I draw, and I'm only told that they're impossible if they
   are. Possible demands, however unlikely, are refused only as too large, and only if weighing's
   count of its memory would pass my limit. Every draw from a sampler succeeds.
5. Removing an example leaves exactly the counts that I'd have had without it. Removing one that I
   never added is refused, and changes nothing. That holds with a window too.
6. Whatever I demand, weighing's fair count of its memory keeps to my limit, and I get a sampler or
   a refusal. Weighing includes all that's built for runs, ruled-out sequences and copying. Fair
   means that weighing never really holds more than twice the limit, and that demands which really
   need under half of it aren't refused for size.
7. A limit never changes a result. A sampler that's made gives the same draws and probabilities
   under any limit, and raising the limit never turns a sampler into a refusal.
8. All of my demands hold together, and repeating or reordering them doesn't change the odds.
9. Demands take memory only in proportion to the runs, sequences and examples that I give them.
10. No more examples count than the window has room for, and they're the latest ones.
11. A chain with a window has the same evidence and odds as one without, which has learned only the
    examples that count.
12. A larger window doesn't give each learning more work to do. By the clock, it may take up to 3.5
    times as long.
13. Forgetting doesn't get slower as a chain holds more examples. On average it costs about what
    learning does, whichever example I forget, and also when it's refused.
14. A step's evidence costs no more for the part of a beginning that no context reaches.

## Other rules
- A sequence has to reach a restricted position. If the fifth symbol has to be an "a", then a
  sequence of four symbols doesn't qualify.
- A shorter context replaces a thin one, and isn't blended with it.
- A draw reports both probabilities: among the sequences that meet the demands, and under the model
  alone.
- Whether a sequence is possible is decided exactly. Probabilities are rounded as 64-bit floats are,
  but never to zero. Each choice in a draw is fair to about 1 in 2^53, so a step that's rarer than
  that may never be taken.
- A draw may repeat an example, or an earlier draw, unless I rule it out.
- If several reasons for a refusal apply, it gives the first of `:no_examples`, `:no_length`,
  `:no_symbol`, `:no_sequence` for demands beyond the chain's longest sequence, `:too_large`, and
  any other `:no_sequence`. So the first four are given under any limit, even 0. They don't look
  at runs, ruled-out sequences or copying. Where those leave nothing, it takes weighing to find out,
  so the reason is `:no_sequence`, or `:too_large` if the limit comes first.
- The empty sequence can be an example, and can be drawn if the range includes 0.
- A sampler isn't affected by later changes to its chain or its demands.
- The same calls and the same seed give the same draws. Chains with no window that got the same
  examples in another order are equal and have the same odds, but may turn a seed into other draws.
  The two chains of rule 11 may also turn a seed into different draws. With a window, so may
  learning an example and then forgetting it, though that never changes the odds.
- An allowed symbol that the chain has never seen is ignored, unless that leaves its position with
  none.
- If `min_context` is more than `max_context`, contexts have at most `max_context` places and never
  give way.
- Required runs may come in any order, and may overlap each other or restricted positions.
- Every sequence has the empty run, so barring it leaves nothing, and requiring it changes nothing.
- A run with a symbol that the chain has never seen is harmless to bar, and impossible to require.
- Ruling out a sequence leaves the longer ones that contain it. The empty one can be ruled out.
- Ruling out a chain's examples, or limiting copying from it, goes by the examples that count at
  that call. It needn't be the chain that I draw from.
- A copied run lies within one example, and the start and the end aren't part of it. So a limit of
  n allows a whole example of n symbols or fewer, and a limit of 0 bars each of the chain's symbols.
- The order of required runs can change the memory count a little, and so whether a tight limit
  refuses them.
- Each learning takes one place in the window, whatever its length, and leaves in its own turn. A
  window of 0 keeps the chain empty. By default there's no window, and every example counts.
- Forgetting undoes an example's latest learning. If that was in the window, the last one to have
  left counts again. If it had left, no count changes, but it can no longer come back. So with a
  window, an example that's learned 0 times may still be there to forget.
- Chains with a window are equal only if they hold the same examples in the same order, including
  those that have left it.
