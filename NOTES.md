# Notes

## Open questions
None.

## Rules that must always hold
1. Every result meets all of my demands together. It has a length in my range, and an allowed symbol
   at each position that I chose. None has a barred run, lacks a required one, is ruled out, or
   copies more than I allow.
2. A result only takes steps that the model permits, and that includes how it starts and ends.
3. Sequences that meet my demands keep their relative probabilities, however I repeat or reorder the
   demands. The probability that I'm told is the one that the result was drawn with.
4. Whatever I demand, I get a refusal before I draw, or a sampler whose every draw succeeds. I'm
   only told that demands are impossible if they are. Possible ones, however unlikely, are refused
   only as too large, and only if weighing's count of its memory would pass my limit.
   - That count keeps to my limit, and includes all that's built for runs, ruled-out sequences and
     copying. It's fair: weighing never really holds more than twice the limit, and demands that
     really need under half of it aren't refused for size.
   - A sampler gives the same draws and probabilities under any limit that allows it, and raising
     the limit never turns it into a refusal.
5. Demands take memory only in proportion to the runs, sequences and examples that I give them.
6. Removing an example leaves exactly the counts that I'd have had without it, with or without a
   window. Removing one that I never added is refused, and changes nothing.
7. With a window, just the latest examples count, as many as it has room for. The chain has the same
   evidence and odds as one with no window that has learned only those.
8. A larger window doesn't give each learning more work to do. By the clock, it may take up to 3.5
   times as long.
9. Forgetting doesn't get slower as a chain holds more examples. On average it costs about what
   learning does, whichever example I forget, and also when it's refused.
10. A step's evidence costs no more for the part of a beginning that no context reaches.

## Other rules
- Each choice in a draw is fair to about 1 in 2^53, so a step that's rarer than that may never be
  taken.
- If several of the refusals that need no weighing apply, I get the first of `:no_examples`,
  `:no_length`, `:no_symbol` and `:no_sequence`. None of those looks at runs, ruled-out sequences or
  copying.
- The empty sequence can be an example, can be drawn if the range includes 0, and can be ruled out.
- Every sequence has the empty run, so barring it leaves nothing, and requiring it changes nothing.
- A symbol that the chain has never seen is ignored where it's allowed, unless that leaves its
  position with none. A run with such a symbol is harmless to bar, and impossible to require.
- A copied run lies within one example, and the start and the end aren't part of it. So a limit of
  n allows a whole example of n symbols or fewer, and a limit of 0 bars each of the chain's symbols.
- The order of required runs can change the memory count a little, and so whether a tight limit
  refuses them.
- If `min_context` is more than `max_context`, contexts have at most `max_context` places and never
  give way.
- Chains with no window are equal if they have the same settings and examples, in any order. With a
  window, they also need the same order, and that includes the examples that have left it.
- The same calls and the same seed give the same draws. Chains that came to the same odds in other
  ways may turn a seed into other draws. That includes learning in another order, the two chains of
  rule 7, and learning an example and then forgetting it under a window.
