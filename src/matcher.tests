import random
import ../tests/reference { Letter, spelled }

test "a matcher is settled from just the place where a run first ends" (seed: u64) {
  // With two letters, runs overlap each other and themselves in many ways.
  var rng = random.new(seed), budget = Budget.new(Size.largest())
  text = List.filled_by(100, _ => Letter.all[rng.below(2)])
  runs = List.filled_by(rng.below(8), _ => {
    List.filled_by(3 + rng.below(8), _ => Letter.all[rng.below(2)])
  })

  var trie = Trie<Letter>.new(edit budget)
  for run in runs { trie.add(run, edit budget) }
  matcher = Matcher.anywhere(trie, edit budget)

  var progress = matcher.first()
  for at, letter in text {
    progress = matcher.next(progress, letter)
    has_run = runs.any(run => spelled(text[..at + 1]).contains(spelled(run)))
    expect matcher.matches_at(progress) == has_run and (progress is :settled(_)) == has_run
  }
}
