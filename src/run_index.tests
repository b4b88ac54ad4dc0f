import random
import ../tests/reference { sequences_up_to, spelled }
import ../tests/runs_reference { longest_shared }

// Expects that the index finds the longest run that a plain search does.
fn check_longest<Symbol: Key + Copy + Owned>(
  index: RunIndex<Symbol>,
  example: [Symbol],
  longest: Size,
) {
  expect not index.copies_more_than(example, longest)
  expect longest == 0 or index.copies_more_than(example, longest - 1)
}

test "it finds the longest run that any short sequence shares with any short example" {
  examples = sequences_up_to(3)
  for sequence in sequences_up_to(5) {
    index = RunIndex.new(sequence)
    for example in examples {
      check_longest(index, example, longest_shared(spelled(sequence), spelled(example)))
    }
  }
}

test "it finds the longest shared run of longer ones, in few nodes and steps" (seed: u64) {
  var rng = random.new(seed)
  alphabet = 1 + rng.below(4)
  letters = List.filled_by(rng.below(100), _ => u8('a' + rng.below(alphabet)))
  sequence = letters[..rng.below(letters.size + 1)]
  example = letters[rng.below(letters.size + 1)..]

  index = RunIndex.new(sequence)
  check_longest(index, example, longest_shared(sequence.utf8_lossy(), example.utf8_lossy()))
  expect index.nodes.size <= 2 * sequence.size + 1
  expect index.steps.sum(steps => steps.size) <= 3 * sequence.size
}
