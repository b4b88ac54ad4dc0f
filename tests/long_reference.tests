// A plain version for demands that have too many sequences to list. It works forward where the
// package works backward, takes each length by itself, and has no graph, body or ending.

import chains { Demands }
import math
import random { Rng }
import ./reference { Corpus }

pub data Pattern { min_length: Size, max_length: Size, slots: List<Slot> }
pub data Slot { from_end: Bool, offset: Size, letters: Text }

// Makes up demands that this word meets.
pub fn Pattern.around(word: Str, edit rng: Rng) -> Pattern {
  slots = List.filled_by(if word.is_empty() { 0 } else { rng.below(5) }, _ => {
    at = rng.below(word.size)
    from_end = rng.below(2) == 0
    others = "abcdefghijklmnopqrstuvwxyz".first_bytes(rng.below(27))
    offset = if from_end { word.size - 1 - at } else { at }
    Slot { from_end, offset, letters: word[at..at + 1] + others }
  })

  min_length = max(0, word.size - rng.below(6))
  Pattern { min_length, max_length: word.size + rng.below(6), slots }
}

// Returns the real demands for the same pattern.
pub fn Pattern.demands(self) -> Demands<Char> {
  var demands = Demands<Char>.new(@min_length, @max_length)
  for slot in @slots {
    demands.restrict(
      if slot.from_end { :from_end(slot.offset) } else { :from_start(slot.offset) },
      slot.letters.char_list(),
    )
  }

  demands
}

// Returns the probability that the model's word fits the pattern.
pub fn Pattern.probability(self, corpus: Corpus) -> F64 {
  var sum = 0.0, known = Map<Text, List<u8>>(), ends = Map<Text, Text>()
  for length in @min_length..=@max_length {
    if @slots.any(slot => slot.offset >= length) { continue }

    // Beginnings are added together if they agree in all that can affect a later step.
    var beginnings = Map.of_pairs([(copy "^", 1.0)])
    for at in 0..=length {
      var longer = Map<Text, F64>()
      for so_far, probability in beginnings {
        followers = known.get_or_insert_by(so_far, () => corpus.followers(corpus.context(so_far)))
        for next in followers {
          if not @allows(next, at, length) { continue }
          whole = "{so_far}{Char(next)}"
          recent = ends.get_or_insert_by(whole, () => telling_end(corpus, whole))
          longer.get_or_insert(recent, 0.0) += probability / F64(followers.size)
        }
      }

      beginnings = longer
    }

    sum += math.sum(beginnings.values())
  }

  sum
}

// Drops what's further back than a step may look, and what no word has, since that's no evidence.
fn telling_end(corpus: Corpus, so_far: Str) -> Text {
  var end = so_far.last_bytes(corpus.max_context)
  while not corpus.words.any(word => "^{word}".contains(end)) { end = end[1..] }
  end
}

fn Pattern.allows(self, next: u8, at: Int, length: Int) -> Bool {
  if at == length or next == '$' { return at == length and next == '$' }
  @slots.all(slot => {
    offset = if slot.from_end { length - 1 - at } else { at }
    slot.offset != offset or slot.letters.has(next)
  })
}

// Returns made-up words of up to 48 letters, and demands that the first of them meets.
pub fn long_case(edit rng: Rng) -> (Corpus, Pattern) {
  corpus = Corpus.made_up(edit rng, longest_context: 6)
  pattern = Pattern.around(corpus.words[0], edit rng)
  (corpus, pattern)
}
