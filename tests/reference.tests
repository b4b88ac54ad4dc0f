// A slow, plain version of the package, which the other tests compare it with. It shares none of
// the package's logic: it keeps no counts, and searches the examples' text for every answer.

import chains { Chain, Demands, Position, Settings }
import random { Rng }
import ./learning { learned }

// The model, for words of lowercase letters. Here "^" stands for a start, and "$" for an end.
pub data Corpus { words: List<Text>, max_context: Size, min_evidence: Size, min_context: Size }

// Makes up words from pieces of one long text, so that even long contexts come up more than once.
pub fn Corpus.made_up(edit rng: Rng, longest_context: Size) -> Corpus {
  alphabet = 2 + rng.below(25)
  source = List.filled_by(40, _ => u8('a' + rng.below(alphabet))).utf8_lossy()
  words = List.filled_by(1 + rng.below(8), _ => {
    var word = ""
    for _ in 0..rng.below(4) {
      from = rng.below(source.size)
      word.add(source[from..].first_bytes(1 + rng.below(16)))
    }

    word
  })

  max_context = rng.below(longest_context + 1)
  Corpus { words, max_context, min_evidence: rng.below(5), min_context: rng.below(4) }
}

// Returns the real chain for the same words and settings.
pub fn Corpus.chain(self) -> Chain<Char> {
  learned(@words.map(word => word.char_list()), Settings {
    max_context: @max_context,
    min_evidence: @min_evidence,
    min_context: @min_context,
  })
}

// Returns the context that decides the step after the text so far.
pub fn Corpus.context(self, so_far: Str) -> Text {
  var context = so_far.last_bytes(@max_context)
  while context.size > @min_context and @followers(context).size < @min_evidence {
    context = context[1..]
  }

  context
}

// Returns what came next, at each place where the words have this context.
pub fn Corpus.followers(self, context: Str) -> List<u8> {
  var found = List<u8>()
  for word in @words {
    text = "^{word}$"
    for at in 1..text.size {
      if text[..at].ends_with(context) { found.push(text[at]) }
    }
  }

  found
}

pub fn Corpus.probability(self, word: Str) -> F64 {
  text = "^{word}$"
  var product = 1.0
  for at in 1..text.size {
    followers = @followers(@context(text[..at]))
    if not followers.has(text[at]) { return 0.0 }
    product *= F64(followers.count(next => next == text[at])) / F64(followers.size)
  }

  product
}

// With only three letters, generated examples often overlap, and every sequence can be listed.
pub type Letter = a | b | c
pub type Small = Int where 0 <= it <= 4

pub data Reference {
  examples: List<List<Letter>>,
  max_context: Small,
  min_evidence: Small,
  min_context: Small,
}

// Returns the real chain for the same examples and settings.
pub fn Reference.chain(self) -> Chain<Letter> {
  learned(@examples, Settings {
    max_context: @max_context,
    min_evidence: @min_evidence,
    min_context: @min_context,
  })
}

pub fn Reference.probability(self, sequence: [Letter]) -> F64 {
  corpus = Corpus {
    words: @examples.map(example => spelled(example)),
    max_context: @max_context,
    min_evidence: @min_evidence,
    min_context: @min_context,
  }

  corpus.probability(spelled(sequence))
}

pub fn spelled(sequence: [Letter]) -> Text { sequence.map(letter => letter.name).join("") }

// Returns the probability of each sequence that the model can produce and that meets the wishes.
pub fn Reference.valid_sequences(self, wishes: Wishes) -> Map<List<Letter>, F64> {
  candidates = sequences_up_to(wishes.min_length + wishes.extra_length)
  valid = candidates.filter(sequence => wishes.are_met_by(sequence))
  Map.of(valid, sequence => (sequence, @probability(sequence))).filter((_, p) => p > 0.0)
}

// Demands, as a plain list. Each wish bars at most one letter, so that many lists can be met.
pub data Wishes { min_length: Small, extra_length: Small, list: List<Wish> }
  where min_length + extra_length <= 6 and list.size <= 4

pub data Wish { from_end: Bool, offset: Small, barred: Letter? }

pub fn Wish.position(self) -> Position {
  if @from_end { :from_end(@offset) } else { :from_start(@offset) }
}

// Returns true if no wish bars this letter at that one's position.
pub fn Wishes.allow(self, at: Wish, letter: Letter) -> Bool {
  not @list.any(wish => wish.position() == at.position() and wish.barred == letter)
}

// Returns the real demands for the same wishes.
pub fn Wishes.demands(self) -> Demands<Letter> {
  var demands = Demands<Letter>.new(@min_length, @min_length + @extra_length)
  for wish in @list {
    letters = Letter.all.filter(letter => wish.barred != letter)
    demands.restrict(wish.position(), letters)
  }

  demands
}

pub fn Wishes.are_met_by(self, sequence: [Letter]) -> Bool {
  @min_length <= sequence.size <= @min_length + @extra_length and @list.all(wish => {
    letters = if wish.from_end { sequence.reversed() } else { copy sequence }
    letters.get(wish.offset) is some(letter) and wish.barred != letter
  })
}

// Returns every sequence of at most this many letters.
pub fn sequences_up_to(length: Int) -> List<List<Letter>> {
  var all: List<List<Letter>> = [[]]
  if length == 0 { return all }
  for rest in sequences_up_to(length - 1) {
    for letter in Letter.all { all.push([letter] + rest) }
  }

  all
}
