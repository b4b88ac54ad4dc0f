// A slow, plain version of the package, which the other tests compare it with. It shares none of
// the package's logic: it keeps no counts, and searches the examples' text for every answer.

import chains { Chain, Demands, Settings }

// With only three letters, generated examples often overlap.
pub type Letter = a | b | c
pub type Small = Int where 0 <= it <= 4

pub data Reference {
  examples: List<List<Letter>>,
  max_context: Small,
  min_evidence: Small,
  min_context: Small,
}

// Returns the real chain for the same examples and settings.
pub fn Reference.chain(self) -> Chain<Letter> {
  var chain = Chain<Letter>.new(Settings {
    max_context: @max_context,
    min_evidence: @min_evidence,
    min_context: @min_context,
  })

  for example in @examples { chain.learn(example) }
  chain
}

pub fn Reference.probability(self, sequence: [Letter]) -> F64 {
  text = framed(sequence)
  var product = 1.0
  for at in 1..text.size {
    var context = text[max(0, at - @max_context)..at]
    while context.size > @min_context and @followers(context).size < @min_evidence {
      context = context[1..]
    }

    followers = @followers(context)
    if not followers.has(text[at]) { return 0.0 }
    product *= F64(followers.count(next => next == text[at])) / F64(followers.size)
  }

  product
}

// Returns the probability of each sequence that the model can produce and that meets the wishes.
pub fn Reference.valid_sequences(self, wishes: Wishes) -> Map<List<Letter>, F64> {
  candidates = sequences_up_to(wishes.min_length + wishes.extra_length)
  valid = candidates.filter(sequence => wishes.are_met_by(sequence))
  Map.of(valid, sequence => (sequence, @probability(sequence))).filter((_, p) => p > 0.0)
}

fn Reference.followers(self, context: Str) -> List<u8> {
  var found = List<u8>()
  for example in @examples {
    text = framed(example)
    for at in 1..text.size {
      if text[..at].ends_with(context) { found.push(text[at]) }
    }
  }

  found
}

fn framed(sequence: [Letter]) -> Text { "^{sequence.map(letter => letter.name).join("")}$" }

// Demands, as a plain list. Each wish bars at most one letter, so that many lists can be met.
pub data Wishes { min_length: Small, extra_length: Small, list: List<Wish> }
  where min_length + extra_length <= 6 and list.size <= 4

pub data Wish { from_end: Bool, offset: Small, barred: Letter? }

// Returns the real demands for the same wishes.
pub fn Wishes.demands(self) -> Demands<Letter> {
  var demands = Demands<Letter>.new(@min_length, @min_length + @extra_length)
  for wish in @list {
    letters = Letter.all.filter(letter => wish.barred != letter)
    demands.restrict(
      if wish.from_end { :from_end(wish.offset) } else { :from_start(wish.offset) },
      letters,
    )
  }

  demands
}

pub fn Wishes.are_met_by(self, sequence: [Letter]) -> Bool {
  @min_length <= sequence.size <= @min_length + @extra_length and @list.all(wish => {
    letters = if wish.from_end { sequence.reversed() } else { copy sequence }
    letters.get(wish.offset) is some(letter) and wish.barred != letter
  })
}

// Returns every sequence of at most this many letters.
pub fn sequences_up_to(length: Int) -> List<List<Letter>> {
  var all: List<List<Letter>> = [[]]
  if length == 0 { return all }
  for rest in sequences_up_to(length - 1) {
    for letter in Letter.all { all.push([letter] + rest) }
  }

  all
}

// The tolerance is relative, so only 0 is close to 0.
pub fn is_close(actual: F64, expected: F64) -> Bool {
  (actual - expected).abs() <= expected * 1e-12
}

pub fn chain_of(words: [Str], settings: Settings = Settings {}) -> Chain<Char> {
  var chain = Chain<Char>.new(settings)
  for word in words { chain.learn(word.char_list()) }
  chain
}
