// Chains and demands that the tests of several subjects share.

import chains { Chain, Settings }
import ../demo/examples { names }
import ./learning { learned }
import ./reference { Letter, Reference, Wishes }

// Returns a chain that has learned these words, letter by letter.
pub fn chain_of(words: [Str], settings: Settings = Settings {}) -> Chain<Char> {
  learned(words.map(word => word.char_list()), settings)
}

// At every step, "a", "b" and the end are equally likely.
pub fn even() -> Chain<Char> { chain_of(["ab"], Settings { max_context: 0 }) }

// This one has loops, and both thin and well-seen contexts.
pub fn tangled() -> Reference {
  examples: List<List<Letter>> = [
    [],
    [:a, :b, :a, :c],
    [:a, :a, :b],
    [:c, :b, :b, :a, :b],
    [:b, :c, :c, :a],
  ]
  Reference { examples, max_context: 2, min_evidence: 3, min_context: 1 }
}

// Lengths from 2 to 6, with no position restricted.
pub const any_of_six = Wishes { min_length: 2, extra_length: 4, list: [] }

// The demo's 67 names.
pub fn chain_of_names(window: Size? = none) -> Chain<Char> {
  chain_of(names.words().list(), Settings { window })
}
