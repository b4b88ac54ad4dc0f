// Reads a sequence one symbol at a time, to find whether it matches some runs.

import ./trie { Trie, root }

// All that has to be remembered of what was read. It's `:settled` once nothing that could follow
// would change whether the sequence matches.
pub type Progress = at(Size) | settled(Bool)

pub type Matcher<Symbol: Key + Copy + Owned> { trie: Trie<Symbol> }

// Matches a sequence that's exactly one of the runs.
pub fn Matcher.whole(take trie: Trie<Symbol>) -> Matcher<Symbol> { Matcher { trie } }

pub fn Matcher.first(self) -> Progress { :at(root) }

pub fn Matcher.next(self, progress: Progress, symbol: Symbol) -> Progress {
  :at(node) = progress else return progress
  if @trie.child(node, symbol) is some(child) { :at(child) } else { :settled(false) }
}

// Says whether a sequence matches if it ends here.
pub fn Matcher.matches_at(self, progress: Progress) -> Bool {
  match progress {
    :at(node) => @trie.nodes[node].is_held
    :settled(matches) => matches
  }
}
