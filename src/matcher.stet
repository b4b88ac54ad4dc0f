// Reads a sequence one symbol at a time, to find whether it matches some runs. To find them
// anywhere, it uses Aho and Corasick's method.

import ./budget { Budget }
import ./trie { Trie, root }

// What a link is counted as, with its share of the sorting.
const bytes_per_link = 32

// All that has to be remembered of what was read. It's `:settled` once nothing that could follow
// would change whether the sequence matches.
pub type Progress = at(Size) | settled(Bool)

// `fallback` is the node for the longest end of this node's beginning, short of all of it.
data Link { fallback: Size, ends_with_run: Bool }

// It has a link for each node if it looks for the runs anywhere.
pub type Matcher<Symbol: Key + Copy + Owned> { trie: Trie<Symbol>, links: List<Link>? }

// Matches a sequence that's exactly one of the runs.
pub fn Matcher.whole(take trie: Trie<Symbol>) -> Matcher<Symbol> { Matcher { trie, links: none } }

// Matches a sequence that has one of the runs anywhere.
pub fn Matcher.anywhere(take trie: Trie<Symbol>, edit budget: Budget) -> Matcher<Symbol> {
  budget.spend(trie.nodes.size, bytes_per_link)
  var links = List.filled(trie.nodes.size, Link { fallback: root, ends_with_run: false })

  // A link only depends on those of shorter beginnings.
  var order: List<Size> = List.filled_by(trie.nodes.size, number => number)
  order.sort_by(number => trie.nodes[number].beginning.size)
  for number in order { links[number] = link_for(trie, links, number) }

  Matcher { trie, links }
}

pub fn Matcher.first(self) -> Progress { @arrive_at(root) }

pub fn Matcher.next(self, progress: Progress, symbol: Symbol) -> Progress {
  :at(node) = progress else return progress
  if @links is some(links) { return @arrive_at(follow(@trie, links, node, symbol)) }
  if @trie.child(node, symbol) is some(child) { :at(child) } else { :settled(false) }
}

// Says whether a sequence matches if it ends here.
pub fn Matcher.matches_at(self, progress: Progress) -> Bool {
  match progress {
    :at(node) => @trie.nodes[node].is_held
    :settled(matches) => matches
  }
}

fn Matcher.arrive_at(self, node: Size) -> Progress {
  if @links is some(links) and links[node].ends_with_run { :settled(true) } else { :at(node) }
}

fn link_for<Symbol: Key + Copy + Owned>(trie: Trie<Symbol>, links: [Link], number: Size) -> Link {
  node = trie.nodes[number]
  if number == root { return Link { fallback: root, ends_with_run: node.is_held } }

  last = node.beginning[node.beginning.size - 1]
  fallback = if node.parent == root {
    root
  } else {
    follow(trie, links, links[node.parent].fallback, last)
  }

  Link { fallback, ends_with_run: node.is_held or links[fallback].ends_with_run }
}

// Returns the node for the longest end of this node's beginning and then the symbol.
fn follow<Symbol: Key + Copy + Owned>(
  trie: Trie<Symbol>,
  links: [Link],
  from: Size,
  symbol: Symbol,
) -> Size {
  var node = from
  loop {
    if trie.child(node, symbol) is some(child) { return child }
    if node == root { return root }
    node = links[node].fallback
  }
}
