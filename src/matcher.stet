// Reads a sequence one symbol at a time, to find whether it matches some runs. To find them
// anywhere, it uses Aho and Corasick's method.

part proofs/matcher

import ./budget { Budget }
import ./runs { ends_with }
import ./trie { Trie, beginnings_differ, root }

// What a link is counted as, with its share of the sorting.
const bytes_per_link = 32

// All that has to be remembered of what was read. It's `:settled` once nothing that could follow
// would change whether the sequence matches.
pub type Progress = at(Size) | settled(Bool)

// `fallback` is the node for the longest end of this node's beginning, short of all of it.
data Link { fallback: Size, ends_with_run: Bool }

// It has a link for each node if it looks for the runs anywhere.
pub type Matcher<Symbol: Key + Copy + Owned> { trie: Trie<Symbol>, links: List<Link>? }
  claim if @links is some(links) { links_up_to(@trie, links, Size.largest()) }

// Matches a sequence that's exactly one of the runs.
pub fn Matcher.whole(take trie: Trie<Symbol>) -> Matcher<Symbol> {
  claim every sequence: List<Symbol> { result.matches(sequence) == (old trie).holds(sequence) }
  claim result.node_count() == (old trie).nodes.size

  Matcher { trie, links: none }
}

// Matches a sequence that has one of the runs anywhere.
pub fn Matcher.anywhere(take trie: Trie<Symbol>, edit budget: Budget) -> Matcher<Symbol> {
  claim if succeeds {
    every sequence: List<Symbol> { result.matches(sequence) == (old trie).has_run_of(sequence) }
  }

  claim if succeeds { result.node_count() == (old trie).nodes.size }
  claim budget.paid_at_most(old budget, link_bytes((old trie).nodes.size), succeeds)

  budget.spend(trie.nodes.size, bytes_per_link)
  var links = List.filled(trie.nodes.size, Link { fallback: root, ends_with_run: false })

  // A link only depends on those of shorter beginnings.
  var order: List<(Size, Size)> =
    List.filled_by(trie.nodes.size, number => (trie.nodes[number].beginning.size, number))
  order.sort()
  for at, (_, number) in order {
    invariant every done in order[..at] { is_link(trie, done.1, links[done.1]) }

    links[number] = link_for(trie, links, number)
  }

  Matcher { trie, links }
}

pub fn Matcher.first(self) -> Progress {
  claim @has_progress(result) and @is_after([], result)

  @arrive_at(root)
}

internal fn Matcher.next(self, progress: Progress, symbol: Symbol) -> Progress {
  proved require @has_progress(progress)
  claim @has_progress(result) and @steps(progress, symbol, result)

  :at(node) = progress else return progress
  if @links is some(links) { return @arrive_at(follow(@trie, links, node, symbol)) }
  if @trie.child(node, symbol) is some(child) { :at(child) } else { :settled(false) }
}

// Says whether a sequence matches if it ends here.
internal fn Matcher.matches_at(self, progress: Progress) -> Bool {
  proved require @has_progress(progress)
  claim result == @stops_with_match(progress)

  match progress {
    :at(node) => @trie.nodes[node].is_held
    :settled(matches) => matches
  }
}

fn Matcher.arrive_at(self, node: Size) -> Progress {
  proved require node < @trie.nodes.size
  claim @arrives(node, result)

  if @links is some(links) and links[node].ends_with_run { :settled(true) } else { :at(node) }
}

fn link_for<Symbol: Key + Copy + Owned>(trie: Trie<Symbol>, links: [Link], number: Size) -> Link {
  proved require number < trie.nodes.size
  proved require links_up_to(trie, links, trie.nodes[number].beginning.size - 1)
  claim is_link(trie, number, result)

  node = trie.nodes[number]
  if number == root { return Link { fallback: root, ends_with_run: node.is_held } }

  last = node.beginning[node.beginning.size - 1]

  fallback = if node.parent == root {
    root
  } else {
    follow(trie, links, links[node.parent].fallback, last)
  }

  prove is_longest_end(trie, fallback, node.beginning[1..]) by {
    if node.parent != root {
      longest_end_is_enough(
        trie,
        trie.nodes[node.parent].beginning[1..],
        last,
        links[node.parent].fallback,
        fallback,
      )
    }
  }

  proof ends_with_run_through_fallback(trie, number, fallback)
  Link { fallback, ends_with_run: node.is_held or links[fallback].ends_with_run }
}

// Returns the node for the longest end of this node's beginning and then the symbol.
fn follow<Symbol: Key + Copy + Owned>(
  trie: Trie<Symbol>,
  links: [Link],
  from: Size,
  symbol: Symbol,
) -> Size {
  proved require from < trie.nodes.size
  proved require links_up_to(trie, links, trie.nodes[from].beginning.size)
  claim is_longest_end(trie, result, trie.nodes[from].beginning + [symbol])

  spec beginning = trie.nodes[from].beginning
  var node = from
  loop {
    // No longer end of the beginning can go on with the symbol.
    invariant node < trie.nodes.size and ends_with(beginning, trie.nodes[node].beginning)
    invariant has_no_end_over(trie, beginning + [symbol], trie.nodes[node].beginning.size + 1)
    decreases trie.nodes[node].beginning.size

    if trie.child(node, symbol) is some(child) { return child }
    if node == root { return root }
    proof fallback_skips_nothing(trie, beginning, symbol, node, links[node].fallback)
    node = links[node].fallback
  }
}

// The claims are written in terms of these definitions, which are never compiled.

pub spec fn Matcher.matches(self, sequence: [Symbol]) -> Bool {
  if @links is none { @trie.holds(sequence) } else { @trie.has_run_of(sequence) }
}

pub spec fn Matcher.node_count(self) -> Int { @trie.nodes.size }

pub spec fn link_bytes(node_count: Int) -> Int { node_count * bytes_per_link }

pub spec fn Matcher.has_progress(self, progress: Progress) -> Bool {
  if progress is :at(node) { node < @node_count() } else { true }
}

// Whether this is the right progress after a beginning.
pub spec fn Matcher.is_after(self, beginning: [Symbol], progress: Progress) -> Bool {
  opaque
  match progress {
    :at(node) if @links is none =>
      node < @trie.nodes.size and @trie.nodes[node].beginning == beginning
    :at(node) => is_longest_end(@trie, node, beginning) and not @trie.has_run_of(beginning)
    :settled(true) => @links is not none and @trie.has_run_of(beginning)
    :settled(false) => @links is none and every node in @trie.nodes { node.beginning != beginning }
  }
}

// Whether a symbol leads from one progress to the next, whatever came before.
pub spec fn Matcher.steps(self, progress: Progress, symbol: Symbol, next: Progress) -> Bool {
  opaque
  :at(node) = progress else return next == progress
  if node >= @trie.nodes.size { return false }

  longer = @trie.nodes[node].beginning + [symbol]
  if @links is none { return @is_after(longer, next) }
  any target in 0..@trie.nodes.size {
    is_longest_end(@trie, target, longer) and @arrives(target, next)
  }
}

pub spec fn Matcher.stops_with_match(self, progress: Progress) -> Bool {
  match progress {
    :at(node) => node < @trie.nodes.size and @trie.nodes[node].is_held
    :settled(matches) => matches
  }
}
