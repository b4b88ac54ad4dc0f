part of matcher

spec fn Matcher.arrives(self, node: Int, progress: Progress) -> Bool {
  if not (0 <= node < @trie.nodes.size) { return false }
  if @links is not none and has_run_at_end(@trie, @trie.nodes[node].beginning) {
    progress is :settled(true)
  } else {
    progress is :at(same) and same == node
  }
}

// Whether a sequence ends with this node's beginning, and with no longer one.
spec fn is_longest_end<Symbol: Key + Copy + Owned>(
  trie: Trie<Symbol>,
  node: Int,
  sequence: [Symbol],
) -> Bool {
  0 <= node < trie.nodes.size
    and ends_with(sequence, trie.nodes[node].beginning)
    and has_no_end_over(trie, sequence, trie.nodes[node].beginning.size)
}

spec fn has_no_end_over<Symbol: Key + Copy + Owned>(
  trie: Trie<Symbol>,
  sequence: [Symbol],
  size: Int,
) -> Bool {
  every node in trie.nodes {
    if ends_with(sequence, node.beginning) { node.beginning.size <= size }
  }
}

spec fn has_run_at_end<Symbol: Key + Copy + Owned>(trie: Trie<Symbol>, sequence: [Symbol]) -> Bool {
  any node in trie.nodes { node.is_held and ends_with(sequence, node.beginning) }
}

spec fn is_link<Symbol: Key + Copy + Owned>(trie: Trie<Symbol>, number: Int, link: Link) -> Bool {
  if not (0 <= number < trie.nodes.size) { return false }
  beginning = trie.nodes[number].beginning
  link.ends_with_run == has_run_at_end(trie, beginning)
    and (beginning.size == 0 or is_longest_end(trie, link.fallback, beginning[1..]))
}

// Whether the links are right for the beginnings of at most this size.
spec fn links_up_to<Symbol: Key + Copy + Owned>(
  trie: Trie<Symbol>,
  links: [Link],
  size: Int,
) -> Bool {
  links.size == trie.nodes.size and every number, node in trie.nodes {
    if node.beginning.size <= size { is_link(trie, number, links[number]) }
  }
}

// The next longest end depends only on this one and the next symbol. That's what lets a node stand
// for all that was read.
proof fn longest_end_is_enough<Symbol: Key + Copy + Owned>(
  trie: Trie<Symbol>,
  sequence: [Symbol],
  symbol: Symbol,
  node: Int,
  next: Int,
) {
  require is_longest_end(trie, node, sequence)
  require is_longest_end(trie, next, trie.nodes[node].beginning + [symbol])
  claim is_longest_end(trie, next, sequence + [symbol])
}

proof fn fallback_skips_nothing<Symbol: Key + Copy + Owned>(
  trie: Trie<Symbol>,
  sequence: [Symbol],
  symbol: Symbol,
  node: Int,
  fallback: Int,
) {
  require root < node < trie.nodes.size and ends_with(sequence, trie.nodes[node].beginning)
  require has_no_end_over(trie, sequence + [symbol], trie.nodes[node].beginning.size)
  require is_longest_end(trie, fallback, trie.nodes[node].beginning[1..])
  claim ends_with(sequence, trie.nodes[fallback].beginning)
  claim has_no_end_over(trie, sequence + [symbol], trie.nodes[fallback].beginning.size + 1)
}

proof fn ends_with_run_through_fallback<Symbol: Key + Copy + Owned>(
  trie: Trie<Symbol>,
  node: Int,
  fallback: Int,
) {
  require root < node < trie.nodes.size
  require is_longest_end(trie, fallback, trie.nodes[node].beginning[1..])
  claim has_run_at_end(trie, trie.nodes[node].beginning)
    == (trie.nodes[node].is_held or has_run_at_end(trie, trie.nodes[fallback].beginning))

  beginning = trie.nodes[node].beginning
  prove every number, other in trie.nodes {
    ends_with(beginning, other.beginning)
      == (number == node or ends_with(beginning[1..], other.beginning))
  } by {
    if other.beginning == beginning { beginnings_differ(trie, number, node) }
  }
}

proof fn has_run_earlier_or_at_end<Symbol: Key + Copy + Owned>(
  trie: Trie<Symbol>,
  sequence: [Symbol],
) {
  claim trie.has_run_of(sequence)
    == (has_run_at_end(trie, sequence)
      or (sequence.size > 0 and trie.has_run_of(sequence[..sequence.size - 1])))
}

// The three lemmas below are all that narrowing has to know of a matcher.

pub proof fn step_keeps_track<Symbol: Key + Copy + Owned>(
  matcher: Matcher<Symbol>,
  beginning: [Symbol],
  progress: Progress,
  next: Progress,
) {
  require beginning.size > 0 and matcher.is_after(beginning[..beginning.size - 1], progress)
  require matcher.steps(progress, beginning[beginning.size - 1], next)
  claim matcher.is_after(beginning, next)

  trie = matcher.trie
  earlier = beginning[..beginning.size - 1]
  symbol = beginning[beginning.size - 1]
  has_run_earlier_or_at_end(trie, beginning)
  if matcher.links is not none and progress is :at(node) {
    prove every target in 0..trie.nodes.size {
      if is_longest_end(trie, target, trie.nodes[node].beginning + [symbol])
          and matcher.arrives(target, next) {
        matcher.is_after(beginning, next)
      }
    } by {
      longest_end_is_enough(trie, earlier, symbol, node, target)
    }
  }
}

pub proof fn progress_decides<Symbol: Key + Copy + Owned>(
  matcher: Matcher<Symbol>,
  sequence: [Symbol],
  progress: Progress,
) {
  require matcher.is_after(sequence, progress)
  claim matcher.stops_with_match(progress) == matcher.matches(sequence)

  if matcher.links is none and progress is :at(node) {
    prove every number, other in matcher.trie.nodes {
      if other.beginning == sequence { number == node }
    } by {
      beginnings_differ(matcher.trie, number, node)
    }
  }
}

pub proof fn settled_is_final<Symbol: Key + Copy + Owned>(
  matcher: Matcher<Symbol>,
  sequence: [Symbol],
  size: Int,
  matches: Bool,
) {
  require 0 <= size <= sequence.size and matcher.is_after(sequence[..size], :settled(matches))
  decreases sequence.size - size
  claim matcher.matches(sequence) == matches

  if size < sequence.size {
    // A settled progress steps to itself, so it's still right one symbol later.
    step_keeps_track(matcher, sequence[..size + 1], :settled(matches), :settled(matches))
    settled_is_final(matcher, sequence, size + 1, matches)
  }
}
