// An index of all the runs that a sequence has, which takes time and memory only in proportion to
// the sequence's length. It's a suffix automaton.

part proofs/run_index

import ./runs { end_of, ends_with, occurs_in, shares_more_than }

// This node holds just the empty run.
const root = 0

// A node holds a run, and each of its ends that has at least `least_size` symbols. They all end at
// the same places in the sequence. `fallback` is the node that holds the next shorter end.
data Node<Symbol> { longest: [Symbol], least_size: Size, fallback: Size }

pub type RunIndex<Symbol: Key + Copy + Owned> {
  pub readonly sequence: [Symbol],
  nodes: List<Node<Symbol>>,

  // For each node, the symbols that follow its runs, with the node that holds those longer runs.
  steps: List<Map<Symbol, Size>>,
}

internal fn RunIndex.new(sequence: [Symbol]) -> RunIndex<Symbol> {
  claim result.is_valid() and result.sequence == sequence

  empty = Node { longest: sequence[..0], least_size: 0, fallback: root }
  var index = RunIndex<Symbol> { sequence: sequence[..0], nodes: [empty], steps: [Map()] }
  var whole: Size = root
  for size in 0..sequence.size {
    // It's a complete index of what it has taken in so far.
    invariant index.is_valid() and index.sequence == sequence[..size]

    whole = index.extend(whole, sequence[..size + 1])
  }

  index
}

// Says whether the sequence has a run of more than `longest` symbols from an example. It reads the
// example once.
internal fn RunIndex.copies_more_than(self, example: [Symbol], longest: Size) -> Bool {
  proved require @is_valid()
  claim result == shares_more_than(@sequence, example, longest)

  // The longest end of what's been read that the sequence has too, and the node that holds it.
  var size: Size = 0, node: Size = root
  for at, symbol in example {
    invariant @is_match(node, size, example[..at])

    if @longest_followed_by(node, symbol) is some(found) {
      size = min(size, @nodes[found].longest.size) + 1
      node = @steps[found][symbol]
    } else {
      size = 0
      node = root
    }

    proof match_decides(self, example[..at + 1], node, size, longest)
    if size > longest { return true }
  }

  false
}

// Takes in a sequence that's one symbol longer. `whole` is the node that holds all of the sequence
// so far, and this returns the new one.
fn RunIndex.extend(edit self, whole: Size, longer: [Symbol]) -> Size {
  from longer
  proved require @is_valid() and longer.size > 0 and @sequence == longer[..longer.size - 1]
  proved require whole < @nodes.size and @nodes[whole].longest == @sequence
  claim @is_valid() and @sequence == longer
  claim result < @nodes.size and @nodes[result].longest == longer

  symbol = longer[longer.size - 1]
  prove longer == @sequence + [symbol]

  // The new node holds the ends that are longer than any that was seen before.
  var fallback: Size = root
  if @longest_followed_by(whole, symbol) is some(found) { fallback = @split_after(found, symbol) }
  seen_size = @nodes[fallback].longest.size

  spec before = self
  added = @nodes.size
  @lead_ends_to(added, whole, seen_size, symbol)
  @nodes.push(Node { longest: longer, least_size: seen_size + 1, fallback })
  @steps.push(Map())
  @sequence = longer
  proof adding_keeps_valid(before, self, symbol, fallback)
  added
}

// Returns the node with the longest ends of this one's runs that the symbol follows, if it follows
// any.
fn RunIndex.longest_followed_by(self, from: Size, symbol: Symbol) -> Size? {
  proved require @is_valid() and from < @nodes.size
  claim if result is some(found) {
    @skips_nothing(from, symbol, found) and @steps[found].has(symbol)
  } else {
    not occurs_in([symbol], @sequence)
  }

  var node = from
  while not @steps[node].has(symbol) {
    // The symbol follows no longer end.
    invariant @skips_nothing(from, symbol, node)
    decreases @nodes[node].longest.size

    prove @is_step(node, symbol, @steps[node].get(symbol))
    if node == root { return none }
    node = @nodes[node].fallback
  }

  node
}

// Returns a node whose longest run is this one's and then the symbol. If the node that holds that
// run has longer ones too, it's split in two.
fn RunIndex.split_after(edit self, from: Size, symbol: Symbol) -> Size {
  proved require @is_valid() and from < @nodes.size and @steps[from].has(symbol)
  claim @is_valid() and @sequence == old @sequence and @nodes.size >= old @nodes.size
  claim result < @nodes.size and @nodes[result].longest == (old @nodes)[from].longest + [symbol]
  claim every number, node in old @nodes { @nodes[number].longest == node.longest }

  target = @steps[from][symbol]
  size = @nodes[from].longest.size + 1
  Node { longest, least_size, fallback } = @nodes[target]
  if longest.size == size { return target }

  added = @nodes.size
  @lead_ends_to(added, from, least_size - 1, symbol)
  @nodes[target] = Node { longest, least_size: size + 1, fallback: added }
  @nodes.push(Node { longest: longest.last_items(size), least_size, fallback })
  @steps.push(@steps[target])
  proof splitting_keeps_valid(old self, self, from, symbol)
  added
}

// Has the symbol lead to `target` from a node, and from those that hold its shorter ends, so long
// as all of their runs have at least `least_size` symbols.
fn RunIndex.lead_ends_to(edit self, target: Size, from: Size, least_size: Size, symbol: Symbol) {
  proved require @is_valid() and from < @nodes.size

  spec run = (old @nodes)[from].longest
  claim identical(@nodes, old @nodes) and @sequence == old @sequence and @steps.size == @nodes.size
  claim @leads_ends_to(old self, target, run, least_size, symbol)

  var node = from
  while @nodes[node].least_size >= least_size {
    invariant node == from or @nodes[node].longest.size + 1 >= least_size
    invariant @leads_ends_to(old self, target, run, @nodes[node].longest.size + 1, symbol)
    decreases @nodes[node].longest.size

    proof next_end_is_held_here(@nodes, run, node)
    @steps[node][symbol] = target
    if node == root { return }
    node = @nodes[node].fallback
  }

  proof next_end_is_held_here(@nodes, run, node)
}
