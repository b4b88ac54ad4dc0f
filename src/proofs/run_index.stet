part of run_index

// Whether the nodes hold just the sequence's runs, and the steps lead between them.
internal spec fn RunIndex.is_valid(self) -> Bool {
  is_tree(@nodes)
    and @steps.size == @nodes.size
    and (every node in @nodes { occurs_in(node.longest, @sequence) })
    and every number in 0..@nodes.size {
      every symbol: Symbol { @is_step(number, symbol, @steps[number].get(symbol)) }
    }
}

// Whether each node falls back to its next shorter end, and no run is held twice.
spec fn is_tree<Symbol: Key + Copy + Owned>(nodes: [Node<Symbol>]) -> Bool {
  nodes.size > root
    and nodes[root].longest.size == 0
    and (every node in nodes { node.least_size <= node.longest.size })
    and (every number in 1..nodes.size { falls_back(nodes, nodes[number]) })
    and every a in 0..nodes.size {
      every b in 0..nodes.size { a == b or not nodes[a].holds(nodes[b].shortest()) }
    }
}

spec fn falls_back<Symbol: Key + Copy + Owned>(nodes: [Node<Symbol>], node: Node<Symbol>) -> Bool {
  node.fallback < nodes.size
    and nodes[node.fallback].longest.size + 1 == node.least_size
    and ends_with(node.longest, nodes[node.fallback].longest)
}

// Whether the target holds each of a node's runs with the symbol after it, or else there's no
// target, and the symbol follows none of them.
spec fn RunIndex.is_step(self, number: Int, symbol: Symbol, target: Size?) -> Bool {
  node = @nodes.get(number) else return false
  next = target else return not occurs_in(node.shortest() + [symbol], @sequence)
  next < @nodes.size
    and ends_with(@nodes[next].longest, node.longest + [symbol])
    and 0 < @nodes[next].least_size <= node.least_size + 1
}

spec fn Node.holds<Symbol: Key + Copy + Owned>(self, run: [Symbol]) -> Bool {
  ends_with(@longest, run) and run.size >= @least_size
}

spec fn Node.shortest<Symbol: Key + Copy + Owned>(self) -> [Symbol] {
  end_of(@longest, @least_size)
}

// Whether the node holds a beginning's end of this size, and the sequence has no longer one.
spec fn RunIndex.is_match(self, node: Int, size: Int, beginning: [Symbol]) -> Bool {
  0 <= node < @nodes.size
    and 0 <= size <= beginning.size
    and @nodes[node].holds(end_of(beginning, size))
    and (size == beginning.size or not occurs_in(end_of(beginning, size + 1), @sequence))
}

// Whether `to` holds ends of the runs of `from`, and the symbol follows no longer end.
spec fn RunIndex.skips_nothing(self, from: Int, symbol: Symbol, to: Int) -> Bool {
  if not (0 <= from < @nodes.size and 0 <= to < @nodes.size) { return false }
  size = @nodes[to].longest.size
  to == from
    or (ends_with(@nodes[from].longest, @nodes[to].longest)
      and size < @nodes[from].least_size
      and not occurs_in(end_of(@nodes[from].longest, size + 1) + [symbol], @sequence))
}

// Whether the symbol now leads to the target from the nodes that held a run's ends of at least this
// size, and their other steps and those of the other nodes are as before.
spec fn RunIndex.leads_ends_to(
  self,
  before: RunIndex<Symbol>,
  target: Int,
  run: [Symbol],
  least_size: Int,
  symbol: Symbol,
) -> Bool {
  before.nodes.size <= min(before.steps.size, @steps.size) and every number, node in before.nodes {
    every next: Symbol {
      if next == symbol and node.least_size >= least_size and ends_with(run, node.shortest()) {
        @steps[number].get(next) is some(led) and led == target and ends_with(run, node.longest)
      } else {
        @steps[number].get(next) == before.steps[number].get(next)
      }
    }
  }
}

// Of the nodes that hold a run's ends, no other has one whose size is in this one's range.
proof fn next_end_is_held_here<Symbol: Key + Copy + Owned>(
  nodes: [Node<Symbol>],
  run: [Symbol],
  number: Int,
) {
  require is_tree(nodes) and 0 <= number < nodes.size and ends_with(run, nodes[number].longest)
  claim ends_with(run, nodes[number].shortest())
  claim every other, node in nodes {
    if ends_with(run, node.shortest())
        and nodes[number].least_size <= node.least_size <= nodes[number].longest.size {
      other == number
    }
  }
}

proof fn held_once<Symbol: Key + Copy + Owned>(
  nodes: [Node<Symbol>],
  a: Int,
  b: Int,
  run: [Symbol],
) {
  require is_tree(nodes) and 0 <= a < nodes.size and 0 <= b < nodes.size
  require nodes[a].holds(run) and nodes[b].holds(run)
  claim a == b
}

proof fn end_occurs_too<Symbol: Key + Copy + Owned>(
  run: [Symbol],
  end: [Symbol],
  sequence: [Symbol],
) {
  claim if occurs_in(run, sequence) and ends_with(run, end) { occurs_in(end, sequence) }

  if ends_with(run, end) {
    prove every at in 0..sequence.size - run.size + 1 {
      if sequence[at..at + run.size] == run { occurs_in(end, sequence) }
    } by {
      occurs_at(end, sequence, at + run.size - end.size)
    }
  }
}

proof fn occurs_at<Symbol: Key + Copy + Owned>(run: [Symbol], sequence: [Symbol], at: Int) {
  require 0 <= at <= sequence.size - run.size and sequence[at..at + run.size] == run
  claim occurs_in(run, sequence)
}

// A run is new in a longer sequence only at its very end.
proof fn occurs_in_longer<Symbol: Key + Copy + Owned>(
  run: [Symbol],
  earlier: [Symbol],
  symbol: Symbol,
) {
  claim occurs_in(run, earlier + [symbol])
    == (occurs_in(run, earlier) or ends_with(earlier + [symbol], run))
}

// The longest end that the sequence has tells whether the last symbol makes a copy too long.
proof fn match_decides<Symbol: Key + Copy + Owned>(
  index: RunIndex<Symbol>,
  beginning: [Symbol],
  node: Int,
  size: Int,
  longest: Size,
) {
  require index.is_valid() and index.is_match(node, size, beginning) and beginning.size > 0
  require not shares_more_than(index.sequence, beginning[..beginning.size - 1], longest)
  claim shares_more_than(index.sequence, beginning, longest) == (size > longest)

  if longest < beginning.size {
    too_long = end_of(beginning, longest + 1)
    end_occurs_too(index.nodes[node].longest, too_long, index.sequence)
    end_occurs_too(too_long, end_of(beginning, size + 1), index.sequence)
  }
}

// The new runs of a longer sequence are its longest ends. The new node holds them, and the shorter
// sequence's ends lead to it.
proof fn adding_keeps_valid<Symbol: Key + Copy + Owned>(
  before: RunIndex<Symbol>,
  after: RunIndex<Symbol>,
  symbol: Symbol,
  fallback: Int,
) {
  spec added = before.nodes.size
  spec last = after.nodes[added]

  require before.is_valid()
    and 0 <= fallback < added
    and after.sequence == before.sequence + [symbol]
  require after.nodes.size == added + 1 and after.steps.size == added + 1
  require every number, node in before.nodes { identical(after.nodes[number], node) }
  require last.longest == after.sequence and last.least_size <= last.longest.size
  require last.fallback == fallback and falls_back(after.nodes, last)
  require not occurs_in(last.shortest(), before.sequence) and after.steps[added].is_empty()
  require after.leads_ends_to(before, added, before.sequence, last.least_size - 1, symbol)

  claim after.is_valid()

  prove every number in 0..added {
    not last.holds(after.nodes[number].shortest())
      and not after.nodes[number].holds(last.shortest())
  } by {
    node = before.nodes[number]
    end_occurs_too(node.longest, last.shortest(), before.sequence)
  }

  prove every number in 0..added {
    every next: Symbol { after.is_step(number, next, after.steps[number].get(next)) }
  } by {
    shortest = before.nodes[number].shortest()
    prove before.is_step(number, next, before.steps[number].get(next))
    occurs_in_longer(shortest + [next], before.sequence, symbol)
    end_occurs_too(before.nodes[fallback].longest, shortest + [next], before.sequence)
  }
}

// A split hands a node's shorter runs to a new one, with the steps that led to them. The same
// symbols follow both.
proof fn splitting_keeps_valid<Symbol: Key + Copy + Owned>(
  before: RunIndex<Symbol>,
  after: RunIndex<Symbol>,
  from: Int,
  symbol: Symbol,
) {
  spec added = before.nodes.size
  spec run = before.nodes[from].longest
  spec target = before.steps[from][symbol]
  spec whole = before.nodes[target]
  spec longer = after.nodes[target]
  spec shorter = after.nodes[added]

  require before.is_valid() and 0 <= from < added and before.steps[from].has(symbol)
  require root < target < added and run.size + 1 < whole.longest.size
  require after.sequence == before.sequence
  require after.nodes.size == added + 1 and after.steps.size == added + 1
  require every number, node in before.nodes {
    number == target or identical(after.nodes[number], node)
  }

  require longer.longest == whole.longest and longer.least_size == run.size + 2
  require shorter.longest == run + [symbol] and shorter.least_size == whole.least_size
  require longer.fallback == added and shorter.fallback == whole.fallback
  require after.leads_ends_to(before, added, run, whole.least_size - 1, symbol)
  require identical(after.steps[added], after.steps[target])

  claim after.is_valid()

  nodes = after.nodes
  prove before.is_step(from, symbol, before.steps[from].get(symbol))
  prove shorter.shortest() == whole.shortest()
  prove every a in 0..nodes.size {
    every b in 0..nodes.size { a == b or not nodes[a].holds(nodes[b].shortest()) }
  } by {
    if nodes[a].holds(nodes[b].shortest()) {
      old_a = if a == added { target } else { a }
      old_b = if b == added { target } else { b }
      held_once(before.nodes, old_a, old_b, nodes[b].shortest())
    }
  }

  prove every number in 1..nodes.size { falls_back(nodes, nodes[number]) }
  prove is_tree(nodes)
  end_occurs_too(whole.longest, shorter.longest, before.sequence)
  prove every node in nodes { occurs_in(node.longest, after.sequence) }

  prove every next: Symbol {
    after.steps[target].get(next) == before.steps[target].get(next)
  }

  prove every next: Symbol { after.is_step(added, next, after.steps[added].get(next)) } by {
    prove before.is_step(target, next, before.steps[target].get(next))
  }

  prove every number in 0..added {
    every next: Symbol { after.is_step(number, next, after.steps[number].get(next)) }
  } by {
    prove before.is_step(number, next, before.steps[number].get(next))
    end_occurs_too(
      nodes[number].shortest() + [next],
      before.nodes[number].shortest() + [next],
      before.sequence,
    )
  }
}
