// A set of runs, as a tree with a node for each way that one of them begins. It borrows the runs,
// so a node takes the same memory whatever the symbols are.

import ./budget { Budget }
import ./runs { occurs_in }

pub const root = 0

// What memory is counted as, with some room to spare. Each node but the root is also a child.
const bytes_per_node = 64
const bytes_per_child = 64

// `is_held` says that this beginning is itself one of the runs.
pub data Node<Symbol> { beginning: [Symbol], parent: Size, is_held: Bool }

pub type Trie<Symbol: Key + Copy + Owned> {
  pub readonly nodes: List<Node<Symbol>>,
  children: Map<(Size, read Symbol), Size>,
}
  claim @nodes.size > root and @nodes[root].beginning.size == 0 and @nodes[root].parent == root
  claim every number in 1..@nodes.size {
    @nodes[number].parent < number
      and @nodes[number].follows(@nodes[@nodes[number].parent])
      and @nodes[number].beginning.last() is some(last)
      and @children.get((@nodes[number].parent, last)) == number
  }
  claim every (parent, symbol), child in @children {
    root < child < @nodes.size
      and @nodes[child].parent == parent
      and @nodes[child].beginning.last() == symbol
  }

pub fn Trie.new(edit budget: Budget) -> Trie<Symbol> {
  claim if succeeds {
    every sequence: List<Symbol> {
      not result.holds(sequence) and not result.has_run_of(sequence)
    }
  }

  claim if succeeds { result.nodes.size == 1 }
  claim budget.paid_at_most(old budget, most_trie_bytes(1), succeeds)

  budget.spend(1, bytes_per_node)
  Trie { nodes: [Node { beginning: [], parent: root, is_held: false }], children: Map() }
}

pub fn Trie.add(edit self, run: [Symbol], edit budget: Budget) {
  from run
  claim if succeeds {
    every sequence: List<Symbol> {
      @holds(sequence) == ((old self).holds(sequence) or sequence == run)
    }
  }

  claim if succeeds {
    every sequence: List<Symbol> {
      @has_run_of(sequence) == ((old self).has_run_of(sequence) or occurs_in(run, sequence))
    }
  }

  claim @nodes.size <= old @nodes.size + run.size
  claim budget.paid_at_most(old budget, most_trie_bytes(run.size), succeeds)

  var node: Size = root
  for at, symbol in run {
    invariant node < @nodes.size and @nodes[node].beginning == run[..at]
    invariant @grew_from(old self) and @nodes.size <= old @nodes.size + at
    invariant budget.paid_at_most(old budget, most_trie_bytes(at), true)

    node = @child(node, symbol) else @add_child(node, run[..at + 1], edit budget)
  }

  @nodes[node].is_held = true
}

// Returns the node whose beginning is this one's and then the symbol, if some run begins so.
internal fn Trie.child(self, node: Size, symbol: Symbol) -> Size? {
  proved require node < @nodes.size
  claim if result is some(child) {
    child < @nodes.size and @nodes[child].beginning == @nodes[node].beginning + [symbol]
  } else {
    not @children.has((node, symbol))
      and every other in @nodes { other.beginning != @nodes[node].beginning + [symbol] }
  }

  prove every other in 0..@nodes.size {
    if @nodes[other].beginning == @nodes[node].beginning { other == node }
  } by {
    beginnings_differ(self, other, node)
  }

  @children.get((node, symbol))
}

fn Trie.add_child(edit self, parent: Size, beginning: [Symbol], edit budget: Budget) -> Size {
  from beginning
  proved require parent < @nodes.size and beginning.size > 0
  proved require @nodes[parent].beginning == beginning[..beginning.size - 1]
  proved require not @children.has((parent, beginning[beginning.size - 1]))
  claim if succeeds {
    result < @nodes.size and @nodes[result].beginning == beginning
  }

  claim @grew_from(old self) and @nodes.size <= old @nodes.size + 1
  claim budget.paid_at_most(old budget, most_trie_bytes(1), succeeds)

  budget.spend(1, bytes_per_node + bytes_per_child)
  child = @nodes.size
  @nodes.push(Node { beginning, parent, is_held: false })
  @children.put((parent, beginning[beginning.size - 1]), child)
  child
}

// The claims are written in terms of these definitions, which are never compiled.

pub spec fn Trie.holds(self, run: [Symbol]) -> Bool {
  any node in @nodes { node.is_held and node.beginning == run }
}

// Whether one of its runs occurs in a sequence.
pub spec fn Trie.has_run_of(self, sequence: [Symbol]) -> Bool {
  any node in @nodes { node.is_held and occurs_in(node.beginning, sequence) }
}

pub spec fn most_trie_bytes(node_count: Int) -> Int {
  node_count * (bytes_per_node + bytes_per_child)
}

pub spec fn Node.follows<Symbol: Key + Copy + Owned>(self, parent: Node<Symbol>) -> Bool {
  @beginning.size > 0 and parent.beginning == @beginning[..@beginning.size - 1]
}

// Whether it has an earlier trie's nodes, and holds no more runs.
spec fn Trie.grew_from(self, earlier: Trie<Symbol>) -> Bool {
  earlier.nodes.size <= @nodes.size
    and (every number, node in earlier.nodes { identical(@nodes[number], node) })
    and every number in earlier.nodes.size..@nodes.size { not @nodes[number].is_held }
}

pub proof fn beginnings_differ<Symbol: Key + Copy + Owned>(trie: Trie<Symbol>, a: Int, b: Int) {
  require 0 <= a < trie.nodes.size and 0 <= b < trie.nodes.size
  require trie.nodes[a].beginning == trie.nodes[b].beginning
  decreases a
  claim a == b

  if a > root and b > root {
    beginnings_differ(trie, trie.nodes[a].parent, trie.nodes[b].parent)
  }
}
