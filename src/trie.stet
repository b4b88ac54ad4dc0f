// A set of runs, as a tree with a node for each way that one of them begins. It borrows the runs,
// so a node takes the same memory whatever the symbols are.

import ./budget { Budget }

pub const root = 0

// What memory is counted as, with some room to spare. Each node but the root is also a child.
const bytes_per_node = 64
const bytes_per_child = 64

// `is_held` says that this beginning is itself one of the runs.
pub data Node<Symbol> { beginning: [Symbol], parent: Size, is_held: Bool }

pub type Trie<Symbol: Key + Copy + Owned> {
  pub readonly nodes: List<Node<Symbol>>,
  children: Map<(Size, read Symbol), Size>,
}

pub fn Trie.new(edit budget: Budget) -> Trie<Symbol> {
  budget.spend(1, bytes_per_node)
  Trie { nodes: [Node { beginning: [], parent: root, is_held: false }], children: Map() }
}

pub fn Trie.add(edit self, run: [Symbol], edit budget: Budget) {
  from run

  var node: Size = root
  for at, symbol in run {
    node = @child(node, symbol) else @add_child(node, run[..at + 1], edit budget)
  }

  @nodes[node].is_held = true
}

// Returns the node whose beginning is this one's and then the symbol, if some run begins so.
pub fn Trie.child(self, node: Size, symbol: Symbol) -> Size? { @children.get((node, symbol)) }

fn Trie.add_child(edit self, parent: Size, beginning: [Symbol], edit budget: Budget) -> Size {
  from beginning

  budget.spend(1, bytes_per_node + bytes_per_child)
  child = @nodes.size
  @nodes.push(Node { beginning, parent, is_held: false })
  @children.put((parent, beginning[beginning.size - 1]), child)
  child
}
