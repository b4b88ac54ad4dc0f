import sim
import ../tests/reference { Letter, sequences_up_to }

fn trie_of<Symbol: Key + Copy + Owned>(runs: [List<Symbol>], limit: Size) -> Trie<Symbol> {
  var budget = Budget.new(limit)
  var trie = Trie<Symbol>.new(edit budget)
  for run in runs { trie.add(run, edit budget) }
  trie
}

fn node_for(trie: Trie<Letter>, beginning: [Letter]) -> Size? {
  var node: Size = root
  for letter in beginning { node = try trie.child(node, letter) }
  node
}

test "a trie holds just the runs that it was given" (runs: List<List<Letter>>) {
  trie = trie_of(runs, Size.largest())
  for sequence in sequences_up_to(3) + runs {
    is_held = node_for(trie, sequence) is some(node) and trie.nodes[node].is_held
    expect is_held == runs.has(sequence)
  }
}

test "runs that begin alike share their nodes" {
  runs: List<List<Letter>> = [[:a, :b], [:a, :c], [:a], [:a, :b]]
  expect trie_of(runs, Size.largest()).nodes.map(node => node.beginning.size) == [0, 1, 2, 2]
}

test "a trie's count is fair, however large its symbols are" {
  // A list or a map has the most room to spare just after it has doubled.
  size = each(0, 1, 2, 8, 9, 16, 17, 64, 65)
  runs: List<List<Text>> = [List.filled(size, "la".repeat(1000))]
  count = 64 + 128 * size
  expect trie_of(runs, count - 1) fails _

  trie = trie_of(runs, count)
  expect sim.bytes_allocated(() => { _ = trie_of(runs, count) }) <= 2 * count
  expect count <= 2 * sim.bytes_allocated(() => { _ = copy trie })
}
