import ../tests/reference { chain_of }

test "a roll that rounding leaves past every share goes to the last edge that's allowed" {
  var demands = Demands<Char>.new(1, 1)
  demands.restrict(:from_start(0), ['a', 'b'])
  sampler = Sampler.new(chain_of(["a", "b", "c"]), demands)
  expect sampler.next_in_body(0, start, 1.0) is some(edge)
    and sampler.graph.symbols[edge.symbol] == 'b'
}
