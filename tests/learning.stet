// This is an ordinary module so that the programs in bench/ can share it with the tests.

import chains { Chain, Settings }

// Returns a chain that has learned these examples, in order.
pub fn learned<Symbol: Key + Copy + Owned>(
  examples: [List<Symbol>],
  settings: Settings = Settings {},
) -> Chain<Symbol> {
  var chain = Chain<Symbol>.new(settings)
  for example in examples { chain.learn(example) }
  chain
}
