// Laws about several calls. This file is only here for its proofs, and users can't import it.

import ./src/model { Chain, same_examples_same_chain }

// An example that was just learned can always be forgotten, which leaves the chain as it was.
pub fn learn_then_forget(edit chain: Chain<Int>, example: [Int]) {
  claim succeeds and chain == old chain

  chain.learn(example)
  chain.forget(example)
  proof same_examples_same_chain(chain, old chain)
}
