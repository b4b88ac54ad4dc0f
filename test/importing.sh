#!/bin/bash
# Adds the package to a new program, as a user would, and releases that. The package's own tests
# can't show that this works, since a release may prove the package's claims again for the user's
# symbols.
set -euo pipefail

package=$PWD
folder=$(mktemp -d)
trap 'rm -rf "$folder"' EXIT
cd "$folder"
stet new user tool empty
cd user
stet add "$package" local/chains

cat > src/main.stet <<'STET'
import local/chains { Chain, Demands, Sampler, Settings }
import random

data Note { pitch: Int }
type Page = home | search(Text)

// Makes each of the package's calls, and prints whether the only example is drawn.
fn try_out<Symbol: Key + Copy + Owned>(first: Symbol, last: Symbol) {
  example: List<Symbol> = [first, last]
  var chain = Chain<Symbol>.new(), demands = Demands<Symbol>.new(0, 9), rng = random.new(1)
  chain.learn(example)
  chain.learn([last])
  chain.forget([last])
  demands.start_with([first])
  demands.end_with([last])
  demands.bar_run([last, first])
  demands.require_run(example)
  demands.rule_out([first])

  var other = Chain<Symbol>.new(Settings { window: 1 })
  other.learn(example)
  other.learn([last, last])
  demands.rule_out_examples(other)
  demands.limit_copying(other, 1)

  sampler = Sampler.new(chain, demands)
  draw = sampler.draw(edit rng)
  is_right = draw.symbols == example
    and demands.are_met_by(example)
    and chain.evidence(example, none).count == 1
    and chain.probability(example) == sampler.probability_of_demands()
  Console.print("{is_right}")
}

fn main() {
  try_out<Bool>(true, false)
  try_out<Text>("do", "re")
  try_out<Int?>(1, none)
  try_out<(Int, Text)>((1, "do"), (2, "re"))
  try_out<List<Int>>([60, 64, 67], [55, 59, 62])
  try_out<List<Text>>(["once", "upon"], [])
  try_out<Note>(Note { pitch: 60 }, Note { pitch: 62 })
  try_out<Page>(:home, :search("hats"))
}
STET

# A program that states no claims has none of ours to prove, so no proof can fail for its symbols.
stet release 2>&1 | tee release.txt
if grep -q '^Proved' release.txt; then exit 1; fi
test "$(out/main | sort -u)" = true

# A program whose own claims rely on ours has to prove those again, for its symbols.
cat > src/main.stet <<'STET'
import local/chains { Chain, Demands, Sampler }
import random { Rng }

fn invent_new(chain: Chain<Char>, edit rng: Rng) -> List<Char> {
  claim if succeeds { chain.times_learned(result) == 0 }

  var demands = Demands<Char>.new(0, 9)
  demands.rule_out_examples(chain)
  demands.bar_run(['s', 's'])
  demands.require_run(['a'])
  demands.limit_copying(chain, 4)
  invent(chain, demands, edit rng)
}

fn invent(chain: Chain<Char>, demands: Demands<Char>, edit rng: Rng) -> List<Char> {
  claim if succeeds { demands.hold_for(result) and chain.permits(result) }
  claim if fails :no_sequence {
    every name: List<Char> { not (demands.hold_for(name) and chain.permits(name)) }
  }

  Sampler.new(chain, demands).draw(edit rng).symbols
}

fn main() {
  var chain = Chain<Char>.new(), rng = random.new(1)
  chain.learn(['a'])
  _ = invent(chain, Demands<Char>.new(0, 9), edit rng)
  _ = invent_new(chain, edit rng)
}
STET

stet prove --thorough
