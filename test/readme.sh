#!/bin/bash
# Runs README.md's samples, as a user would.
set -euo pipefail

package=$PWD
folder=$(mktemp -d)
trap 'rm -rf "$folder"' EXIT
cd "$folder"
stet new user tool empty
cd user
stet add "$package" local/chains

# Prints the first block of this kind after a heading.
block() {
  sed -n "/^## $1\$/,\$p" "$package/README.md" | sed "1,/^\`\`\`$2\$/d" | sed '/^```$/,$d'
}

# The first example has to print what's shown.
block "A first example" stet > src/main.stet
stet run > printed.txt
block "A first example" text | diff - printed.txt

# The way to get no result twice has to be quick for many names, and to finish where skipping
# repeats alone never would.
block "No result twice" stet > src/main.stet
cat >> src/main.stet <<'STET'

fn made_up_name(edit rng: Rng) -> List<Char> {
  List.filled_by(5 + rng.below(6), _ => Char(u8('a' + rng.below(26))))
}

fn main() {
  var rng = random.new(1), varied = Chain<Char>.new()
  for _ in 0..1000 { varied.learn(made_up_name(edit rng)) }
  many = different_names(varied, Demands<Char>.new(4, 12), 6000, edit rng)

  // There are only 6 of these, and each is about 1,000 times less likely than the one before.
  var lopsided = Chain<Char>.new(chains.Settings { max_context: 1 })
  for _ in 0..1000 { lopsided.learn(['a']) }
  lopsided.learn(['a', 'a'])
  few = different_names(lopsided, Demands<Char>.new(1, 6), 10, edit rng)
  Console.print("{many.size} {few.size}")
}
STET

stet build src/main.stet -o names

# It's processor time, so a busy machine doesn't matter.
ulimit -t 5
test "$(./names)" = "6000 6"
