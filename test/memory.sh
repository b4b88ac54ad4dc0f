#!/bin/bash
# Measures a built program's peak memory, as it weighs large demands under a limit of 100 MB.
set -euo pipefail

if ! command time -f %M true 2> /dev/null; then
  echo "it needs GNU time" > "$SKIP_FILE"
  exit 0
fi

folder=$(mktemp -d)
trap 'rm -rf "$folder"' EXIT
stet build bench/memory.stet -o "$folder/memory"

# Expects this outcome for a chain and a range of lengths, in at most twice the limit.
check() {
  outcome=$(command time -f %M -o "$folder/peak" "$folder/memory" "$2" "$3" "$4")
  peak=$(($(cat "$folder/peak") * 1024))
  echo "$2, lengths $3 to $4: $outcome, in $peak bytes"
  test "$outcome" = "$1"
  test "$peak" -le 200000000
}

too_large="weighing the demands needs more memory than the limit allows"
largest=$((1 << 56))

check "$too_large" tunes 0 600
check "a sampler" tunes 512 600
check "$too_large" tunes 512 $largest
check "$too_large" tunes $largest $largest
check "$too_large" drone 0 $largest
check "a sampler" drone 800000 800000
