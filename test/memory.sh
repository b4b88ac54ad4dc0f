#!/bin/bash
# Measures a built program's peak memory, as it weighs large demands under a limit of 100 MB.
set -euo pipefail

if ! command time -f %M true 2> /dev/null; then
  echo "it needs GNU time" > "$SKIP_FILE"
  exit 0
fi

folder=$(mktemp -d)
trap 'rm -rf "$folder"' EXIT
stet build bench/memory.stet -o "$folder/memory"
stet build bench/runs.stet -o "$folder/runs"

# Expects this outcome of a program and its arguments, in at most twice the limit.
check() {
  outcome=$(command time -f %M -o "$folder/peak" "$folder/$2" "${@:3}")
  peak=$(($(cat "$folder/peak") * 1024))
  echo "${*:2}: $outcome, in $peak bytes"
  test "$outcome" = "$1"
  test "$peak" -le 200000000
}

too_large="weighing the demands needs more memory than the limit allows"
largest=$((1 << 56))
limit=100000000

check "$too_large" memory tunes 0 600
check "a sampler" memory tunes 512 600
check "$too_large" memory tunes 512 $largest
check "$too_large" memory tunes $largest $largest
check "$too_large" memory drone 0 $largest
check "a sampler" memory drone 800000 800000

check "a sampler" runs new_names 12 $limit
check "$too_large" runs new_names $largest $limit
check "a sampler" runs limited_tune 6 $limit
check "$too_large" runs limited_tune 30 $limit
check "a sampler" runs every_symbol 12 $limit
check "$too_large" runs every_symbol 40 $limit
check "$too_large" runs every_symbol 5000 $limit
check "$too_large" runs long_example 100000 $limit
check "a sampler" runs long_run 10000 $limit
