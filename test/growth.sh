#!/bin/bash
# Each job in tests/growth.tests has to take work in proportion to its size, whatever its shape.
# The work is counted and not timed, so it's the same on every machine.
set -euo pipefail

shapes=60

# Expects that 8 times this size takes at most 10 times the work, for each shape of a job.
check() {
  larger=$((8 * $2))
  for seed in $(seq $shapes); do echo "$1($seed, each($2, $larger))"; done |
    stet eval tests/growth.tests --cost --for 5m |
    awk -v job="$1" -v smaller="$2:" -v larger="$larger:" -v shapes=$shapes '
      / => / { call = $0; work = 0; is_ok = / => ok \(all 2 cases\)$/; if (!is_ok) print }
      $1 == "cost" && $3 == smaller { work = $4 }
      $1 == "cost" && $3 == larger && is_ok {
        if (0 < $4 && $4 <= 10 * work) passed++; else print call ", in " $4 / work " times the work"
      }
      END { print job ": " passed + 0 " of " shapes " shapes passed"; exit passed != shapes }'
}

check forgetting 1000
check checking_copies 1000
check asking_for_evidence 1000
check joining 500
