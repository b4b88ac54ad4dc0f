#!/bin/bash
# A built program has to do each of these long jobs in seconds, with the right answers.
set -euo pipefail

folder=$(mktemp -d)
trap 'rm -rf "$folder"' EXIT
stet build bench/long_jobs.stet -o "$folder/long_jobs"

# The limit is on processor time, so a busy machine doesn't matter.
check() (
  ulimit -t 20
  "$folder/long_jobs" "$1"
)

check learn_under_windows
check forget_oldest
check forget_at_random
check look_for_copying
check score_each_word
check join_zeros_to_ones
check join_at_random
