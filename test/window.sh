#!/bin/bash
# A built program has to learn 200,000 visits in a few seconds under any window, with the right odds.
set -euo pipefail

folder=$(mktemp -d)
trap 'rm -rf "$folder"' EXIT
stet build bench/window.stet -o "$folder/window"

# That's 5 s for each of its four windows. It's processor time, so a busy machine doesn't matter.
ulimit -t 20
"$folder/window"
