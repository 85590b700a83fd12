#!/bin/sh
# Runs the built program, $PROGRAM, on contests that repeat a few random entries. No entry fits many
# others, so whatever the pattern, 120,000 entries should take about a second.
set -eu
. "$(dirname "$0")/common.sh"

run_random_contests 'BEGIN {
  period = 2 + below(4) ^ 2
  size = 3 + below(3)
  for (i = 0; i < size; i++) {
    from[i] = below(3); to[i] = (from[i] + 1 + below(2)) % 3; offset[i] = below(4)
  }

  for (n = 0; n < 120000; n++) {
    i = n % size
    add(from[i], clock(int(n / size) * period + offset[i]), to[i], 5, 5)
  }
}'
