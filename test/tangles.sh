#!/bin/sh
# Runs the built program, $PROGRAM, on three similar calls that log six entries a minute for a day,
# with mixed exchanges. Only one such pattern in thousands is hard to pair, so these are drawn by
# changing two fields of one that is. Each should take a few seconds at most.
set -eu
. "$(dirname "$0")/common.sh"

tangle='BEGIN {
  split("0 1 1 1 2 2", from); split("2 0 2 0 1 1", to); split("1 0 1 3 3 3", offset)
  split("5 5 7 6 7 6", sent); split("6 7 5 7 5 5", received)
  offset[1 + below(6)] = below(4)
  if (below(2)) sent[1 + below(6)] = 5 + below(3); else received[1 + below(6)] = 5 + below(3)

  for (n = 0; n < 8640; n++) {
    i = 1 + n % 6
    add(from[i], clock(int(n / 6) + offset[i]), to[i], sent[i], received[i])
  }
}'
run_random_contests "$tangle" 4 5 3
