#!/bin/sh
# Runs the built program, $PROGRAM, on a few random entries of three similar calls, one of which is
# logged 100,000 times. Whichever it is, and whatever it has wrong, that should take about a second.
# With an even seed the lines all differ, in what they sent.
set -eu
. "$(dirname "$0")/common.sh"

run_random_contests 'BEGIN {
  for (i = 0; i < 8; i++) {
    from = below(3); to = (from + 1 + below(3)) % 4; time = "2027-01-02 12:0" below(6)
    sent = below(4) > 0; received = below(4) > 0
    for (n = 0; n < (i == 0 ? 100000 : 1); n++) {
      add(from, time, to, sent + (seed % 2 ? 0 : n), received)
    }
  }
}'
