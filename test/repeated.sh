#!/bin/sh
# Runs the built program, $PROGRAM, on a few random entries of three similar calls, one of which is
# logged 100,000 times. Whichever it is, and whatever it has wrong, that should take about a second.
# With an even seed the lines all differ, in what they sent.
set -eu

for seed in $(seq 1 24); do
  mkdir "logs$seed"
  awk -v seed="$seed" '
    function below(n) { state = (state * 16807) % 2147483647; return int(state / 256) % n }
    BEGIN {
      state = seed * 1234567
      for (a = 0; a < 3; a++) print "CALLSIGN: K" a "A" > ("logs" seed "/" a)
      for (i = 0; i < 8; i++) {
        from = below(3); to = (from + 1 + below(3)) % 4; minute = below(6)
        sent = below(4) > 0; received = below(4) > 0
        for (n = 0; n < (i == 0 ? 100000 : 1); n++) {
          printf "2027-01-02 12:0%d, 20m, K%dA, %d, %d\n", minute, to,
            sent + (seed % 2 ? 0 : n), received > ("logs" seed "/" from)
        }
      }
    }'
  timeout 20 "$PROGRAM" "logs$seed" reports > summary ||
    { echo "seed $seed: exit code $?"; exit 1; }
  rm -r "logs$seed"
done
