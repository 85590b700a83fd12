#!/bin/sh
# Runs the built program, $PROGRAM, on three similar calls that log six entries a minute for a day,
# with mixed exchanges. Only one such pattern in thousands is hard to pair, so these are drawn by
# changing two fields of one that is. Each should take a few seconds at most.
set -eu

for seed in $(seq 1 24); do
  mkdir "logs$seed"
  awk -v seed="$seed" '
    function below(n) { state = (state * 16807) % 2147483647; return int(state / 256) % n }
    BEGIN {
      state = seed * 1234567
      split("0 1 1 1 2 2", from); split("2 0 2 0 1 1", to); split("1 0 1 3 3 3", offset)
      split("5 5 7 6 7 6", sent); split("6 7 5 7 5 5", received)
      offset[1 + below(6)] = below(4)
      if (below(2)) sent[1 + below(6)] = 5 + below(3); else received[1 + below(6)] = 5 + below(3)

      for (a = 0; a < 3; a++) print "CALLSIGN: K" a "A" > ("logs" seed "/" a)
      for (n = 0; n < 8640; n++) {
        i = 1 + n % 6; m = int(n / 6) + offset[i]
        printf "2027-01-%02d %02d:%02d, 20m, K%dA, %d, %d\n", 1 + m / 1440, m / 60 % 24, m % 60,
          to[i], sent[i], received[i] > ("logs" seed "/" from[i])
      }
    }'
  timeout 20 "$PROGRAM" "logs$seed" reports --tolerance $((3 + seed % 3)) > summary ||
    { echo "seed $seed: exit code $?"; exit 1; }
  rm -r "logs$seed"
done
