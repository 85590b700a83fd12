#!/bin/sh
# Runs the built program, $PROGRAM, on contests that repeat a few random entries. No entry fits many
# others, so whatever the pattern, 120,000 entries should take about a second.
set -eu

for seed in $(seq 1 24); do
  mkdir "logs$seed"
  awk -v seed="$seed" '
    function below(n) { state = (state * 16807) % 2147483647; return int(state / 256) % n }
    BEGIN {
      state = seed * 1234567
      period = 2 + below(4) ^ 2
      size = 3 + below(3)
      for (i = 0; i < size; i++) {
        from[i] = below(3); to[i] = (from[i] + 1 + below(2)) % 3; offset[i] = below(4)
      }

      for (a = 0; a < 3; a++) print "CALLSIGN: K" a "A" > ("logs" seed "/" a)
      for (n = 0; n < 120000; n++) {
        i = n % size; m = int(n / size) * period + offset[i]; day = int(m / 1440)
        printf "%d-%02d-%02d %02d:%02d, 20m, K%dA, 5, 5\n", 2027 + day / 336, 1 + day / 28 % 12,
          1 + day % 28, m / 60 % 24, m % 60, to[i] > ("logs" seed "/" from[i])
      }
    }'
  timeout 20 "$PROGRAM" "logs$seed" reports > summary ||
    { echo "seed $seed: exit code $?"; exit 1; }
  rm -r "logs$seed"
done
