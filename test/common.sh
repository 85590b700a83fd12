# What the scripts share. This has no #! line, so it isn't run as a test.

# For awk. Minutes count from the start of 2027, and use only the first 28 days of each month.
clock='function clock(m,  day) {
  day = int(m / 1440)
  return sprintf("%d-%02d-%02d %02d:%02d",
    2027 + day / 336, 1 + day / 28 % 12, 1 + day % 28, m / 60 % 24, m % 60)
}'

# For awk. `below` draws a number that only the seed decides. `add` writes an entry in the log of
# K0A, K1A or K2A, and takes the two stations by their digits.
drawing='
  function below(n) { state = (state * 16807) % 2147483647; return int(state / 256) % n }
  function add(station, time, other, out, back) {
    printf "%s, 20m, K%dA, %d, %d\n", time, other, out, back > ("logs/" station)
  }
  BEGIN {
    state = seed * 1234567
    for (a = 0; a < 3; a++) print "CALLSIGN: K" a "A" > ("logs/" a)
  }'

# Has an awk program draw 24 contests, and checks that $PROGRAM finishes each within 20 seconds.
# Further arguments are tolerances, which the contests take in turn.
run_random_contests() {
  draw=$1
  shift
  for seed in $(seq 1 24); do
    mkdir logs
    awk -v seed="$seed" "$clock $drawing $draw"
    tolerance=${1:-}
    if [ -n "$tolerance" ]; then
      shift
      set -- "$@" "$tolerance"
    fi

    timeout 20 "$PROGRAM" logs reports ${tolerance:+--tolerance "$tolerance"} > summary ||
      { echo "seed $seed: exit code $?"; exit 1; }
    rm -r logs
  done
}
