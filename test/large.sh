#!/bin/sh
# Runs the built program, $PROGRAM, on a large contest and on logs that are hard to pair.
set -eu

# Checks a folder within a minute, and compares the sums of the summary's columns.
expect_totals() {
  timeout 60 "$PROGRAM" "$1" "$1.reports" > summary
  totals=$(awk 'NR > 1 { for (i = 2; i <= 7; i++) sum[i] += $i }
    END { print sum[2], sum[3], sum[4], sum[5], sum[6], sum[7] }' summary)
  [ "$totals" = "$2" ] || { echo "$1: expected $2, but got $totals"; exit 1; }
}

clock='function clock(m) { return sprintf("2027-01-%02d %02d:%02d", 1 + m / 1440, m / 60 % 24, m % 60) }'

# 500 stations all work each other. Station 0 miscopies every exchange, and station 1 every call.
mkdir contest
awk "$clock"' BEGIN {
  for (a = 0; a < 500; a++) {
    file = "contest/" a
    print "CALLSIGN: K" a "A" > file
    for (b = 0; b < 500; b++) {
      if (a == b) continue
      call = "K" b (a == 1 ? "B" : "A")
      print clock(a + b + a % 3) ", 20m, " call ", " b ", " (a == 0 ? "?" : a) > file
    }
    close(file)
  }
}'
expect_totals contest "248502 998 0 0 0 0"

# Two stations log each other every minute, with clocks three minutes apart. The closest times leave
# three entries over at each end, and the only way to confirm those is to shift a whole chain.
mkdir chain
awk "$clock"' BEGIN {
  print "CALLSIGN: K1A" > "chain/a"
  print "CALLSIGN: W2B" > "chain/b"
  for (m = 0; m < 30000; m++) {
    print clock(m) ", 20m, W2B, MA, NY" > "chain/a"
    print clock(m + 3) ", 20m, K1A, NY, MA" > "chain/b"
  }
}'
expect_totals chain "60000 0 0 0 0 0"

# Both logs hold one contact 100,000 times.
mkdir copies
awk "$clock"' BEGIN {
  print "CALLSIGN: K1A" > "copies/a"
  print "CALLSIGN: W2B" > "copies/b"
  for (n = 0; n < 100000; n++) {
    print clock(0) ", 20m, W2B, 1, 7" > "copies/a"
    print clock(0) ", 20m, K1A, 7, 1" > "copies/b"
  }
}'
expect_totals copies "2 0 199998 0 0 0"
