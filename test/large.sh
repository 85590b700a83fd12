#!/bin/sh
# Runs the built program, $PROGRAM, on a large contest and on logs that are hard to pair.
set -eu
. "$(dirname "$0")/common.sh"

# Checks a folder within a minute, and compares the sums of the summary's columns. A sum that's
# given as * is one that ties leave open. A third argument is passed on as an option.
expect_totals() {
  timeout 60 "$PROGRAM" "$1" "$1.reports" ${3:+"$3"} > summary ||
    { echo "$1: exit code $?"; exit 1; }
  totals=$(awk 'NR > 1 { for (i = 2; i <= NF; i++) sum[i] += $i }
    END { for (i = 2; i in sum; i++) printf "%s%d", (i > 2 ? " " : ""), sum[i] }' summary)
  case "$totals" in
    $2) ;;
    *) echo "$1: expected $2, but got $totals"; exit 1 ;;
  esac
}

# 500 stations all work each other. Station 0 miscopies every exchange, and station 1 every call.
mkdir contest
awk "$clock"' BEGIN {
  for (a = 0; a < 500; a++) {
    file = "contest/" a
    print "CALLSIGN: K" a "A" > file
    for (b = 0; b < 500; b++) {
      if (a == b) continue
      call = "K" b (a == 1 ? "B" : "A")
      print clock(a + b + a % 3) ", 20m, " call ", " b ", " (a == 0 ? "?" : a) > file
    }
    close(file)
  }
}'
expect_totals contest "248502 998 0 0 0 0"

# 300 stations all work each other in two modes at once. Station 0 claims none of its contacts.
mkdir cabrillo
awk "$clock"' BEGIN {
  for (a = 0; a < 300; a++) {
    file = "cabrillo/" a
    print "START-OF-LOG: 3.0" > file
    for (b = 0; b < 300; b++) {
      if (a == b) continue
      when = clock(a + b + a % 3)
      sub(":", "", when)
      tag = a == 0 ? "X-QSO:" : "QSO:"
      words = when " K" a "A 599 " b " K" b "A 599 " a
      print tag, "14025 CW", words > file
      print tag, "14250 PH", words, 1 > file
    }
    print "CALLSIGN: K" a "A" > file
    close(file)
  }
}'
expect_totals cabrillo "178802 0 0 0 0 0 598"

# Two stations log each other every minute, with clocks three minutes apart. The closest times leave
# three entries over at each end, and the only way to confirm those is to shift a whole chain.
mkdir chain
awk "$clock"' BEGIN {
  print "CALLSIGN: K1A" > "chain/a"
  print "CALLSIGN: W2B" > "chain/b"
  for (m = 0; m < 30000; m++) {
    print clock(m) ", 20m, W2B, MA, NY" > "chain/a"
    print clock(m + 3) ", 20m, K1A, NY, MA" > "chain/b"
  }
}'
expect_totals chain "60000 0 0 0 0 0"

# The first ten days hold 14,400 of K1A's entries, and three fewer of W2B's. All are confirmed.
expect_totals chain "28797 0 0 0 0 0 31203" "--end=2027-01-10 23:59"
expect_totals chain "31203 0 0 0 0 0 28797" "--start=2027-01-11 00:00"

# Both logs hold one contact 100,000 times.
mkdir copies
awk "$clock"' BEGIN {
  print "CALLSIGN: K1A" > "copies/a"
  print "CALLSIGN: W2B" > "copies/b"
  for (n = 0; n < 100000; n++) {
    print clock(0) ", 20m, W2B, 1, 7" > "copies/a"
    print clock(0) ", 20m, K1A, 7, 1" > "copies/b"
  }
}'
expect_totals copies "2 0 199998 0 0 0"

# One log holds a contact 300,000 times, with a miscopied call. The first of them is paired.
mkdir stuck
awk "$clock"' BEGIN {
  print "CALLSIGN: W2XYZ\n" clock(0) ", 20m, K1ABC, 599 4, 599 5" > "stuck/a"
  print "CALLSIGN: K1ABC" > "stuck/b"
  for (n = 0; n < 300000; n++) print clock(0) ", 20m, W2XYY, 599 5, 599 4" > "stuck/b"
}'
expect_totals stuck "1 1 299999 0 0 0"
grep -qF "confirmed: line 2 of K1ABC's log" stuck.reports/W2XYZ.txt

# One station logs the other every minute, and is logged every second minute.
mkdir uneven
awk "$clock"' BEGIN {
  print "CALLSIGN: K1A" > "uneven/a"
  print "CALLSIGN: W2B" > "uneven/b"
  for (m = 0; m < 100000; m++) {
    print clock(m) ", 20m, W2B, MA, NY" > "uneven/a"
    if (m % 2 == 0) print clock(m) ", 20m, K1A, NY, MA" > "uneven/b"
  }
}'
expect_totals uneven "100000 0 50000 0 0 0"

# One station logs the other every minute, and is always logged with a similar call. Each entry
# gives way to the one before, and every eleventh has no confirmed twin. That makes 3,666 in
# January, and 6,335 after the days that the clock skips.
mkdir twins
awk "$clock"' BEGIN {
  print "CALLSIGN: K1A" > "twins/a"
  print "CALLSIGN: W2B" > "twins/b"
  for (m = 0; m < 110000; m++) {
    print clock(m) ", 20m, W2B, MA, NY" > "twins/a"
    print clock(m) ", 20m, K1X, NY, MA" > "twins/b"
  }
}'
expect_totals twins "10001 10001 199998 0 0 0"

# Three similar calls log each other in a ring, so any two of each three entries may be paired.
mkdir rings
awk "$clock"' BEGIN {
  for (a = 0; a < 3; a++) {
    file = "rings/" a
    print "CALLSIGN: K" a "A" > file
    for (n = 0; n < 150000; n++) print clock(11 * n) ", 20m, K" (a + 1) % 3 "A, " n ", " n > file
  }
}'
expect_totals rings "150000 150000 0 150000 0 0"

# Three similar calls log each other six times a minute for a day, with mistakes in nearly every
# entry. A great many pairings tie, or nearly, all along the day.
mkdir tangle
awk "$clock"' BEGIN {
  for (a = 0; a < 3; a++) print "CALLSIGN: K" a "A" > ("tangle/" a)
  for (m = 0; m < 1440; m++) {
    print clock(m + 1) ", 20m, K2A, 5, 6" > "tangle/0"
    print clock(m) ", 20m, K0A, 5, 7" > "tangle/1"
    print clock(m + 1) ", 20m, K2A, 7, 5" > "tangle/1"
    print clock(m + 3) ", 20m, K0A, 6, 7" > "tangle/1"
    print clock(m + 3) ", 20m, K1A, 7, 5" > "tangle/2"
    print clock(m + 3) ", 20m, K1A, 6, 5" > "tangle/2"
  }
}'
expect_totals tangle "262 * * 0 0 0"
expect_totals tangle "0 0 0 0 0 0 8640" "--end=2026-01-03 00:00"

# A station logs its own call 200,000 times in one minute.
mkdir itself
awk "$clock"' BEGIN {
  print "CALLSIGN: K1A"
  for (n = 0; n < 200000; n++) print clock(0) ", 20m, K1A, " n ", " n
}' > itself/a
expect_totals itself "0 0 199999 1 0 0"
