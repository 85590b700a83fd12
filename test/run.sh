#!/bin/sh
# Runs the built program, $PROGRAM, on real files. It starts in an empty folder.
set -eu

mkdir logs
printf 'CALLSIGN: K1ABC\n2027-01-02 23:59, 20m, W2XYZ, 001, 007\n' > logs/a.log
printf 'CALLSIGN: W2XYZ\n2027-01-03 00:01, 20m, K1ABD, 007, 001\n' > logs/b.log
"$PROGRAM" logs first > first.out
grep -qF "confirmed: line 2 of W2XYZ's log" first/K1ABC.txt
grep -qF "miscopied: the call was K1ABC" first/W2XYZ.txt

# The files' order makes no difference.
mv logs/a.log logs/z.log
"$PROGRAM" logs second > second.out
diff -r first second
diff first.out second.out

# A named pipe is refused, and isn't waited for.
mkfifo logs/pipe
code=0
"$PROGRAM" logs third 2> err || code=$?
[ "$code" = 2 ]
grep -qF pipe err
[ ! -e third ]

# A log that's read through a link isn't replaced by its own report.
mkdir -p linked/sent
cp logs/b.log linked/sent/W2XYZ.txt
ln -s sent/W2XYZ.txt linked/b.log
code=0
"$PROGRAM" linked linked/sent > linked.out 2> err || code=$?
cmp logs/b.log linked/sent/W2XYZ.txt
[ "$code" = 2 ]
