#!/bin/sh
# Runs the built program, $PROGRAM, with known differences. It starts in an empty folder.
set -eu
cp "$(dirname "$0")/../examples/calculator.py" "$(dirname "$0")/../examples/known.txt" .
new="python3 calculator.py"
old="$new --legacy"

# README.md's example, and then the same with ten times the cases.
"$PROGRAM" --seed 1 --known known.txt old="$old" new="$new" > out
test "$(sed -n 2p out)" = "  143 cases, first 30/360-US 1900-02-28 2134-06-12"
test "$(tail -n 1 out)" = "Only known differences, in 359 cases (seed 1)"
"$PROGRAM" --seed 2 -n 10000 --known known.txt old="$old" new="$new" > out
grep -q '^Only known differences' out

# The bug whose line is left out is found again, and nothing else is.
grep -v '^old 30E/360' known.txt > fewer.txt
code=0
"$PROGRAM" --seed 1 --known fewer.txt old="$old" new="$new" > out || code=$?
test "$code" = 1
test "$(grep '^Disagreement' out)" = "Disagreement: 30E/360 2022-12-29 2022-12-31"

# A long file, whose spans are sought in the widest range.
echo 'while read n rest; do echo "$n 1 $1"; done' > fixed.sh
for year in $(seq -w 0 9999); do echo "b * spans=$year-02-last years=1"; done > long.txt
echo 'a * years=1' >> long.txt
"$PROGRAM" --seed 1 -n 1000 -c A --from 0000-01-01 --to 9999-12-31 --known long.txt \
  a="sh fixed.sh 1" b="sh fixed.sh 2" > out
test "$(grep -c '^Known: ' out)" = 10001
test "$(tail -n 1 out)" = "Only known differences, in 1,000 cases (seed 1)"

# A folder is an unreadable file.
code=0
"$PROGRAM" --known . a="touch started" b="touch started" 2> err || code=$?
test "$code" = 2
test ! -e started
