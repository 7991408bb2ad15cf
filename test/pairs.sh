#!/bin/sh
# Runs the built program, $PROGRAM, on the analyst's own pairs. It starts in an empty folder.
set -eu
examples="$(dirname "$0")/../examples"
cp "$examples/calculator.py" "$examples/known.txt" "$examples/pairs.txt" .
new="python3 calculator.py"
old="$new --legacy"

# README.md's example, and then the same with the sample's bugs set aside.
code=0
"$PROGRAM" --seed 1 -n 0 --pairs pairs.txt old="$old" new="$new" > out || code=$?
test "$code" = 1
test "$(sed -n 1p out)" = "Disagreement: 30/360-US 2023-02-28 2023-03-01"
test "$(sed -n 4p out)" = "  shrunk from 1 case, first 2025-02-28 to 2025-08-31"
test "$(tail -n 1 out)" = "2 minimal disagreements, 0 faults (seed 1)"
"$PROGRAM" --seed 1 -n 0 --pairs pairs.txt --known known.txt old="$old" new="$new" > known_out
test "$(tail -n 1 known_out)" = "Only known differences, in 2 cases (seed 1)"

# The report's pairs still disagree before a fix, and agree after it. They can come from a pipe.
sed -n 's/^Disagreement: [^ ]* //p' out > reported.txt
code=0
"$PROGRAM" --seed 1 -n 0 --pairs reported.txt old="$old" new="$new" > again || code=$?
test "$code" = 1
test "$(grep '^Disagreement' again)" = "$(grep '^Disagreement' out)"
cat reported.txt | "$PROGRAM" --seed 1 -n 0 --pairs /dev/stdin old="$new" new="$new" > out
test "$(tail -n 1 out)" = "The calculators agree (seed 1)"

# A second book, on which the two agree, takes nothing from the first.
echo '2024-05-15 2024-11-15' > other.txt
code=0
"$PROGRAM" --seed 1 -n 0 --pairs pairs.txt --pairs other.txt old="$old" new="$new" > out || code=$?
test "$code" = 1
test "$(tail -n 1 out)" = "2 minimal disagreements, 0 faults (seed 1)"

# Every pair of a long file reaches a calculator, as written and in order.
echo 'while read n c dates; do echo "$dates" >&3; echo "$n 1 1"; done 3> "$1"' > logs.sh
for year in $(seq -w 0 9999); do
  for month in 12 03 09 06; do echo "$year-$month-15 9999-12-31"; done
done > long.txt
"$PROGRAM" -n 0 -c A --from 0000-01-01 --to 9999-12-31 --pairs long.txt \
  a="sh logs.sh asked" b="sh logs.sh /dev/null" > out
cmp asked long.txt

# A folder is an unreadable file, and the long file doesn't fit the default range.
for file in . long.txt; do
  code=0
  "$PROGRAM" --pairs "$file" a="touch started" b="touch started" 2> err || code=$?
  test "$code" = 2
  test ! -e started
done
grep -q 'long.txt: line 1: ' err
