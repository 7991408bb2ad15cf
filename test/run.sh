#!/bin/sh
# Runs the built program, $PROGRAM, on the sample calculators. It starts in an empty folder.
set -eu
cp "$(dirname "$0")/../examples/calculator.py" .
new="python3 calculator.py"
old="$new --legacy"

# README.md's example, with thirty times the cases. Python would crash on an invalid date.
code=0
"$PROGRAM" --seed 1 -n 30000 old="$old" new="$new" > out || code=$?
test "$code" = 1
sed -n 's/^Disagreement: //p' out > reported
diff - reported <<END
30/360-US 2023-02-28 2023-03-01
30E/360 2022-12-29 2022-12-31
ACT/ACT-ISDA 2100-01-30 2100-01-31
END
test "$(tail -n 1 out)" = "3 minimal disagreements, 0 faults (seed 1)"

# Each reported pair disagrees when it's run by hand.
while read -r question; do
  test "$(echo "1 $question" | $old)" != "$(echo "1 $question" | $new)"
done < reported

# The widest range that Python's dates allow.
"$PROGRAM" --seed 1 --from 0001-01-01 --to 9999-12-31 a="$new" b="$new" c="$new" > out
test "$(tail -n 1 out)" = "The calculators agree (seed 1)"

# A third calculator that always answers 0 differs almost everywhere, and hides none of those pairs.
zero="python3 -c 'import sys
for line in sys.stdin: print(line.split()[0], 0, 0, flush=True)'"
code=0
"$PROGRAM" --seed 1 zero="$zero" old="$old" new="$new" > out || code=$?
test "$code" = 1
while read -r question; do grep -qx "Disagreement: $question" out; done < reported

# A mistyped script is given up on for each of the five conventions.
code=0
"$PROGRAM" --seed 1 new="$new" typo="python3 missing.py" > out 2> err || code=$?
test "$code" = 3
test "$(grep -c '^Given up: typo on .*, after 10 faults$' out)" = 5
test "$(tail -n 1 out)" = "Inconclusive: 50 faults (seed 1)"
