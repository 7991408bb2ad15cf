#!/bin/sh
# Runs the built program, $PROGRAM, on real processes that misbehave. It starts in an empty folder.
set -eu
echo 'while read n rest; do echo "$n 1 1"; done' > good.sh

# Usage: expect_fault TIMEOUT SCRIPT FAULT. All three cases have to fail, and none may be agreed.
expect_fault() {
  echo "$2" > bad.sh
  code=0
  "$PROGRAM" -n 3 -c A --timeout "$1" good="sh good.sh" bad="sh bad.sh" > out 2> err || code=$?
  if [ "$code" != 3 ] || ! grep -q "^Fault: bad $3" out || ! grep -Eq '^A +3 +0 +0 +0 +0 +3$' out; then
    echo "$2: expected \"$3\" and exit code 3, but got $code:"
    cat out err
    exit 1
  fi
}

expect_fault 20s 'read line; kill -KILL $$' 'crashed (3 times)'
expect_fault 20s 'exit 0' 'crashed (3 times)'
expect_fault 20s 'while read n rest; do echo "9$n 1 1"; done' 'answered out of turn (3 times)'
expect_fault 20s 'while read n rest; do echo "$n 1 1"; echo "$n 1 1"; done' 'answered out of turn'
expect_fault 20s 'cat /dev/zero' 'gave an unreadable answer (3 times)'
expect_fault 2s 'yes >&2' "didn't answer in time (3 times)"

# A wrapper's own child is stopped with it.
expect_fault 2s 'sleep 60 & echo $! >> pids; wait' "didn't answer in time (3 times)"
for pid in $(cat pids); do
  if kill -0 "$pid" 2> /dev/null; then echo "process $pid outlived its calculator"; exit 1; fi
done

# A message that follows an answer is shown with the crash, whichever calculator is slower.
echo 'read n rest; echo "$n 1 1"; echo "audit log is full" >&2; sleep $1; exit 1' > audit.sh
echo 'while read n rest; do sleep $1; echo "$n 1 1"; done' > slow.sh
for delays in "0 0.2" "0.2 0" "0.3 0.2"; do
  set -- $delays
  "$PROGRAM" -n 2 -c A audit="sh audit.sh $1" slow="sh slow.sh $2" > out 2> err || true
  test "$(sed -n 3p out)" = "  | audit log is full"
done

code=0
"$PROGRAM" good="sh good.sh" bad=./missing 2> err || code=$?
test "$code" = 2
grep -q "can't start bad" err

# A signal ends a long run with a report.
"$PROGRAM" -n 10000000 a="sh good.sh" b="sh -c 'read line; touch asked'" > out 2> err &
referee=$!
for _ in $(seq 200); do [ -e asked ] || sleep 0.1; done
kill -TERM "$referee"
code=0
wait "$referee" || code=$?
test "$code" = 143
grep -q '^Interrupted' out

# It also ends one that has given up on every calculator, and so waits for nothing.
"$PROGRAM" -n 1000000000000 -c A a="sh -c 'echo >> starts'" b=false > out 2> err &
referee=$!
for _ in $(seq 200); do [ -e starts ] && [ "$(wc -l < starts)" = 10 ] || sleep 0.1; done
sleep 1
kill -TERM "$referee"
code=0
wait "$referee" || code=$?
test "$code" = 143
grep -q '^Given up: a on A, after 10 faults$' out
grep -q '^Interrupted, with 0 minimal disagreements and 20 faults' out
