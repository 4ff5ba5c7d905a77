#!/bin/sh
# Runs the built program, $PROGRAM, on the example, and tries its exit codes.
set -eu
example=$(dirname "$0")/../example

plan() {
  "$PROGRAM" "$example/roads.csv" "$example/shelters.csv" "$1" "$example/scenarios.csv"
}

expect_exit() {
  code=0
  plan "$2" 2> err || code=$?
  [ "$code" = "$1" ] || { echo "$2: expected exit code $1, but got $code" >&2; exit 1; }
}

plan "$example/households.csv" > out
diff "$example/plans.txt" out

sed 's/Gull Island/Gull Isle/' "$example/households.csv" > typo.csv
expect_exit 1 typo.csv
grep -qF 'line 5: no road starts or ends at "Gull Isle"' err

expect_exit 2 missing.csv
[ ! -c /dev/full ] || expect_exit 3 "$example/households.csv" > /dev/full
