#!/bin/sh
# The search's worst case: many large households that nearly all differ, and too few beds. The
# built program, $PROGRAM, has to finish, pass its own check, and say that it didn't try everything.
# Usage: crowded.sh [HOUSEHOLDS]
set -eu
households=${1:-200}

printf 'road,from,to,km\nLane,Green,Hill,1\n' > roads.csv
printf 'scenario,closed_road\ncalm,\n' > scenarios.csv
awk -v households="$households" '
  function below(n) { seed = seed * 16807 % 2147483647; return seed % n }
  BEGIN {
    seed = 1; OFS = ","
    print "household,place,standard,accessible,powered,both,pets" > "households.csv"
    for (n = 0; n < households; n++)
      print "H" n, "Green", 1 + below(6), below(7), below(7), below(7), below(7) > "households.csv"
    print "shelter,place,standard,accessible,powered,both,pets" > "shelters.csv"
    for (n = 0; n < households / 10; n++)
      print "S" n, "Hill", below(66), below(57), below(57), below(57), below(57) > "shelters.csv"
  }'

start=$(date +%s)
"$PROGRAM" roads.csv shelters.csv households.csv scenarios.csv > out
echo "$households differing households took $(( $(date +%s) - start )) s"
grep -q '^Note: not every way' out

# The note names as many households as it counts.
counted=$(sed -n 's/^That affects \([0-9]*\) .*/\1/p' out)
[ "$(sed -n '/^Note:/,/^$/p' out | grep -c '^  H[0-9]* (needs .*)$')" = "$counted" ]
