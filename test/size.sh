#!/bin/sh
# Plans a city with the built program, $PROGRAM, which checks each plan against the rules itself.
# Usage: size.sh [HOUSEHOLDS [SHELTERS [GRID_SIDE [BEDS_AS_PERCENT_OF_PEOPLE]]]]
set -eu
households=${1:-20000}

# The streets form a grid. A third of the shelters take no pets, and a third have no power.
awk -v households="$households" -v shelters="${2:-40}" -v side="${3:-100}" -v percent="${4:-95}" '
  function below(n) { seed = seed * 16807 % 2147483647; return seed % n }
  function place() { return below(side) "/" below(side) }
  function share(total) { return int(total * percent / 100 / shelters * (50 + below(101)) / 100) }
  BEGIN {
    seed = 1; OFS = ","
    print "road,from,to,km" > "roads.csv"
    print "scenario,closed_road\ncalm," > "scenarios.csv"
    for (x = 0; x < side; x++) for (y = 0; y < side; y++) {
      if (x > 0) print "x" x "/" y, x - 1 "/" y, x "/" y, (50 + below(400)) / 1000 > "roads.csv"
      if (y > 0) print "y" x "/" y, x "/" y - 1, x "/" y, (50 + below(400)) / 1000 > "roads.csv"
      if (x == int(side / 3)) print "river", "x" x "/" y > "scenarios.csv"
      if (x > 0 && below(5) < 2) print "debris", "x" x "/" y > "scenarios.csv"
      if (y > 0 && below(5) < 2) print "debris", "y" x "/" y > "scenarios.csv"
    }

    print "household,place,standard,accessible,powered,both,pets" > "households.csv"
    for (n = 0; n < households; n++) {
      s = a = p = b = 0
      for (left = 1 + below(3) + below(2) * below(5); left > 0; left--) {
        roll = below(100)
        if (roll < 5) a++; else if (roll < 8) p++; else if (roll < 9) b++; else s++
      }
      d = below(4) == 0 ? 1 + below(2) : 0
      print "H" n, place(), s, a, p, b, d > "households.csv"
      all_s += s; all_a += a; all_p += p; all_b += b; all_d += d
    }

    print "shelter,place,standard,accessible,powered,both,pets" > "shelters.csv"
    for (n = 0; n < shelters; n++) {
      power = below(3) == 0 ? 0 : 1.5
      pets = below(3) == 0 ? 0 : 1.5
      print "S" n, place(), share(all_s), share(all_a), share(all_p * power), share(all_b * power),
        share(all_d * pets) > "shelters.csv"
    }
  }'

start=$(date +%s)
"$PROGRAM" roads.csv shelters.csv households.csv scenarios.csv > out
echo "3 scenarios for $households households took $(( $(date +%s) - start )) s"
tail -n 4 out

# Every household appears once in each scenario, apart from being named in a note.
[ "$(sed '/^Note:/,/^$/d' out | grep -c '^  H[0-9]')" = $(( households * 3 )) ]
