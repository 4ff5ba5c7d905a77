#!/bin/sh
# Finds supplies for a county with the built program, $PROGRAM, and then adds them to the shelters
# file and plans again. It does that without limits and with limits that run out, and both again
# in packs.
# Usage: supplies.sh [the arguments of size.sh]
set -eu
[ $# -gt 0 ] || set -- 3000 12 30
sh "$(dirname "$0")/size.sh" "$@" > /dev/null

# Usage: check SHELTERS [OPTION]
check() {
  start=$(date +%s)
  "$PROGRAM" --supplies ${2:-} roads.csv "$1" households.csv scenarios.csv > report
  echo "supplies for $* took $(( $(date +%s) - start )) s"
  grep '^Total ' report

  sed -n '/^To add/,/^Total/p' report > list
  awk -F, -v OFS=, '
    NR == FNR { split($0, cells, " "); for (n = 2; n <= 6; n++) extra[cells[1], n + 1] = cells[n]; next }
    FNR > 1 {
      if (NF > 7 && extra[$1, 3] + extra[$1, 4] + extra[$1, 5] + extra[$1, 6] > $8) exit 1
      for (n = 3; n <= 7; n++) $n += extra[$1, n]
    }
    { print }' list "$1" > supplied.csv

  "$PROGRAM" roads.csv supplied.csv households.csv scenarios.csv | tail -n 4 > summary
  grep -A 4 '^== With supplies ==$' report | tail -n 4 | diff summary -
}

check shelters.csv
[ "$(grep -c 'fits no shelter' report)" = 0 ]

sed '1s/$/,max_extra_beds/; 2,$s/$/,10/' shelters.csv > limited.csv
check limited.csv
grep -q 'fits no shelter' report

check shelters.csv --pack=25
[ "$(grep -c 'fits no shelter' report)" = 0 ]
awk 'NR > 1 && $2 % 25 != 0 { exit 1 }' list

check limited.csv --pack=4
grep -q 'fits no shelter' report
