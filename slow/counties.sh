#!/bin/sh
# However a county's special beds and pet spaces are shared out, the built program, $PROGRAM, has to
# find its supplies for 20 storms in half a minute. Run this in an empty folder, on an idle machine.
set -eu
tests=$(dirname "$0")/../test

# Usage: check HOUSEHOLDS SHELTERS GRID_SIDE MEDICAL_SHELTERS PET_SHELTERS [LIMIT [OPTION]]
check() {
  sh "$tests/size.sh" "$1" "$2" "$3" > /dev/null
  awk -F, -v OFS=, -v homes="$1" -v all="$2" -v medical="$4" -v kennels="$5" -v limit="${6:-}" '
    NR > 1 {
      m = NR - 1 <= medical ? homes / medical / 100 : 0
      $3 = int(3 * homes / all); $4 = int(16 * m); $5 = int(10 * m); $6 = int(3 * m)
      $7 = NR - 1 > all - kennels ? int(0.4 * homes / kennels) : 0
    }
    limit != "" { $8 = NR > 1 ? limit : "max_extra_beds" }
    { print }' shelters.csv > arranged.csv
  sh "$tests/storms.sh"

  start=$(date +%s)
  timeout 30 "$PROGRAM" --supplies ${7:-} roads.csv arranged.csv households.csv storms.csv > report \
    || { echo "$*: failed, or took over 30 s" >&2; exit 1; }
  echo "$*: $(( $(date +%s) - start )) s, $(grep '^Total ' report | tr -s ' ')"
  [ -n "${6:-}" ] || [ "$(grep -c 'fits no shelter' report)" = 0 ]
}

check 3000 60 31 1 1
check 3000 40 28 1 1
check 2000 40 25 1 1
check 3000 60 30 2 3
check 3000 60 30 1 60
check 3000 60 30 60 1
check 3000 60 30 60 60
check 3000 60 30 1 1 20
check 3000 60 30 1 1 5
check 3000 60 30 1 1 '' --pack=10
