#!/bin/sh
# Finds supplies for 20 storms in a county where one shelter has all the special beds, and another
# all the pet spaces, with the built program, $PROGRAM. That should take under half a minute. The
# gate allows more, since it runs other tests beside this one.
set -eu
sh "$(dirname "$0")/size.sh" 3000 60 30 > /dev/null
awk -F, -v OFS=, 'NR>1 {m=NR==2; $3=150; $4=480*m; $5=300*m; $6=90*m; $7=1200*(NR==3)} 1' \
  shelters.csv > few.csv
sh "$(dirname "$0")/storms.sh"

start=$(date +%s)
timeout 120 "$PROGRAM" --supplies roads.csv few.csv households.csv storms.csv > report
echo "supplies took $(( $(date +%s) - start )) s"
[ "$(grep -c '^  storm.* 3000 (9284) ' report)" = 20 ]

# One household at a time, with no spares, the list has 482 beds and 1,070 pet spaces.
grep '^Total ' report | tee total
awk '$2 + $3 + $4 + $5 > 482 * 1.05 || $6 > 1070 * 1.05 { exit 1 }' total

# The same files give the same list on any machine, even in a hurry.
[ "$(tr -s ' ' < total)" = 'Total 26 297 152 23 1094' ]
