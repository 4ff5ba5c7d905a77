# Writes storms.csv, with 20 storms that each close a twentieth of the roads in roads.csv. This is a
# helper, and has no #! line so that it isn't run as a test.
awk -F, 'NR == 1 { print "scenario,closed_road"; next } { print "storm" NR % 20 "," $1 }' \
  roads.csv > storms.csv
