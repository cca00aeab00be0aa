#!/bin/sh
# Floods a barge in 400 cases: 20 damages, each with a longer gash, in 20 loadings, each heavier.
set -eu

awk '
function add(list, item) { lists[list] = lists[list] (lists[list] == "" ? "" : ",\n") item }
BEGIN {
  for (n = 1; n <= 20; n++) {
    add("breaches", sprintf("{\"name\": \"gash %d\", \"into\": \"starboard\", \"hole\": {\"x\": [45, %g], \"y\": [-10, -10], \"z\": [0, 1]}}", n, 45 + n / 2))
    add("damages", sprintf("{\"name\": \"hit %d\", \"breaches\": [\"gash %d\"]}", n, n))
    add("loadings", sprintf("{\"name\": \"load %d\", \"weights\": [{\"name\": \"cargo\", \"tonnes\": %d, \"at\": [50, 0, 11]}]}", n, n * 100))
  }
  print "{\"name\": \"Barge\", \"hull\": [{\"x\": [0, 100], \"y\": [-10, 10], \"z\": [0, 12]}],"
  print "\"weights\": [{\"name\": \"lightship\", \"tonnes\": 8200, \"at\": [50, 0, 6]}],"
  print "\"compartments\": [{\"name\": \"starboard\", \"boxes\": [{\"x\": [40, 60], \"y\": [-10, -6], \"z\": [0, 12]}]},"
  print "  {\"name\": \"port\", \"boxes\": [{\"x\": [40, 60], \"y\": [6, 10], \"z\": [0, 12]}]}],"
  for (list in lists) printf "\"%s\": [%s],\n", list, lists[list]
  print "\"ducts\": [{\"name\": \"cross\", \"between\": [\"starboard\", \"port\"], \"ends\": [[50, -6, 0], [50, 6, 0]], \"area\": 0.5}]}"
}' > barge.json

"$PROGRAM" barge.json --size 0.5 --until 1h > out
test "$(grep -c '^hit [0-9]* / load [0-9]* ' out)" = 400
grep -q '^Barge, worst case "hit 20 / load 20"$' out

# The worst case has the same timeline when it's run alone.
"$PROGRAM" barge.json --size 0.5 --until 1h --case "hit 20 / load 20" > alone
test "$(sed -n '2,/^Final lean/p' out)" = "$(sed -n '2,/^Final lean/p' alone)"
