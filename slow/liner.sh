#!/bin/sh
# Floods a liner of 240 compartments, with every inner door open and a duct in each of her 20 sections.
# The gate leaves it out. Run it in an empty folder, with the built program's path in PROGRAM.
set -eu

awk -v sections="${SECTIONS:-20}" '
function box(x0, x1, y0, y1, z0, z1) {
  return sprintf("{\"x\": [%g, %g], \"y\": [%g, %g], \"z\": [%g, %g]}", x0, x1, y0, y1, z0, z1)
}
function room(section, side, deck) { return sprintf("\"room %d-%d-%d\"", section, side, deck) }
function add(list, item) { lists[list] = lists[list] (lists[list] == "" ? "" : ",\n") item }
function door(from, to, hole) {
  add("doors", sprintf("{\"name\": \"door %d\", \"between\": [%s, %s], \"hole\": %s}", ++doors, from, to, hole))
}
BEGIN {
  for (s = 0; s < sections; s++) {
    x = s * 10
    for (side = 0; side < 3; side++) for (deck = 0; deck < 4; deck++) {
      y = side * 10 - 15; z = deck * 3
      add("compartments", sprintf("{\"name\": %s, \"permeability\": 0.5, \"boxes\": [%s]}",
        room(s, side, deck), box(x, x + 10, y, y + 10, z, z + 3)))
      if (s > 0) door(room(s - 1, side, deck), room(s, side, deck), box(x, x, y + 4, y + 5, z, z + 2))
      if (deck > 0) door(room(s, side, deck - 1), room(s, side, deck), box(x + 1, x + 2, y + 1, y + 2, z, z))
      if (side == 1 && deck > 0) door(room(s, 0, deck), room(s, 1, deck), box(x + 4, x + 5, y, y, z, z + 2))
    }
    add("ducts", sprintf("{\"name\": \"duct %d\", \"between\": [%s, %s], \"ends\": [[%g, -5, 1], [%g, 5, 1]], \"area\": 0.1}",
      s, room(s, 0, 0), room(s, 2, 0), x + 5, x + 5))
  }
  printf "{\"name\": \"Liner\", \"hull\": [%s],\n", box(0, sections * 10, -15, 15, 0, 20)
  printf "\"weights\": [{\"name\": \"all\", \"tonnes\": %g, \"at\": [%g, 0, 7]}],\n", sections * 1537.5, sections * 5
  for (list in lists) printf "\"%s\": [%s],\n", list, lists[list]
  printf "\"breaches\": [{\"name\": \"gash\", \"into\": %s, \"hole\": %s}]}\n", room(5, 0, 0), box(51, 59, -15, -15, 1, 2)
}' > liner.json

"$PROGRAM" liner.json --duct "duct 5" --size 0.1 > out

# In the end the rooms are flooded up to the sea, so half of her buoyancy is gone and her 5 m draft doubles.
# Her weight is 1 mm off centre, which leaves her a hundredth of a degree of heel.
grep -Eq '^ *24:00:00.0 +0.01° stbd +level +10.00 .* end of the run$' out
grep -q '^room 5-2-0 .* duct "duct 5"$' out
grep -q '^Least worst lean' out
! grep -q ' dry$' out
