#!/bin/sh
# Floods a barge that settles with her air pipe just awash, while a pump takes out what it admits.
set -eu

cat > barge.json <<'END'
{"name": "Barge", "hull": [{"x": [0, 60], "y": [-6, 6], "z": [0, 8]}],
 "weights": [{"name": "all", "tonnes": 2952, "at": [30, 0, 4.4]}],
 "compartments": [
   {"name": "stbd", "boxes": [{"x": [20, 40], "y": [-6, -4], "z": [0, 8]}]},
   {"name": "port", "boxes": [{"x": [20, 40], "y": [4, 6], "z": [0, 8]}]},
   {"name": "hold", "boxes": [{"x": [20, 40], "y": [-4, 4], "z": [0, 8]}]}],
 "breaches": [{"name": "gash", "into": "stbd", "hole": {"x": [30, 32], "y": [-6, -6], "z": [1, 2]}}],
 "vents": [{"name": "air pipe", "into": "hold", "mouth": [30, -6, 5], "area": 0.5}],
 "ducts": [{"name": "cross", "between": ["stbd", "port"], "ends": [[30, -4, 0], [30, 4, 0]], "area": 1}],
 "pumps": [{"name": "bilge", "drains": "hold", "intake": [30, 0, 0], "m3_per_hour": 100}]}
END

# She is at rest with every size, however long she is followed. A separate model gives these leans.
for until in 24h 4h 8760h; do
  "$PROGRAM" barge.json --until "$until" > out
  test "$(tail -n 1 out)" = 'Smallest that stays within 15.00°: 2 m².'
  grep -q '^Final lean: 3.10° stbd, at rest from ' out
  grep -q '^With her centre of gravity to port, her final lean is 3.40° port.$' out
  grep -Eq '^2 +13.7[0-9]° .* 3.40° +within the limit$' out
done
