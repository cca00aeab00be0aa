# Reviews

## 2027-01-09, a second look (ca0e230)
One new bug, which withholds or changes the advice. The earlier review's bug, below, is still open.

### What was tried
- Over 800 random ships of up to 400 m: catamarans, docks, semi-submersibles and stepped hulls, with three
  decks, L-shaped compartments, hatches, doors to the sea and late pumps. Each was run again with `--refine 3`, and
  turned end for end, moved far from the origin and listed backward. None panicked or hung, and their worst leans
  agreed to 0.15°. Four differed in a first opening, at the very start or by a trickle, and one had the bug below.
- 1,200 barges whose pumps work against a leak or a vent near the waterline. Their losses, first openings and worst
  leans (to 0.2°) held with `--refine 4`. Some were followed for a week or a year.
- About 1,900 top-heavy, nearly square pontoons, most of which loll. Sums of columns confirm each balance short of 74°.
- A file through a link, with a byte order mark or twice over, a folder, the report piped back in, and repeated options.

### Bug 1: a ship whose pump keeps pace with a vent never comes to rest, so no duct is advised
Run this with no options. She settles with the hold's air pipe just awash, and the pump takes out what it admits.

    {"name": "Barge",
     "hull": [{"x": [0, 60], "y": [-6, 6], "z": [0, 8]}],
     "weights": [{"name": "all", "tonnes": 2952, "at": [30, 0, 4.4]}],
     "compartments": [
       {"name": "stbd", "boxes": [{"x": [20, 40], "y": [-6, -4], "z": [0, 8]}]},
       {"name": "port", "boxes": [{"x": [20, 40], "y": [4, 6], "z": [0, 8]}]},
       {"name": "hold", "boxes": [{"x": [20, 40], "y": [-4, 4], "z": [0, 8]}]}],
     "breaches": [{"name": "gash", "into": "stbd", "hole": {"x": [30, 32], "y": [-6, -6], "z": [1, 2]}}],
     "vents": [{"name": "air pipe", "into": "hold", "mouth": [30, -6, 5], "area": 0.5}],
     "ducts": [{"name": "cross", "between": ["stbd", "port"], "ends": [[30, -4, 0], [30, 4, 0]], "area": 1}],
     "pumps": [{"name": "bilge", "drains": "hold", "intake": [30, 0, 0], "m3_per_hour": 100}]}

**The right answer:** with 2 m² she is at rest and `within the limit`, and the report ends
`Smallest that stays within 15.00°: 2 m².` In a separate model with steps of 20 ms, she leans 13.76° at worst with
that duct. With her weight to starboard she lies at 3.096° from 15 minutes on, and with it to port at 3.401° from
three hours on. From then until the model stops, at 4.8 hours, no compartment changes by a litre. By NOTES.md that
is rest. With the drawn duct she comes to the same two leans.

**What the program did:**

    She is not at rest by 24:00:00.0, so worse may follow. Try a later --until.

    area m²    worst lean         at  final lean  outcome
    0.25           23.53°  0:00:48.7       0.10°  OVER the limit
    0.5            21.22°  0:00:43.6       2.81°  OVER the limit, and not yet at rest
    1 (drawn)      17.74°  0:00:35.8       2.86°  OVER the limit, and not yet at rest
    2              13.69°  0:00:23.3       2.84°  not yet at rest
    4              10.48°  0:00:13.6       2.87°  not yet at rest

    Least worst lean: 23.53°, with 0.25 m².
    No size that was tried brings her to rest without passing 15.00°.

So the only size that it names is the worst duct of the five, and the final leans are a quarter of a degree out.
`--refine 10` gives the same verdicts. `--refine 50` advises 2 m², but still has the drawn duct not at rest.
Taking the pump away also gets 2 m² advised.

A later `--until` is a poor way out. `--until 8760h --size 0` takes four minutes and 1.4 GB, and says
`2.85° stbd, at rest from 8760:00:00.0`.

A longer run can also take rest away. Put her weight at z = 4, and make these changes: the gash is x 30 to 30.5 and
z 1 to 1.5, the hold is x 40 to 45, y -4 to 6 and z 0 to 2, the vent is 0.2 m² at [42, -6, 4.5], the intake is at
[42, 0, 0], and the duct is 0.2 m². The model has her still from 75 minutes to 24 hours. `--until 4h` agrees, and advises
0.05 m². With `--until` 6h, 12h, 24h or 168h no duct brings her to rest, and with `--refine 5` the advice is 0.4 m².

At least six of the 1,200 barges did this.

### A gap that could hurt a user, for the owner to decide
**The final lean can be far less than that of the run that isn't shown.** NOTES.md gives it as the worse run's, and
that is chosen by the worst lean. Take the first barge with no vent or pump, her weight at z = 4.5, and the gash at
x 30 to 30.5 and z 3.5 to 4. The report says "The other side is no worse" and "Final lean: 1.22° stbd". With her weight
1 mm to port she stays at 5.12° to port, which is printed nowhere. Should the greater final lean be given too?

## 2027-01-09, after ballast was added (2122d9c)
One bug. It's in the timeline's events and the table of compartments, and changed no lean or advice that was compared.

### What was tried
- About 570 random ships with wing tanks, double bottoms, ballast, doors, vents and pumps. None panicked,
  hung or had flows that couldn't be worked out. Those that could be run were run again mirrored and with
  `--refine 5`, and kept their outcomes, and their leans to 0.15°.
- 500 barges with little stability, with and without `--refine 10`. Three differed by over 0.3° (gap 1).
- A slack tank against the wall-sided formula, and ballast running between three tanks against a model
  written for this review. The leans agree to 0.01°.
- Ballast at and past its bounds, running out of a breach, pumped out, and on a knife's edge. A case against
  a file of its own. The options at their ends, odd names, a file cut short or piped in, a member given
  twice, a full disk, and a hull of 400 boxes (a minute).

### Bug 1: a ballast tank that only ever drains is reported as flooded
Run this with no options. There's no breach, and the centre tank's ballast runs out into the wings.

    {"name": "Barge",
     "hull": [{"x": [0, 60], "y": [-6, 6], "z": [0, 8]}],
     "weights": [{"name": "all", "tonnes": 2500, "at": [30, 0, 4]}],
     "compartments": [
       {"name": "stbd", "boxes": [{"x": [20, 40], "y": [-6, -4], "z": [0, 6]}]},
       {"name": "port", "boxes": [{"x": [20, 40], "y": [4, 6], "z": [0, 6]}]},
       {"name": "centre", "boxes": [{"x": [20, 40], "y": [-4, 4], "z": [0, 6]}]}],
     "doors": [{"name": "door", "between": ["centre", "port"],
                "hole": {"x": [29.5, 30.5], "y": [4, 4], "z": [0, 1]}}],
     "ducts": [{"name": "cross", "between": ["stbd", "port"], "ends": [[30, -4, 0], [30, 4, 0]], "area": 0.02}],
     "loadings": [{"name": "l", "ballast": [{"in": "centre", "m3": 480}]}]}

**The right answer:** `centre` says `ballast`, and the timeline has no row in which it floods. The ticket and
README.md give a ballasted tank a time and an opening only if more water comes into it, and none does. In a
separate model with steps of 4 ms, less than a thousandth of a millilitre goes back through the door, with her
weight to either side. At ten minutes, 21 litres a second are running *out* of the tank.

**What the program did:**

     0:09:55.7  6.34° port  level     4.03     480.0  #######      centre floods through door "door"

    compartment  holds m³  most m³  final m³  flooded at  first through
    centre          960.0    480.0     320.0   0:09:55.7  door "door"

With `--refine` 2, 5 and 10 it floods at 0:30:07.4, 0:32:14.2 and 0:41:08.2. With her weight at z = 3 and a
duct of 0.1 m², it floods at 0:07:32.4, after she is at rest, and `--refine 5` gives `ballast`.

It isn't rare. Of 96 variants of this barge, most named the door. In seven of the random ships, a tank said
`ballast` with one of `--refine 1` and `--refine 5`, and flooded with the other. One of those flooded eleven
hours after she was at rest.

### Gaps that could hurt a user, for the owner to decide
README.md names the first four.

1. **A ship that's unstable for a time can be called within the limit when she isn't.** Take the barge above
   with her weight at z = 4.3, no centre tank or door, and wings of x 15 to 45, y ±2 to ±6 and z 0 to 8. Each has
   75.6 m³ of ballast, and a breach in its floor at x 30 to 31, y ±4.5 to ±5.5. The duct is 2 m², from
   [30, -2, 0] to [30, 2, 0]. She gets "14.92°, within the limit", but 15.21° and OVER with `--refine 10`.
   Nothing in the report says that it's a close call. Should it?
2. **Two wings entered as one compartment hide the lean, if a low box joins them.** Give the ferry's wings one
   compartment, with a trunk of 0.5 m² in place of her duct. Her worst lean falls from 15.13° to 0.15°.
3. **A breach needn't be in the hull.** The ferry's is accepted at y = -7, in the middle of her wing, and lets
   the sea in there with no warning.
4. **A weeping leak can pass for rest.** A hole of 1 mm² in the barge's bottom gives "not at rest" with
   `--until 10m`, but "at rest from 0:00:00.0" once `--refine 100` is added.
5. **`--case` given twice runs only the second,** though `--size` and `--duct` add up. The report does name
   its case, and says that another may be worse.
6. **A tiny full compartment in a steady flow is slow.** A sea chest of one litre, feeding a room with a pump,
   takes 72 s with `--until 8760h`. One of 1 m³ takes 0.2 s.
