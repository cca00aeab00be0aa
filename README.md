# flood

A damaged ship may end up level and still lean dangerously on the way. `flood` is a command for naval
architects that shows those stages. You describe a ship and a breach in a file, and it floods her
compartment by compartment as she settles and leans. It prints a timeline, and says how large her
cross-flooding ducts have to be to keep the lean within a limit.

## A first run
Build the program, and flood the ferry that comes with it:

    stet build
    tmp/main examples/ferry.json | tail -n 15

That prints the end of her report:

    Worst lean: 15.13° stbd at 0:00:24.1, OVER the limit of 15.00°.
    Final lean: 0.11° stbd, at rest from 0:42:20.4.

    Sizes of "cross duct", judged by the worst lean of the entire run

    area m²      worst lean         at  final lean  outcome
    no duct            lost          -           -  she capsizes
    0.125            16.63°  0:01:26.2       3.04°  OVER the limit
    0.25             15.75°  0:00:29.3       1.37°  OVER the limit
    0.5 (drawn)      15.13°  0:00:24.1       0.11°  OVER the limit
    1                13.88°  0:00:21.8       0.11°  within the limit
    2                11.74°  0:00:18.4       0.11°  within the limit

    Least worst lean: 11.74°, with 2 m².
    Smallest that stays within 15.00°: 1 m².

She ends up almost level, but with the duct of 0.5 m² that she is drawn with, she passes 15° on the way.
A duct of 1 m² keeps her within the limit, and with no duct she capsizes.

Leave off the `tail` to see the whole report. It begins with the timeline, which has rows like these:

          time         heel       trim  draft m  water m³  lean              event
     0:00:02.5   3.57° stbd  0.07° aft     4.55     104.4  ####              port wing floods through duct "cross duct"
     0:00:24.1  15.13° stbd  0.10° aft     4.68     622.9  ###############!  WORST LEAN
     0:03:20.4   5.61° stbd  0.12° aft     5.01     945.4  ######
    24:00:00.0   0.11° stbd  0.12° aft     4.97     833.9  #                 end of the run

A table then says how much water each compartment took, and which opening first admitted it. This
command shows why she is lost with no duct, and tries two other sizes:

    tmp/main examples/ferry.json --show 0 --size 0.6 --size 0.8

No ship is loaded exactly as drawn, so each size is run twice: with her centre of gravity 1 mm to
starboard of where the file has it, and 1 mm to port. The worse run is the one that is shown. If she ends
with more lean in the other, a line after `Final lean:` says so. In the tables, `final lean` is the
greatest of all the runs that the row stands for.

## Several damages and loadings
A duct has to serve wherever she is hit, so a file can list several damages, and several loadings too.
Each pair of them is a case. Here is the same ferry with three damages:

    tmp/main examples/ferry_cases.json --size 1 --size 3 | tail -n 17

The report begins with the timeline of the worst case, and ends like this. If the gash reaches her store,
1 m² isn't enough.

    All cases, with "cross duct" at 0.5 m²

    case            worst lean         at  final lean  outcome           smallest that serves
    starboard           15.13°  0:00:24.1       0.11°  OVER the limit    1 m²
    port                14.98°  0:00:21.7       0.09°  within the limit  0.5 m²
    wing and store        lost          -           -  she capsizes      3 m²

    Sizes of "cross duct", judged by the worst lean of every case

    area m²      worst lean         at  final lean  outcome           worst case
    no duct            lost          -           -  she capsizes      wing and store
    0.5 (drawn)        lost          -           -  she capsizes      wing and store
    1                17.80°  0:00:23.2       6.68°  OVER the limit    wing and store
    3                14.28°  0:00:19.0       0.15°  within the limit  wing and store

    Least worst lean: 14.28°, with 3 m².
    Smallest that stays within 15.00°: 3 m².

"Smallest that serves" is for that case alone. A larger duct can be worse, so sometimes each case has a
size and none serves them all. Add `--case port` for that one case's whole report.

A loading can carry water ballast. Entering it as a weight flatters her, because water in a slack tank
runs to the low side. Here the ferry has a double bottom aft, and a duct of 1 m²:

    tmp/main examples/ferry_ballast.json --show 1 --size 1 --size 3

Its table of cases shows that the half-full tank needs a far larger duct:

    case         worst lean         at  final lean  outcome           smallest that serves
    as a weight      13.16°  0:00:21.6       0.09°  within the limit  0.5 m²
    half full        16.72°  0:00:21.5      10.19°  OVER the limit    3 m²
    pressed up       12.57°  0:00:22.0       0.08°  within the limit  0.5 m²

## Options
| Option | Meaning |
|-|-|
| `--case NAME` | Runs only this case, as if it had a file of its own. Without it all are run, and each option below applies to every one. |
| `--size M2` | An area to compare, beside no duct and the drawn one. It can be repeated. Without it, ¼, ½, 2 and 4 times the drawn area are tried. |
| `--duct NAME` | Resizes only this duct. It can be repeated. Without it, all are resized together. |
| `--show M2` | Prints the timeline for this area, in place of the drawn one. |
| `--limit DEGREES` | The lean that counts as dangerous, 15 by default. |
| `--off-centre MM` | How far to each side her centre of gravity is tried, from 0.01 to 1000. It's 1 by default. It moves her weights, and not her ballast. |
| `--until TIME` | How long to follow her, as in `90s` or `2h`. It's 24 hours by default. |
| `--refine N` | Takes steps N times shorter. If that changes a result, the result is a close call. |

It exits with 0 after a report, even of a lost ship, with 2 for a wrong option or file, with 1 if a
step's flows couldn't be worked out, and with 3 if the output couldn't be written.

## A ship's file
The file is JSON, as in [examples/ferry.json](examples/ferry.json). Lengths are in metres: x runs forward,
y to port and z up. A place is `[x, y, z]`, and a box is `{"x": [0, 90], "y": [-9, 9], "z": [0, 11]}`.
A hole is a box that's flat on one axis, as with `"y": [-9, -9]`.

| Member | What it has |
|-|-|
| `name` | The report's title. |
| `sea_density` | Tonnes per m³, 1.025 by default. |
| `hull` | The watertight boxes, which mustn't overlap. |
| `weights` | Each has a `name`, `tonnes` and a place, `at`. |
| `compartments` | A `name`, `boxes` inside the hull, and the `permeability`, or share that water can fill, which is 1 by default. The rest of the hull never floods. A compartment is refused if, with the ship upright, its water would lie in separate pools at any level. Boxes are joined only where they share part of a face. |
| `breaches` | A `name`, the compartment that it leads `into`, and a `hole`. |
| `doors` | A `name`, the two compartments that it's `between`, of which one may be `"sea"`, and a `hole` in the wall or deck that they share, which for the sea is the outside of the hull. It's open until `closes_at` seconds, if that's given. Use 0 for a shut door. |
| `vents` | A `name`, the compartment that it leads `into`, its `mouth`, which is a place on or outside the hull, and an `area` in m². |
| `ducts` | A `name`, the two compartments that it's `between`, its two `ends`, which are places in them, and an `area`. |
| `pumps` | A `name`, the compartment that it `drains` overboard, the place of its `intake`, `m3_per_hour`, and `starts_at` seconds, 0 by default. |
| `damages` | A `name`, and three optional lists of names. Only its `breaches` exist, its `stuck_open` doors never close, even if drawn shut, and its `failed_pumps` don't exist. Every breach has to be in some damage. |
| `loadings` | A `name`, and two optional lists: `weights` that she carries on top of her own, and `ballast`. |

The lists of openings may be left out. Any opening but a pump may have a `discharge` coefficient,
which is 0.6 by default. Give a long duct a lower one for its friction.

`damages` and `loadings` may be left out too, but can't be empty. A case is one damage in one loading,
and is named as in `gash / laden`. With one list alone, a case has its entry's name, and the rest of the
ship is as drawn. The cases are in the damages' order, each through all the loadings, and no two may
have one name.

### Ballast
    "ballast": [{"in": "centre", "m3": 180}]

`in` names a compartment, at most once in a loading. `m3` is the sea water that it holds when the run
starts, from 0.001 up to all that it holds. That is the water itself, as in the report, so a tank of
80 m³ with a permeability of 0.5 is full with 40.

- Ballast is water like any other. It weighs her down, runs to the low side, and can leave by an opening
  or a pump. It counts in `water m³`, `most m³` and `final m³`.
- The timeline's first row, `intact`, has her balanced with it aboard, and notes any tank that starts full.
- In the table of compartments, a ballasted tank says `ballast` in place of `dry`. If more water comes
  into it, it gives the time and the first opening, as any other does.
- A loading that loses her before any damage, with its ballast aboard, refuses the file, whichever case
  `--case` asks for. She doesn't have to stay upright without that ballast.

## How it works
In each step, water runs through the openings by Torricelli's law, and a full compartment passes
pressure on to the next. Then the ship is let go, and settles at the first stable depth, heel and
trim that she comes to, with the water in each compartment running to the low side. Steps shorten
when she moves quickly, or when her water is only waiting to follow her lean.

She is usually held still while the water runs, which leaves it a step behind her. In a *coupled* step
her position is found together with the flows, which takes several times as long. Those are used:
- while water passes a hole of a ballasted tank that has admitted none;
- for the whole run, if the usual steps keep her rocking, as they can with a vent just awash;
- for the whole run, and four times shorter, if the usual steps get her worst lean wrong. To find that
  out, she is followed to her worst lean again with other steps.

[NOTES.md](NOTES.md) has the finer rules. The ferry takes about a second, and the ship of 240
compartments in slow/liner.sh about 20 seconds for each size of duct. A tender ship can take ten times as
long as a stiff one. Cases share the cores, and take less time together than in separate files.

## Limits
- One compartment has one water level, however narrow the join between its boxes and however she
  tilts. If the water would take time to cross, enter two compartments and a door or a duct.
- Lean is heel alone, to either side. Trim is worked out and printed, and it moves the openings.
- The sea is calm, and she doesn't roll past her balance. A real ship swings further in the first
  seconds after a large breach.
- Air isn't trapped. A tank with a small air pipe would cross-flood more slowly than shown.
- A breach may be in an inner wall, to stand for a burst sea pipe. One that is put there by mistake
  lets the sea in, with no warning.
- The worst lean is right to 0.1°, even if she is unstable for a time, but that is an estimate from runs
  with other steps. It isn't made for a run that loses her, and it can miss a swing that the usual steps
  don't show at all. A lean within 0.1° of the limit is a close call, which `--refine` can settle.
- A pump and a vent can really keep her swinging from side to side, and then she is never at rest. A very
  slight swing of that kind may be smoothed away, and called rest.
- A weep is named once it has admitted a millilitre, at the end of that step. An opening that admits only
  a few in all may be named with some steps and not with others.
- Scale models aren't catered for. Steps and flows are sized for ships, so a model at 1:20 or 1:60 can lean
  0.2° too much or too little.
- If `--case` is given twice, only the second is run, though `--size` and `--duct` add up.
- A tiny full compartment in a steady flow makes a long run slow. A sea chest of one litre that feeds a
  pumped room can take from ten seconds to over a minute with `--until 8760h`.

## What's proved, and what's tested
The proofs start from the ship as it was read, and cover every run that finishes. They don't show that a
run finishes, or that any water moves at all. Reading the file, the physics and the printing are only tested.

### Proved
**The water is accounted for.** At every step, each compartment holds exactly its ballast and what came
in through its listed openings, less what left through them. That is never more than its volume, or less
than nothing. No water goes through a door once it has closed, a duct of area 0 or a pump before it
starts, and a pump moves water only overboard. That a pump leads to the sea, and that its rate isn't
negative, is checked as the program runs.

**Each flooded compartment names its first opening.** That opening let water in during the first step in
which any came, and the name never changes. This holds for a ballasted tank too.

**Her lean comes from her water.** Her balance is worked out at the start and whenever water has moved,
from all the water that she then holds, and her lean is taken from that balance.

**A size is judged by entire runs.** In each case, the ship is run to both sides with that size fitted and
nothing else changed. Each run starts at 0, and lasts for the whole of `--until` unless she is lost. She
is judged to be lost if she is in any of those runs, and at rest only if she is in all of them, with no
door still to close or pump to start. Unless she is lost, the size's worst lean is the greatest of any
step of any of them, to either side, and its final lean is the greatest that any ends with. She is judged
to be within the limit only if no step passed it.

**The advice follows from those judgements.** The sizes are in order of the ducts' total area, and none
is advised unless she is judged to be afloat and at rest with it. The one with the "least worst lean"
has the least of those. With the "smallest that stays within" the limit she never passed it, and no
smaller size that was tried brings her to rest without passing it.

**The worst is picked out.** The run that is chosen as the worse loses her if either does, and otherwise
has the greater lean. The same goes for the case that is ranked worst.

**Cases are kept apart.** Every case is run, or with `--case` just one of that name. A case's ship is made
from the drawn one and that case alone, and only her weight, her ballast and her openings differ. She has
no breach that the damage doesn't list, no failed pump and no stuck door that closes. Each tank has the
ballast that the loading lists for it. A loading that is accepted gives no tank ballast twice, or less
than a litre, or more than it holds.

### Only tested
**The physics is tested** against textbook formulas, on random ships, and against two plain models that
share no code with the program. That covers how much water flows, that it runs downhill and only over a
sill, that it finds its level, that each balance is true and stable, and when she is lost. One model is a
barge's cross-section. The other follows the ferry and a coaster through trim, doors, vents, pumps,
ballast, a full tank and a capsize. Two full compartments that are joined are checked only against a formula.

**That the steps are short enough is tested.** On the ships that stay afloat, the lean is within 0.1° of the
models' throughout, and the first openings are the same, with their times right to a second. Two
openings that are a moment apart can swap, which `--refine` shows. Barges that are unstable for a time
are checked against steps 50 times shorter, to 0.1°. Tests also show that a weep admits what it should
with any steps, that the water had really reached the opening that a compartment names, and that a tank
that only drains names none.

**Rest is tested.** When she is said to be at rest, her water has stopped moving and she'd come back from a
small push. She is at rest once a pump keeps pace with a vent, and not while a leak gains on one.

**Reading the options and the file is tested.** That includes each compartment's volume, that its water is
one pool, that each opening is where it says that it leads, the tank and the amount of each ballast, and
refusing a ship that is lost before any damage. So is making the cases: pairing the damages with the
loadings, adding a loading's weights, and keeping the openings that a damage should. Generated cases are
compared with files of their own.

**The rest of the report is tested.** That covers moving her weight by the right amount and to the right
side, ranking two losses or a tie, and giving a mirror image the same verdict. It also covers turning the
results into text, including which timeline is shown and the line on the other run's final lean.

## Finding your way in the code
`stet test` runs the tests, and `stet prove` proves the claims. The source is in src/, and a report is made
by these modules, each of which calls the next:

| Module | What it does |
|-|-|
| `main` | It reads the options, and has `ship_file` read the ship. `stops` words what can't be run. |
| `survey` | It floods each case with each size. `ducts` judges them, and `timeline` and `comparison` write the report. |
| `flanks` | It makes the two runs, and says which is worse. |
| `accuracy` | It checks a run's worst lean with other steps. |
| `flooding` | It has the proved loop, which makes the record in `run`. `pacing` chooses each step's length, and `rocking` says when to start again. |
| `stepping` | It takes one step. `method` says whether that is coupled, `hydraulics` or `coupling` finds the flows, `first_floods` checks them, `ledger` moves the water and `balance` floats her. |

The tests of the whole command are in src/command/, with a file for each subject, and the ships that the
tests use are in src/samples/. The two models are src/cross_section_model.tests and src/any_ship_model.tests.
