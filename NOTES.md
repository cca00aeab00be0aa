# Notes

## Open questions
SPEC.md is a short brief, so these were decided without the owner.

- **How far off centre should a ship be taken to be, and should both sides be tried?** Here it's 0.01 mm,
  to starboard only. That finds a ship that can't stay upright, but not how far a real one would lean
  while she's unstable for a time. With the same damage on both sides, one 30 m ship leans 0.43°, and
  13.38° if her weight is 1 mm off. One 12 m boat leans 0.41°, and capsizes at 1 mm. And a barge that
  lolls 14.82° is within the limit if her only vent is to port, but floods and leans 18.11° if it's to
  starboard. The alternative is to run each size off centre both ways, by a set amount, and judge the worse.
- **Should a run that isn't at rest be able to have the least worst lean?** Here it can, with a warning.
  A barge with a slow leak gets "0.13°, with 0.5 m²" after the usual 24 hours, but sinks with that duct
  at 30 hours, and floats with none. The alternative is to name no size until every run has ended.
- **Is a duct good if the ship sinks upright with it?** By worst lean alone it could win. Here a
  size that loses the ship is never chosen, however little she leaned.
- **Does "lean" include trim?** Here it is heel alone, to either side, since that is what a
  cross-flooding duct corrects. Trim is worked out and printed, and it moves the openings.
- **Do vents hold air back?** Here they don't. A vent is a way in and out for water, and air leaves
  every compartment freely. A tank with a small air pipe would cross-flood more slowly than shown.
- **Should the ship roll past her balance?** Here she is balanced after every step, in calm water.
  A real ship swings further in the first seconds after a large breach.
- **Should a compartment's boxes have to touch?** Here they needn't, and they always share one water
  level. Two wing tanks that are entered as one compartment cross-flood at once, and hide the lean:
  a barge that leans 10.33° is reported level. So do two that touch only high up, as under a deck, so
  refusing boxes that don't touch wouldn't be enough.
- **Should a breach have to be in the outside of the hull?** Here it needn't, so that it can stand for a
  burst sea pipe. One that is put in an inner wall by mistake lets the sea in there, with no warning.
- **Are scale models and weeping leaks wanted?** Here water is counted in whole millilitres, and less than
  half of one doesn't move in a step. The ferry's worst leans are right to 0.1° at 1:40, but up to 0.3°
  too low at 1:60. With `--refine 100 --until 1m`, a 4 mm hole admits nothing, and she's called at rest.

## Rules that must always hold
1. Water enters a compartment only through an opening that I listed, and none appears or vanishes.
   None goes through a shut door or a duct that I left out, or comes in through a pump.
2. Each flooded compartment names the opening that first admitted water, and that never changes.
3. No compartment holds more than its volume, or less than nothing.
4. A duct is judged by the worst lean during the entire run, and not by where the ship ends up.
5. I am never told to choose a duct with which the ship is lost before `--until`.
6. At every step the ship floats in a stable balance, or I am told that she is lost. She isn't at rest
   where the least push would send water to the low side and take her further over.
7. Water runs only from a higher head to a lower one, unless a pump moves it.

## Other rules
- She sinks when she outweighs her whole hull's buoyancy, capsizes when she has no balance short of
  90° of heel, and goes down by one end when she has none short of 60° of trim. The report stops at
  her last balance.
- A ship that is lost with no water in her is refused, as a mistake in the file.
- Her centre of gravity is taken to be about 0.01 mm forward and to starboard of where the file has it.
  So a ship that is upright but unstable, with nothing to choose between the sides, lolls to starboard.
  That includes one that is unstable only because water can follow her lean, through a breach or a duct.
- Leans are compared to a hundredth of a degree. A lean equal to the limit is within it, and of two
  sizes with the same worst lean the smaller wins.
- With several ducts, the smaller size is the one with less area in all.
- She is at rest if no door or pump is still to change, and another day at the pace of the run's last
  tenth would change no compartment by a thousandth of its volume. A run that isn't at rest may have
  the least worst lean, with a warning, but is never named as staying within the limit.
- If two openings first reach a compartment in the same step, the one with the larger flow is named.
  Such a step is at most a millisecond, or passes at most 0.1 litre by each. An opening counts only if
  the water is over it with the ship in balance, and comes from the sea or a compartment already wet.
- A compartment has to hold at least a litre.
- A vent is a pipe from its mouth to the nearest point on the floor of each box of its compartment. It
  admits water as soon as its mouth is under, unless all of those points are still above the sea. A duct
  passes water once it's over both ends. Neither has a height or holds any water itself.
- A door to the sea is refused if any part of its hole has hull on both sides.
- A closed door neither leaks nor gives way.
- A pump keeps its rate against any head, and slows when there's less than 5 cm over its intake.
- The draft is the depth of the hull's lowest z, at the middle of its length and breadth.
- The timeline has a row for each event, and whenever the heel or the water has changed by about a
  tenth of its greatest value. That an opening is under water, or a compartment full, is noted only once.
- Coordinates are within 1,000 m of the origin, and a run lasts at most a year, so that every count of
  millilitres fits. An unknown member in the file is refused, so a misspelling can't drop an opening.
