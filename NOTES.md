# Notes

## Open questions
None.

## Rules that must always hold
1. A compartment starts with its ballast and no other water. After that, water enters it only through an
   opening that I listed, and none appears or vanishes. None goes through a shut door or a duct that I left
   out, or comes in through a pump. A door that the case's damage has stuck open is never shut.
2. Each flooded compartment names the opening that first admitted water, and that never changes.
3. No compartment holds more than its volume, or less than nothing.
4. A duct is judged by the worst lean of both entire runs, and not by where the ship ends up. A size is
   never called within the limit, or advised, on the strength of one side alone.
5. I am never told to choose a duct unless she is afloat and at rest with it in both runs. So a size
   that loses the ship never wins, however little she leaned.
6. At every step the ship floats in a stable balance, or I am told that she is lost. She isn't at rest
   where the least push would send water to the low side and take her further over.
7. Water runs only from a higher head to a lower one, unless a pump moves it.
8. A ship and her mirror image get the same outcomes and advice, and the same worst leans but for rounding.
9. Each case has exactly the figures that it would have in a file of its own. Nothing carries over from
   another case.
10. Without `--case`, no size is advised unless she is afloat and at rest with it in every case, and its
    worst lean is the greatest of them all.
11. Water never enters through a breach that the case's damage doesn't list.
12. Ballast finds its level as she leans, just as flood water does.
13. The rules for ballast change nothing in the report of a file that has none.
14. No run ends at a greater lean than its row's final lean, unless she is lost. That is the greatest of both
    sides, and in a size's row of every case. It plays no part in the ranking or the advice.
15. Shorter steps never stop or delay a leak.
16. She is called at rest once she has settled, however late `--until` is, and never while a leak is gaining on
    her. A pump that takes out just what an opening admits is rest.
17. A compartment names an opening only if water really came in through it, with any `--refine`. A ballasted tank
    that only drains names none, and one that takes even a weep does.
18. Without `--refine`, the worst lean of a ship that stays afloat is right to 0.1°, even if she is unstable for a
    time. README.md gives the limits of that.

## Other rules
- She sinks when she outweighs her whole hull's buoyancy, capsizes when she has no balance short of
  90° of heel, and goes down by one end when she has none short of 60° of trim. The report stops at
  her last balance.
- A ship that is lost before any damage, in either run, is refused, as a mistake in the file. If the
  file has loadings, that goes for each of them with its ballast aboard, and not for her own weights alone.
  Such a loading refuses the file, whichever case `--case` asks for.
- That check has each tank's ballast still in it. If she is lost because it then runs out, or is pumped out,
  that is reported like any other loss.
- Ballast is rounded to the nearest millilitre.
- A file that gives a tank more ballast than it holds is refused, and the message says how much it holds.
- A ballasted tank that more water has come into gives the time and the opening, like any other compartment,
  even if that water is another tank's ballast. It says `ballast` only where it would have said `dry`.
- In both runs her centre of gravity is also about 0.01 mm forward of where the file has it. A ship that
  is upright but unstable, with nothing to choose between the sides, lolls to the side that is being tried.
- A run that starts with no lever at all, never leans and stays afloat is done again 0.01 mm further over,
  since the file has undone the offset and she may be on a knife's edge. The line under the title still
  gives the amount that was asked for.
- Of the two runs, lost is worse than afloat. Of two losses the sooner is worse, to a tenth of a second as
  it's printed. Otherwise, even for two losses in the same tenth, it's the greater worst lean. A tie goes
  to starboard. The time in a size's row is that of its worse run.
- `Final lean:` is the shown run's. If the other run's is greater, to a hundredth of a degree, the next line gives
  it, and "The other side is no worse." is left out. Where there's no `Final lean:` line, that sentence stays.
- Cases are ranked in the same way, each by its worse run, and a tie goes to the earlier case. A size's row
  has the worst lean and the time of its worst case, and is "not yet at rest" if any case is and none loses her.
- "Smallest that serves" chooses among the sizes that are compared. `--show` doesn't add one.
- Leans are compared to a hundredth of a degree. A lean equal to the limit is within it, and of two
  sizes with the same worst lean the smaller wins.
- With several ducts, the smaller size is the one with less area in all.
- She is at rest if no door or pump is still to change, and another day at the pace of the run's last
  tenth would change no compartment by a thousandth of its volume. That has to be so in both runs.
  "At rest from" is the time in the run that is shown.
- If no size brings her to rest afloat, the line with the least worst lean is left out.
- If two openings first reach a compartment in the same step, the one with the larger flow is named.
  Such a step is at most a millisecond, or passes at most 0.1 litre by each. An opening counts only if
  the water is over it with the ship in balance, and comes from the sea or a compartment already wet,
  as one with ballast is from the start.
- Water moves in whole millilitres, and what is left over is saved up for a later step. So a weep is named at
  the end of the step in which it has admitted one. Parts of a millilitre count toward whether she is at rest.
- A compartment has to hold at least a litre.
- A vent is a pipe from its mouth to the nearest point on the floor of each box of its compartment. It
  admits water as soon as its mouth is under, unless all of those points are still above the sea. A duct
  passes water once it's over both ends. Neither has a height or holds any water itself.
- A door to the sea is refused if any part of its hole has hull on both sides.
- A closed door neither leaks nor gives way.
- A pump keeps its rate against any head, and slows when there's less than 5 cm over its intake.
- The draft is the depth of the hull's lowest z, at the middle of its length and breadth.
- The timeline has a row for each event, and whenever the heel or the water has changed by about a
  tenth of its greatest value. That an opening is under water, or a compartment full, is noted only once.
- Coordinates are within 1,000 m of the origin, and a run lasts at most a year, so that every count of
  millilitres fits. An unknown member in the file is refused, so a misspelling can't drop an opening.
