# Notes

## Open questions
None.

## Rules that must always hold
1. A compartment starts with its ballast and no other water. After that, water enters it only through a
   listed opening, and none appears or vanishes. None goes through a shut door, a duct that is left out or a
   breach that the case's damage doesn't list, and none comes in through a pump. A door that the damage has
   stuck open is never shut.
2. A compartment names an opening exactly if water really came in through one, with any `--refine`. It names
   the one that first admitted water, and that never changes. So a ballasted tank that only drains names
   none, and one that takes even a weep does.
3. No compartment holds more than its volume, or less than nothing.
4. Water runs only from a higher head to a lower one, unless a pump moves it. Ballast finds its level as she
   leans, just as flood water does.
5. At every step the ship floats in a stable balance, or the report says that she is lost.
6. A size of duct is judged by the worst lean of all its entire runs, to both sides and in every case that is
   run. It is never judged by where she ends up, or by one side alone. It is advised only if she is afloat
   and at rest in all of those runs, so a size that loses her never wins, however little she leaned.
7. No run ends at a greater lean than its row's final lean, unless she is lost. That is the greatest of both
   sides, and in a size's row of every case. It plays no part in the ranking or the advice.
8. She is called at rest once she has settled, however late `--until` is. A pump that takes out just what an
   opening admits is rest. She is never called at rest while a leak is gaining on her, or where the least
   push would send water to the low side and take her further over.
9. A ship and her mirror image get the same outcomes and advice, and the same worst leans but for rounding.
10. Each case has exactly the figures that it would have in a file of its own. Nothing carries over from
    another case.
11. Shorter steps never stop or delay a leak.
12. Without `--refine`, the worst lean of a ship that stays afloat is right to 0.1°, even if she is unstable
    for a time. README.md gives the limits of that.

## Other rules
The file:
- Coordinates are within 1,000 m of the origin, and a run lasts at most a year, so that every count of
  millilitres fits. A compartment has to hold at least a litre.
- An unknown member is refused, so a misspelling can't drop an opening.
- A door to the sea is refused if any part of its hole has hull on both sides.
- Ballast is rounded to the nearest millilitre. If a tank is given more than it holds, the message says how
  much it holds.
- A ship that is lost before any damage, in either run, is refused, as a mistake in the file. If the file has
  loadings, she isn't checked with her own weights alone. If she is lost because her ballast then runs out,
  or is pumped out, that is reported like any other loss.

The ship and her water:
- She sinks when she outweighs her whole hull's buoyancy, capsizes when she has no balance short of 90° of
  heel, and goes down by one end when she has none short of 60° of trim. The report stops at her last balance.
- In both runs her centre of gravity is also about 0.01 mm forward of where the file has it. A ship that is
  upright but unstable, with nothing to choose between the sides, lolls to the side that is being tried.
- A run that starts with no lever at all, never leans and stays afloat is done again 0.01 mm further over,
  since the file has undone the offset and she may be on a knife's edge. The line under the title still gives
  the amount that was asked for.
- A vent is a pipe from its mouth to the nearest point on the floor of each box of its compartment. It admits
  water as soon as its mouth is under, unless all of those points are still above the sea. A duct passes
  water once it's over both ends. Neither has a height or holds any water itself.
- A closed door neither leaks nor gives way.
- A pump keeps its rate against any head, and slows when there's less than 5 cm over its intake.
- Water moves in whole millilitres, and what is left over is saved up for a later step.
- If two openings first reach a compartment in the same step, the one with the larger flow is named. Such a
  step is at most a millisecond, or passes at most 0.1 litre by each. An opening counts only if the water is
  over it with the ship in balance, and comes from the sea or a compartment already wet, as one with ballast
  is from the start. So another tank's ballast floods a tank like any other water.
- She is at rest if no door or pump is still to change, and another day at the pace of the run's last tenth
  would change no compartment by a thousandth of its volume. Parts of a millilitre count toward that.

The ranking and the advice:
- Leans are compared to a hundredth of a degree, and a lean equal to the limit is within it.
- Of the two runs, lost is worse than afloat. Of two losses the sooner is worse, to a tenth of a second as
  it's printed. Otherwise, even for two losses in the same tenth, it's the greater worst lean. A tie goes to
  starboard.
- Cases are ranked in the same way, each by its worse run, and a tie goes to the earlier case.
- A size's row has the worst lean and the time of the worse run of its worst case. It is "not yet at rest" if
  any run is and none loses her.
- Of two sizes with the same worst lean the smaller wins. With several ducts, that is the one with less area
  in all.
- "Smallest that serves" chooses among the sizes that are compared. `--show` doesn't add one.
- If no size brings her to rest afloat, the line with the least worst lean is left out.

The timeline:
- It has a row for each event, and whenever the heel or the water has changed by about a tenth of its greatest
  value. That an opening is under water, or a compartment full, is noted only once.
- The draft is the depth of the hull's lowest z, at the middle of its length and breadth.
- `Final lean:` and "at rest from" are the shown run's. "The other side is no worse." is left out only where
  the line after `Final lean:` gives the other run's greater final lean.
