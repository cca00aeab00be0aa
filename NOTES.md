# Notes

## Open questions
SPEC.md is a short brief, so these were decided without the owner.

- **Is a duct good if the ship sinks upright with it?** By worst lean alone it could win. Here a
  size that loses the ship is never chosen, however little she leaned.
- **Does "lean" include trim?** Here it is heel alone, to either side, since that is what a
  cross-flooding duct corrects. Trim is worked out and printed, and it moves the openings.
- **Do vents hold air back?** Here they don't. A vent is a way in and out for water, and air leaves
  every compartment freely. A tank with a small air pipe would cross-flood more slowly than shown.
- **Should the ship roll past her balance?** Here she is balanced after every step, in calm water.
  A real ship swings further in the first seconds after a large breach.

## Rules that must always hold
1. Water enters a compartment only through an opening that I listed, and none appears or vanishes.
2. Each flooded compartment names the opening that first admitted water, and that never changes.
3. No compartment holds more than its volume, or less than nothing.
4. A duct is judged by the worst lean during the entire run, and not by where the ship ends up.
5. I am never told to choose a duct with which the ship is lost.
6. At every step the ship floats in a stable balance, or I am told that she is lost.
7. Water runs only from a higher head to a lower one, unless a pump moves it.
