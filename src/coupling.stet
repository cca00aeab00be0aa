// Works out a step's flows with the ship where those same flows will leave her.
//
// With the ship held still, the water is always a step behind her. Here her position is found
// together with the flows (backward Euler for both), by Newton's method. That takes several times
// as long.
import ./balance { Attitude, Position }
import ./geometry { Point, point }
import ./hydraulics
import ./ledger { Ledger }
import ./rounding
import ./ship { Ship }

// `owed` is what each opening has yet to pass when the step starts.
pub data Step {
  ship: read Ship,
  water: read Ledger,
  owed: [F64],
  start: Position,
  time: Duration,
  length: Duration,
}

const max_rounds = 12

// Returns the cubic metres for each of the ship's openings, or none if no stable position was
// found, which a shorter step makes easier.
pub fn Step.flows(self) -> List<F64>? {
  claim if result is some(found) { hydraulics.are_possible(found, @ship, @time) }

  // This is about what a hundredth of a millilitre does to her.
  tolerance = @reach() * (1e-12 + 1e-8 / @ship.weight.volume)

  var here = try @guess(point(0.0, 0.0, 0.0))
  if here.error() <= tolerance { return here.flows }
  var slopes = try @slopes(here)
  for _ in 0..max_rounds {
    shift = here.shift - slopes.solve(here.misfit)
    if not (slopes.are_stable() and shift.length() < @reach() / 100) { return none }
    next = try @guess(shift)
    if next.error() <= max(tolerance, shift.length() * 1e-6) { return next.flows }

    // In a step of many hours, the last digit of a head can be worth more than the tolerance.
    if here.error() < 1000 * tolerance and next.error() > here.error() / 2 { return here.flows }

    if next.error() > here.error() / 20 { slopes = try @slopes(next) }
    here = next
  }

  none
}

// A length that is typical of the ship. Angles are given as how far they move a point this far out.
fn Step.reach(self) -> F64 { @ship.hull.volume().cbrt() }

// The flows with this `shift` of her heel, trim and depth, in metres, and how far she then is from
// floating there.
data Guess { shift: Point, flows: List<F64>, misfit: Point }

fn Guess.error(self) -> F64 { @misfit.length() }

fn Step.guess(self, shift: Point) -> Guess? {
  claim if result is some(guess) { hydraulics.are_possible(guess.flows, @ship, @time) }

  // She turns about her own weight, since the origin may be far away.
  was = @start.attitude
  attitude = Attitude { heel: was.heel + shift.x / @reach(), trim: was.trim + shift.y / @reach() }
  sea_level = @start.sea_level + shift.z + @ship.weight.centre().dot(attitude.up() - was.up())
  position = Position { attitude, sea_level }

  flows = try hydraulics.flows(@ship, rounding.volumes(@water, @owed), position, @time, @length)
  load = @ship.load(rounding.volumes(@water, rounding.due(@owed, flows)))
  Guess { shift, flows, misfit: load.misfit(position) }
}

// How the misfit changes with each part of the shift.
data Slopes { heel: Point, trim: Point, depth: Point }

fn Step.slopes(self, here: Guess) -> Slopes? {
  Slopes {
    heel: try @slope(here, point(1.0, 0.0, 0.0)),
    trim: try @slope(here, point(0.0, 1.0, 0.0)),
    depth: try @slope(here, point(0.0, 0.0, 1.0)),
  }
}

fn Step.slope(self, here: Guess, direction: Point) -> Point? {
  // In metres. In a step of hours, the usual nudge would move far too much water through a vent.
  nudge = (1e-4 / @length.float_seconds()).clamp(1e-8, 1e-6)
  nudged = try @guess(here.shift + direction * nudge)
  (nudged.misfit - here.misfit) / nudge
}

fn Slopes.determinant(self) -> F64 { @heel.dot(@trim.cross(@depth)) }

// Newton's method is just as happy with a balance that's unstable, and a long step would then keep
// her there. Being unstable in one way turns the determinant's sign, and in two turns it back.
fn Slopes.are_stable(self) -> Bool { @determinant() > 0.0 and (@heel.x > 0.0 or @trim.y > 0.0) }

// The shift that would make this misfit, by Cramer's rule.
fn Slopes.solve(self, misfit: Point) -> Point {
  point(
    misfit.dot(@trim.cross(@depth)),
    misfit.dot(@depth.cross(@heel)),
    misfit.dot(@heel.cross(@trim)),
  ) / @determinant()
}
