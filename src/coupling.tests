import ./flooding
import ./samples/drawing { Tenths, ballasted }
import ./samples/long_barges { barge, duct, ducted_barge }
import ./ship { cubic_metres }

// The flows of a ship's first step.
fn first_flows(ship: Ship, length: Duration) -> List<F64>? {
  first = flooding.intact(ship)
  Step {
    ship,
    water: first.water,
    owed: first.owed,
    start: first.position,
    time: 0s,
    length,
  }.flows()
}

test "a step's flows are those of the position that they leave her in" (length: Tenths) {
  ship = ballasted(ducted_barge.ship(), [200, 0, 100])
  step = 1ms * 2.pow(length)
  some([inflow, crossing]) = first_flows(ship, step) else panic("not solved")

  start = ship.ballast().map(amount => cubic_metres(amount))
  end = ship.load([200.0 + inflow - crossing, 0.0, 100.0 + crossing]).balance(Attitude {})
  some([expected_inflow, expected_crossing]) =
    hydraulics.flows(ship, start, end, 0s, step) else panic("not solved")
  expect inflow.is_near(expected_inflow, 1e-6) and crossing.is_near(expected_crossing, 1e-6)
}

test "one long step takes ballast to where she ends up with it" {
  // Held still at her first lean, she would pass only part of this.
  ship = ballasted(barge.plus(duct).ship(), [210, 0, 190])
  expect first_flows(ship, 100h) is some([crossing]) and crossing.is_near(10.0, 1e-3)
}

test "a step is refused if it's long enough to keep her in a balance that is unstable" {
  // She is stable with her ballast held, but not with it free to cross.
  drawn = barge.plus(duct).gravity_height(8.6)
  ship = ballasted(drawn.ship(), [200, 0, 200]).off_centre(:starboard, 0.01)
  expect first_flows(ship, 100ms) is some([crossing]) and crossing < 0.0
  expect first_flows(ship, 1h) is none
}
