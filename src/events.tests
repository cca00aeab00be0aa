import ./flooding { flood }
import ./samples/drawing { Drawing }
import ./samples/long_barges { barge, door, ducted_barge, gash, pump, side_door, vent }
import ./settings { Settings }

fn in_order(drawn: Drawing, limit: Centidegrees) -> List<Event> {
  ship = drawn.ship()
  of(ship, flood(ship, Settings { until: 1h }), limit).flat_map(events => copy events)
}

test "the lean puts a vent under, which floods another compartment" {
  expect in_order(barge.plus(gash).plus(vent), 500)[..5]
    == [:goes_under(0), :floods(0, 0), :passes_limit, :goes_under(1), :floods(1, 1)]
}

test "a duct brings the lean back within the limit" {
  expect in_order(ducted_barge, 500)
    == [:goes_under(0), :floods(0, 0), :floods(2, 1), :passes_limit, :returns_within_limit]
}

test "doors and pumps are noted when they change, but not a door that was never open" {
  expect in_order(barge.plus(door).plus(pump), 500) == [:closes(0), :starts(1)]
  expect in_order(barge.plus(door.shut()), 500) == []
}

test "a low tank fills" {
  drawn = barge.plus(gash).with_room("starboard", tank => tank.at_heights([0, 2]))
  expect in_order(drawn, 1500) == [:goes_under(0), :floods(0, 0), :fills(0)]
}

test "a shut door in the ship's side isn't said to be under water" {
  expect in_order(barge.plus(side_door), 1500) == [:goes_under(0), :floods(0, 0), :closes(0)]
  expect in_order(barge.plus(side_door.shut()), 1500) == []
}
