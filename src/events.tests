import ./flooding { flood }
import ./samples { barge }
import ./settings { Settings }
import ./ship_file

fn in_order(ship: Ship, limit: Centidegrees) -> List<Event> {
  of(ship, flood(ship, Settings { until: 1h }), limit).flat_map(events => copy events)
}

test "the lean puts a vent under, which floods another compartment" {
  expect in_order(barge(samples.gash + samples.vent), 500)[..5]
    == [:goes_under(0), :floods(0, 0), :passes_limit, :goes_under(1), :floods(1, 1)]
}

test "a duct brings the lean back within the limit" {
  expect in_order(barge(samples.gash + samples.duct), 500)
    == [:goes_under(0), :floods(0, 0), :floods(2, 1), :passes_limit, :returns_within_limit]
}

test "doors and pumps are noted when they change, but not a door that was never open" {
  expect in_order(barge(samples.door + samples.pump), 500) == [:closes(0), :starts(1)]
  expect in_order(barge(samples.door.replace("60", "0")), 500) == []
}

test "a low tank fills" {
  file =
    samples.barge_file(samples.gash).replace(`[-10, -6], "z": [0, 12]`, `[-10, -6], "z": [0, 2]`)
  expect in_order(ship_file.parse(file).ship, 1500) == [:goes_under(0), :floods(0, 0), :fills(0)]
}

test "a shut door in the ship's side isn't said to be under water" {
  side_door = samples.door.replace(`"hold", "starboard"`, `"starboard", "sea"`).replace("-6", "-10")
  expect in_order(barge(side_door), 1500) == [:goes_under(0), :floods(0, 0), :closes(0)]
  expect in_order(barge(side_door.replace("60", "0")), 1500) == []
}
