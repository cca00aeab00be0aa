import ./balance { Attitude }
import ./samples { barge, barge_file }

fn refusal(source: Str) -> Text {
  _ = parse(source) catch e { return e.reason }
  "accepted"
}

fn refusal_with(was: Str, now: Str) -> Text { refusal(barge_file().replace(was, now)) }

test "a ship is read with her capacities, and floats at her draft" {
  ship = barge()
  expect ship.compartments.map(each => each.capacity / 1_000_000) == [960, 2592, 960]
  expect ship.draft(ship.float([0, 0, 0], Attitude {})).is_near(5.0, 1e-9)
  expect ship.draft(ship.float([0, 1_000_000_000, 0], Attitude {})).is_near(5.5, 1e-9)
}

test "numbers and names are checked" {
  expect refusal_with("10250", "-1") == `"weights[0].tonnes": must be from a gram to 1e10 tonnes`
  expect refusal_with("0.9", "1.1")
    == `"compartments[1].permeability": must be above 0 and at most 1`
  expect refusal_with("[0, 100]", "[0, 1e9]") == `"hull[0].x[1]": must be from -1000 to 1000 metres`
  expect refusal_with("[0, 100]", `[0, "NaN"]`)
    == `"hull[0].x[1]": must be from -1000 to 1000 metres`
  expect refusal_with("[0, 100]", "[100, 0]") == `"hull[0].x": must have its lower end first`
  expect refusal_with("[0, 100]", "[0, 0]")
    == `"hull[0]": must have a length, a breadth and a height`
  expect refusal_with("Barge", `\u001b[2J`) == `"name": must be one line that isn't blank`
  expect refusal_with("permeability", "permeable")
    == `"compartments[1]": line 6: the name at column 20 isn't allowed here`
}

test "boxes have to fit together" {
  expect refusal_with(`"hull": [`, `"hull": [{"x": [99, 101], "y": [0, 1], "z": [0, 1]},`)
    == "boxes[0] and boxes[1] of the hull overlap"
  expect refusal_with("[6, 10]", "[6, 10.01]") == `compartment "port" sticks out of the hull`
  expect refusal_with("[6, 10]", "[5.99, 10]") == `compartment "port" overlaps "hold"`
  expect refusal_with("[6, 10]", "[6, 6.000001]") == `compartment "port" holds less than a litre`
  expect refusal_with(`"port"`, `"hold"`) == `compartment "hold" is listed twice`
  expect refusal_with(`"port"`, `"sea"`) == `compartment "sea" has the name that stands for the sea`
}
