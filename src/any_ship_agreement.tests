// Follows ships through the program and through the model in any_ship_model.tests, side by side.
import ./any_ship_model { Model }
import ./balance { Flank }
import ./flooding { flood }
import ./run { Frame, Run }
import ./samples/drawing { Drawing }
import ./samples/ships { coaster_file, ferry_ballast_file, ferry_file }
import ./settings { Settings }
import ./ship { Ship, cubic_metres }
import ./ship_file

// A quantity at a moment, which may fall between two frames.
fn between_frames(run: Run, seconds: F64, quantity: fn(Frame) -> F64) -> F64 {
  next = run.frames.partition_point(frame => frame.time.float_seconds() < seconds - 1e-6)
  (a, b) = (run.frames[next - 1], run.frames[next])
  share = (seconds - a.time.float_seconds()) / (b.time - a.time).float_seconds()
  quantity(a) + (quantity(b) - quantity(a)) * share
}

// Each compartment's first opening, and the second at which it admitted water.
fn first_openings(ship: Ship, run: Run) -> List<(Text, F64)?> {
  List.filled_by(ship.compartments.size, at => {
    frame = try run.frames.first_where(frame => frame.water.accounts[at].first_opening is not none)
    opening = try frame.water.accounts[at].first_opening
    (copy ship.openings[opening].name, frame.time.float_seconds())
  })
}

fn expect_same_floods(ship: Ship, run: Run, model: Model) {
  for at, found in first_openings(ship, run) {
    expect found?.0 == model.first[at]?.0
    if found is some((_, time)) and model.first[at] is some((_, expected)) {
      expect time.is_near(expected, 1.0)
    }
  }
}

fn expect_same_state(run: Run, model: Model, degrees: F64, cubic: F64) {
  heel = between_frames(run, model.time, frame => frame.position.attitude.heel)
  trim = between_frames(run, model.time, frame => frame.position.attitude.trim)
  expect heel.to_degrees().is_near(model.heel(), degrees)
  expect trim.to_degrees().is_near(model.trim(), degrees / 4)
  for at, held in model.water {
    expect between_frames(run, model.time, frame => cubic_metres(frame.water.accounts[at].held))
      .is_near(held, cubic)
  }
}

const tick = 50ms

// The ship and her model, with her weight a millimetre to each side in turn.
fn loaded(file: Str, loading: Str = "") -> (Ship, Model) {
  (flank, metres_to_port) = each((Flank.starboard, -0.001), (Flank.port, 0.001))
  parsed = ship_file.parse(file)
  var ship = copy parsed.ship
  if parsed.cases.first_where(listed => listed.name == loading) is some(case) {
    ship = case.applied_to(ship)
  }

  (ship.off_centre(flank, 1.0), Model(file, loading, metres_to_port))
}

// Expects the program to agree with the model throughout, and more closely with shorter steps, so
// that a small mistake in the physics can't hide behind the steps' error. Returns the first opening
// of each compartment.
fn side_by_side(file: Str, until: Duration, loading: Str = "") -> List<Text> {
  (ship, intact) = loaded(file, loading)
  (usual, fine) = (flood(ship, Settings { until }), flood(ship, Settings { until, refinement: 8 }))
  var model = intact, worst = 0.0
  for _ in 0..until / tick {
    model.step(tick.float_seconds())
    worst = max(worst, model.heel().abs())
    expect not model.is_lost
    expect_same_state(usual, model, degrees: 0.1, cubic: 1.5)
    expect_same_state(fine, model, degrees: 0.025, cubic: 0.5)
  }

  expect (F64(usual.worst().lean()) / 100).is_near(worst, 0.1)
  expect_same_floods(ship, usual, model)
  first_openings(ship, usual).map(first => copy first?.0 else "dry")
}

fn with_duct_area(file: Str, area: F64) -> Drawing {
  var drawn = Drawing.of(file)
  drawn.ducts[0].area = area
  drawn
}

test "the ferry follows the model as her door closes and her pump starts" {
  expect side_by_side(ferry_file, 4m) == ["collision", "cross duct", "wing access", "dry", "dry"]
}

test "with a narrow duct, the lean puts a vent of the car deck under" {
  expect side_by_side(with_duct_area(ferry_file, 0.05).file(), 4m)
    == ["collision", "cross duct", "wing access", "dry", "car deck starboard"]
}

test "with wide vents too, the ferry capsizes when the model has no balance left" {
  var drawn = with_duct_area(ferry_file, 0.05)
  for edit vent in drawn.vents { vent.area = 4 }
  (ship, intact) = loaded(drawn.file())
  run = flood(ship, Settings {})
  var model = intact
  while not model.is_lost and model.time < 600.0 { model.step(tick.float_seconds()) }
  expect model.is_lost and run.loss == some(:capsizes)
  expect run.last().time.float_seconds().is_near(model.time, model.time / 50)
  expect_same_floods(ship, run, model)
}

test "the coaster follows the model through a full tank, and names the winner of the race" {
  (mouth, winner) = each((4.6, "hawse pipe"), (5.6, "peak door"))
  var drawn = Drawing.of(coaster_file)
  drawn.vents[0] = drawn.vents[0].at_height(mouth)
  expect side_by_side(drawn.file(), 5m) == ["rock", "hatch", winner, "pilot door"]
}

test "the ferry follows the model with a slack double bottom" {
  file = with_duct_area(ferry_ballast_file, 1).file()
  expect side_by_side(file, 50s, "half full")
    == ["collision", "cross duct", "wing access", "dry", "car deck starboard", "dry"]
}

test "the coaster follows the model as the sea presses on a full tank, and ballast runs out by a door" {
  deep = drawing.loading("deep")
    .carrying(50, at: [8, -1, 2])
    .with_ballast("tank", 86.4)
    .with_ballast("cabin", 150)
  expect side_by_side(Drawing.of(coaster_file).plus(deep).file(), 3m, "deep")
    == ["rock", "hatch", "peak door", "pilot door"]
}
