import ./balance { Attitude }
import ./ledger { Millilitres }
import ./samples/drawing { Door, Tenths, box }
import ./samples/honeycomb { Fitting, honeycomb }
import ./samples/long_barges { barge, door, ducted_barge, gash, pump, vent }

const upright = Position { attitude: Attitude {}, sea_level: 5.0 }

// The flows, to the nearest millilitre.
fn amounts(
  ship: Ship,
  water: [Millilitres],
  position: Position,
  time: Duration,
  step: Duration,
) -> List<Int>? {
  found = try flows(ship, water.map(held => cubic_metres(held)), position, time, step)
  found.map(flow => (flow * 1e6).round().to_int() else panic("not a number"))
}

fn upright_flows(ship: Ship, water: [F64], step: Duration, time: Duration = 0s) -> List<F64> {
  millilitres = water.map(volume => Size((volume * 1e6).to_int() else panic("too much water")))
  (amounts(ship, millilitres, upright, time, step) else panic("not solved")).map(
    amount => cubic_metres(amount)
  )
}

test "a short step passes what the heads at its start would" {
  found = upright_flows(ducted_barge.plus(vent).ship(), [0.0, 0.0, 0.0], 10ms)
  expect found[0].is_near(0.01 * 0.6 * 4.0 * (2 * 9.81 * 3.5).sqrt(), 1e-3)
  expect found[1..] == [0.0, 0.0]
}

test "a long step fills a tank to the sea's level and no further" {
  expect 399.99 < upright_flows(barge.plus(gash).ship(), [0.0, 0.0, 0.0], 10h)[0] <= 400.0
}

test "a tank drains only down to the sill, and not through a door that has closed" {
  ship = barge.plus(door).ship()
  expect -90.0 < upright_flows(ship, [330.0, 0.0, 0.0], 1000h)[0] < -89.0
  expect upright_flows(ship, [330.0, 0.0, 0.0], 1h, time: 60s) == [0.0]
}

test "a pump takes no more than there is" {
  ship = barge.plus(pump).ship()
  expect upright_flows(ship, [0.0, 100.0, 0.0], 10s, time: 120s) == [1.0]
  expect 99.9 < upright_flows(ship, [0.0, 100.0, 0.0], 1000h, time: 120s)[0] <= 100.0
}

test "a full tank passes the sea's pressure on, through two holes in series" {
  var ship = ducted_barge.ship()
  ship.compartments[0].space.boxes[0].high.z = 2.0
  ship.compartments[0].capacity = 160_000_000
  found = upright_flows(ship, [160.0, 0.0, 0.0], 1s)
  in_series = 0.6 / (1.0 / (4.0 * 4.0) + 1.0 / (0.5 * 0.5)).sqrt()
  expect found[0].is_near(found[1], 2e-6)
  expect found[1].is_near(in_series * (2 * 9.81 * 4.5).sqrt(), 1e-3)
}

test "two full tanks that are joined pass the pressure on, through three holes in series" {
  sluice = Door { name: "sluice", between: ("port", "hold"), hole: box([50, 52], [6, 6], [0.5, 1]) }
  var ship = ducted_barge.plus(sluice).ship()
  for at in [0, 2] {
    ship.compartments[at].space.boxes[0].high.z = 2.0
    ship.compartments[at].capacity = 160_000_000
  }

  // The hold has 2 m of water in it, 3 m under the sea, and its 216 m² rise as the step goes on.
  in_series = 0.6 / (1.0 / (4.0 * 4.0) + 1.0 / (0.5 * 0.5) + 1.0 / (1.0 * 1.0)).sqrt()
  for flow in upright_flows(ship, [160.0, 432.0, 160.0], 1s) {
    expect flow.is_near(in_series * (2 * 9.81 * (3.0 - flow / 216)).sqrt(), 1e-3)
  }
}

test "two compartments with no wall between them fill as one" {
  var ship = ducted_barge.ship()
  if edit ship.openings[1].device is :hole(hole) { hole.area = 240.0 }
  found = upright_flows(ship, [80.0, 0.0, 80.0], 1s)
  expect found[1].is_near(found[0] / 2, 0.02)
}

test "a step's flows fit the compartments, for any openings, water and attitude" (
  fittings: [Fitting],
  filled: [Tenths; 18],
  heel: i8,
  slowness: Tenths,
) {
  ship = honeycomb(fittings)
  var water = List.filled_by(18, at => Size(ship.compartments[at].capacity / 10 * filled[at]))
  position = Position { attitude: Attitude { heel: F64(heel) / 100, trim: 0.01 }, sea_level: 6.0 }
  found = amounts(ship, water, position, 0s, 1ms * 3.pow(slowness)) else panic("not solved")

  var after = water.map(held => Int(held))
  for at, item in ship.openings {
    if item.link.from is :compartment(from) { after[from] -= found[at] }
    if item.link.to is :compartment(to) { after[to] += found[at] }
  }

  // Each flow is rounded to a millilitre.
  for at, held in after {
    expect -fittings.size <= held <= ship.compartments[at].capacity + fittings.size
  }
}

test "two tanks that are joined by a wide duct come under pressure together" {
  ship = honeycomb([
    Fitting { kind: :breach, cell: 4, other: 0, reach: 0, scale: 5 },
    Fitting { kind: :duct, cell: 4, other: 5, reach: 0, scale: 9 },
  ])

  var water = List.filled(18, 0.0)
  (water[4], water[5]) = (130.0, 180.0)
  expect upright_flows(ship, water, 60s) == [50.0, 0.0]
}

test "a vent that pours in from above stops when the tanks under it are full" {
  ship = honeycomb([
    Fitting { kind: :vent, cell: 6, other: 0, reach: 2, scale: 8 },
    Fitting { kind: :duct, cell: 6, other: 5, reach: 0, scale: 10 },
  ])

  position = Position { attitude: Attitude { trim: 0.01 }, sea_level: 6.0 }
  expect amounts(ship, List.filled(18, Size(0)), position, 0s, 1m)
    == some([360_000_000, 180_000_000])
}

test "a step on which plain Newton's method goes round in a cycle is solved" {
  ship = honeycomb([
    Fitting { kind: :vent, cell: 0, other: 0, reach: 6, scale: 6 },
    Fitting { kind: :vent, cell: 6, other: 0, reach: 0, scale: 9 },
    Fitting { kind: :duct, cell: 9, other: 0, reach: 6, scale: 10 },
    Fitting { kind: :door, cell: 5, other: 0, reach: 0, scale: 9 },
    Fitting { kind: :duct, cell: 6, other: 10, reach: 0, scale: 8 },
    Fitting { kind: :door, cell: 10, other: 5, reach: 1, scale: 7 },
    Fitting { kind: :breach, cell: 1, other: 0, reach: 0, scale: 9 },
    Fitting { kind: :door, cell: 1, other: 5, reach: 0, scale: 6 },
    Fitting { kind: :duct, cell: 3, other: 9, reach: 0, scale: 7 },
  ])

  var water = List.filled(18, Size(0))
  (water[3], water[5], water[9]) = (180_000_000, 144_000_000, 810_000_000)
  position = Position { attitude: Attitude { heel: 0.06, trim: 0.01 }, sea_level: 6.0 }
  expect amounts(ship, water, position, 0s, 6561ms) is not none
}

test "a step whose cycle is broken late, and so is heavily damped, is still solved" {
  ship = honeycomb([
    Fitting { kind: :duct, cell: 6, other: 6, reach: 5, scale: 3 },
    Fitting { kind: :door, cell: 1, other: 6, reach: 6, scale: 4 },
    Fitting { kind: :duct, cell: 6, other: 1, reach: 10, scale: 8 },
    Fitting { kind: :vent, cell: 7, other: 0, reach: 0, scale: 6 },
    Fitting { kind: :vent, cell: 8, other: 0, reach: 0, scale: 9 },
    Fitting { kind: :duct, cell: 0, other: 2, reach: 0, scale: 3 },
    Fitting { kind: :door, cell: 0, other: 0, reach: 0, scale: 8 },
    Fitting { kind: :door, cell: 8, other: 2, reach: 0, scale: 7 },
    Fitting { kind: :vent, cell: 1, other: 0, reach: 2, scale: 6 },
  ])

  var water = List.filled(18, Size(0))
  (water[0], water[1], water[6]) = (162_000_000, 90_000_000, 18_000_000)
  position = Position { attitude: Attitude { heel: 0.17, trim: 0.01 }, sea_level: 6.0 }
  expect amounts(ship, water, position, 0s, 59049ms) is not none
}
