import ./balance { Attitude }
import ./samples { barge }

const upright = Position { attitude: Attitude {}, sea_level: 5.0 }

fn flows(ship: Ship, water: [F64], step: Duration, time: Duration = 0s) -> List<F64> {
  millilitres = water.map(volume => Size((volume * 1e6).to_int() else panic("too much water")))
  (amounts(ship, millilitres, upright, time, step) else panic("not solved")).map(
    amount => cubic_metres(amount)
  )
}

test "a short step passes what the heads at its start would" {
  found = flows(barge(samples.gash + samples.duct + samples.vent), [0.0, 0.0, 0.0], 10ms)
  expect found[0].is_near(0.01 * 0.6 * 4.0 * (2 * 9.81 * 3.5).sqrt(), 1e-3)
  expect found[1..] == [0.0, 0.0]
}

test "a long step fills a tank to the sea's level and no further" {
  expect 399.99 < flows(barge(samples.gash), [0.0, 0.0, 0.0], 10h)[0] <= 400.0
}

test "a tank drains only down to the sill, and not through a door that has closed" {
  ship = barge(samples.door)
  expect -90.0 < flows(ship, [330.0, 0.0, 0.0], 1000h)[0] < -89.0
  expect flows(ship, [330.0, 0.0, 0.0], 1h, time: 60s) == [0.0]
}

test "a pump takes no more than there is" {
  ship = barge(samples.pump)
  expect flows(ship, [0.0, 100.0, 0.0], 10s, time: 120s) == [1.0]
  expect 99.9 < flows(ship, [0.0, 100.0, 0.0], 1000h, time: 120s)[0] <= 100.0
}

test "a full tank passes the sea's pressure on, through two holes in series" {
  var ship = barge(samples.gash + samples.duct)
  ship.compartments[0].space.boxes[0].high.z = 2.0
  ship.compartments[0].capacity = 160_000_000
  found = flows(ship, [160.0, 0.0, 0.0], 1s)
  in_series = 0.6 / (1.0 / (4.0 * 4.0) + 1.0 / (0.5 * 0.5)).sqrt()
  expect found[0].is_near(found[1], 2e-6)
  expect found[1].is_near(in_series * (2 * 9.81 * 4.5).sqrt(), 1e-3)
}
