// The expected values come from the textbook formulas for a wall-sided barge.
import ./geometry { Cuboid }

fn block(low: Point, high: Point) -> Solid { Solid { boxes: [Cuboid { low, high }] } }

// At a draft of 5 m she displaces 10,000 m³, with KB = 2.5 m and BM = 20² / (12 × 5).
const barge = block(point(-50.0, -10.0, 0.0), point(50.0, 10.0, 12.0))
const metacentric_radius = 400.0 / 60
const metacentre = 2.5 + metacentric_radius

fn dry_barge(gravity: Point, volume: F64 = 10_000.0) -> Load {
  Load { hull: barge, weight: Bulk.at(gravity, volume), pools: [] }
}

test "a centred weight floats level at the draft that displaces it" {
  position = dry_barge(point(0.0, 0.0, 6.0)).balance(Attitude { heel: 0.3, trim: -0.02 })
  expect position.attitude.heel.abs() < 1e-8 and position.attitude.trim.abs() < 1e-8
  expect position.depth_of(point(0.0, 0.0, 0.0)).is_near(5.0, 1e-8)
}

test "a weight off the centre line heels her toward it" {
  slope = each(-0.4, -0.001, 0.1)
  to_starboard = slope * (metacentre - 6.0 + metacentric_radius * slope * slope / 2)
  position = dry_barge(point(0.0, -to_starboard, 6.0)).balance(Attitude {})
  expect position.attitude.heel.tan().is_near(slope, 1e-8)
}

test "a weight forward puts the bow down" {
  (slope, radius) = (0.03, 10_000.0 / 60)
  forward = slope * (2.5 + radius - 6.0 + radius * slope * slope / 2)
  position = dry_barge(point(forward, 0.0, 6.0)).balance(Attitude {})
  expect position.attitude.trim.tan().is_near(slope, 1e-8)
  expect position.depth_of(point(50.0, 0.0, 0.0)) > position.depth_of(point(-50.0, 0.0, 0.0))
}

test "a top-heavy ship lolls, and stays on the side that she was on" {
  load = dry_barge(point(0.0, 0.0, metacentre + 0.3))
  loll = (2 * 0.3 / metacentric_radius).sqrt().atan()
  expect load.balance(Attitude {}).attitude.heel.is_near(loll, 1e-8)
  expect load.balance(Attitude { heel: -0.01 }).attitude.heel.is_near(-loll, 1e-8)
}

test "loose water runs to the low side and adds to the heel" {
  // 600 m³ of water, 2 m deep. Its surface is 20 m long and 20 m wide, and three quarters water.
  hold = block(point(-10.0, -10.0, 0.0), point(10.0, 10.0, 8.0))
  slope = 0.1
  radius = metacentric_radius - 0.75 * 20.0 * 8000.0 / 12 / 10_000.0
  gravity_height = (9400.0 * 6.0 + 600.0 * 1.0) / 10_000.0
  to_starboard = slope * (2.5 + radius - gravity_height + radius * slope * slope / 2)
  load = Load {
    ..dry_barge(point(0.0, -to_starboard / 0.94, 6.0), 9400.0),
    pools: [Pool { space: hold, permeability: 0.75, volume: 600.0 }],
  }

  expect load.balance(Attitude {}).attitude.heel.tan().is_near(slope, 1e-8)
}

test "a ship with no balance is lost" {
  expect dry_barge(point(0.0, 0.0, 6.0), 24_000.0).balance(Attitude {}) fails :sinks
  expect dry_barge(point(0.0, -1.0, 11.0)).balance(Attitude {}) fails :capsizes
  expect dry_barge(point(40.0, 0.0, 4.0), 20_000.0).balance(Attitude {}) fails :plunges
}

// Hangs the barge's weight far below her centre of buoyancy at this attitude, like a pendulum's.
fn hung_at(attitude: Attitude) -> Load {
  up = attitude.up()
  dry_barge(barge.below(up, barge.level_of(up, 10_000.0)).centre() - up * 1000)
}

test "she is lost only if her balance is past 90 degrees of heel or 60 of trim" {
  degree = each(1.0, -1.0).to_radians()
  heeled = hung_at(Attitude { heel: 89 * degree }).balance(Attitude {})
  expect heeled.attitude.heel.is_near(89 * degree, 1e-8)
  expect hung_at(Attitude { heel: 91 * degree }).balance(Attitude {}) fails :capsizes

  trimmed = hung_at(Attitude { trim: 59 * degree }).balance(Attitude {})
  expect trimmed.attitude.trim.is_near(59 * degree, 1e-8)
  expect hung_at(Attitude { trim: 61 * degree }).balance(Attitude {}) fails :plunges
}
