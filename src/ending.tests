import ./flooding { flood }
import ./geometry { point }
import ./method { Method }
import ./samples/drawing { Door, Drawing, Duct, Pump, Tenths, Vent, ballasted, box, room }
import ./samples/long_barges { barge, door, ducted_barge, gash, pump, side_door }
import ./samples/short_barges { air_pipe, short_barge, weeping_barge }
import ./settings { Refinement, Settings }

fn ending_at(drawn: Drawing, until: Duration) -> Ending {
  ship = drawn.ship()
  of(ship, flood(ship, Settings { until }))
}

test "a ship comes to rest when her water stops moving" {
  ship = ducted_barge.ship()
  run = flood(ship, Settings {})
  expect of(ship, run) is :at_rest(since) and 3m < run.frames[since].time < 6m
  expect ending_at(ducted_barge, 2m) == :unfinished
  expect ending_at(barge, 1s) == :at_rest(0)
}

test "a slow leak isn't taken for rest, however short the run" {
  expect ending_at(barge.plus(gash.along([48, 48.0001])), each(1s, 1h)) == :unfinished
}

test "she is at rest only if another day would change no compartment by a thousandth" {
  // These leaks admit 1.3 and 0.6 m³ a day to a tank of 960.
  expect ending_at(barge.plus(gash.along([48, 48.000003])), 2h) == :unfinished
  expect ending_at(barge.plus(gash.along([48, 48.0000015])), 2h) is :at_rest(_)
}

test "a compartment that is still being pumped out isn't at rest" {
  drawn = barge.plus(side_door).plus(Pump { ..pump, drains: "starboard" })
  expect ending_at(drawn, 10m) == :unfinished
  expect ending_at(drawn, 24h) is :at_rest(_)
}

test "a pump that has yet to start isn't taken for rest" {
  expect ending_at(barge.plus(pump), 1m) == :unfinished
}

test "a door that has yet to close isn't taken for rest" {
  expect ending_at(barge.plus(door), 59s) == :unfinished
  expect ending_at(barge.plus(door), 61s) == :at_rest(0)
}

test "a pump that keeps pace with a leak is at rest" {
  leak = gash.along([48, 48.03])
  expect ending_at(barge.plus(leak).plus(Pump { ..pump, drains: "starboard" }), 24h) is :at_rest(_)
}

test "a ship comes to rest where the water that she takes lifts the vent that admits it" {
  ship = barge
    .plus(Vent { name: "intake", into: "port", mouth: [50, -10, 4.5], area: 0.5 })
    .plus(Pump { name: "bilge", drains: "port", intake: [50, 8, 0], m3_per_hour: 500 })
    .ship()

  run = flood(ship, Settings {})
  expect of(ship, run) is :at_rest(since) and run.frames[since].time < 1h
  expect run.worst().heel == run.last().heel
}

// What a weep finds behind it. A full tank passes it on through a hatch, to a locker above.
table Behind | ballast: Size | depth: F64 {
  empty_tank | 0             | 0.0
  slack_tank | 8             | 1.0
  full_tank  | 16            | 2.0
}

test "any weep admits what Torricelli's law says with any steps, and is rest only if it's too slow to show" (
  size: Tenths,
  behind: Behind,
  refinement: Refinement,
) {
  width = 0.0001 * 1.6.pow(F64(size))
  drawn = weeping_barge(width)
    .plus(room("locker", [28, 32], [-1, 1], [2, 4]))
    .plus(Door { name: "hatch", between: ("tank", "locker"), hole: box([29, 30], [-1, 0], [2, 2]) })
  ship = ballasted(drawn.ship(), [behind.ballast, 0])
  run = flood(ship, Settings { until: 2s, refinement })

  head = 4.0 + F64(behind.ballast) / 720 - behind.depth
  millilitres_a_second = 0.6 * width * width * (2 * 9.81 * head).sqrt() * 1e6
  for frame in run.frames {
    expected = millilitres_a_second * frame.time.float_seconds()
    expect F64(frame.water.meters[0].total).is_near(expected, 2.0 + expected / 100)
  }

  // A thousandth of either compartment is 16 litres.
  expect (of(ship, run) == :unfinished) == (millilitres_a_second * 86_400 > 16_000.0)
}

// The short barge, leaning on her air pipe. What it admits runs to port, and so lifts it.
fn awash_barge(vent_area: F64, m3_per_hour: F64, duct_area: F64) -> Ship {
  drawn = short_barge.gravity_to_port(-0.03)
    .gravity_height(4.2)
    .plus(short_barges.hold.across([0, 4]))
    .plus(Vent { ..air_pipe.at_height(4.63), area: vent_area })
    .plus(Pump { ..short_barges.pump, m3_per_hour })
    .plus(Duct { ..short_barges.duct, area: duct_area })
  ballasted(drawn.ship(), [60, 60, 0]).off_centre(:starboard, 20.0)
}

test "a ship rests where her vent admits just what her pump takes out, however long the run" (
  vent_size: Tenths,
  pump_size: Tenths,
  duct_size: Tenths,
  length: Tenths,
) {
  set_time_limit(120s)
  (area, rate) = (0.1 * 1.4.pow(F64(vent_size)), 20.0 * 1.3.pow(F64(pump_size)))
  ship = awash_barge(area, rate, 0.2 * 1.3.pow(F64(duct_size)))
  speed = rate / 3600 / (0.6 * area)
  for until in [24h, 8h * 2.pow(length)] {
    run = flood(ship, Settings { until })
    expect of(ship, run) is :at_rest(since) and run.frames[since].time < 7h

    // A vent's mouth is given a millimetre of height.
    depth = run.last().position.depth_of(point(30.0, -6.0, 4.63))
    expect depth > 0.0 and depth.is_near(speed * speed / (2 * 9.81), 0.001)
  }
}

test "a leak that gains on its pump isn't rest" (surplus: Tenths, length: Tenths) {
  // The pump takes out a cubic metre an hour, and the leak admits from 1.04 to 1.14 at first.
  ship = weeping_barge(0.00738 + F64(surplus) * 0.000035)
    .plus(Pump { ..short_barges.pump, drains: "tank", m3_per_hour: 1 })
    .ship()
  settings = Settings { until: 1m * 2.pow(length) }
  expect of(ship, flood(ship, settings, each(Method.usual, Method.coupled))) == :unfinished
}
