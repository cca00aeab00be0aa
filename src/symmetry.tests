// Ships that are the same on both sides, damage and all, so that nothing makes them lean one way.
import ./balance { Attitude, Flank, Position }
import ./flanks
import ./flooding { flood }
import ./hydraulics
import ./run { Frame, Run }
import ./samples/drawing {
  Breach, Door, Drawing, Duct, Extent, Range, Room, Tenths, Weight, ballasted, box, room,
}
import ./samples/long_barges { barge, low_gash, port_gash, vent }
import ./settings { Settings }
import ./ship { Ship, cubic_metres }

// The least that --off-centre allows, in millimetres, which leaves her nearest to a knife's edge.
const hair = 0.01

const twice_holed = barge
  .plus(Breach { ..low_gash, name: "starboard gash" })
  .plus(Breach { ..port_gash.at_heights([0, 1]), name: "port gash" })

test "a barge that is holed in both wings lolls as far as her lost buoyancy says" {
  ship = twice_holed.gravity_height(8.7).ship()
  flank = each(Flank.all)
  run = flood(ship.off_centre(flank, hair), Settings {})

  // She displaces 10,000 m³, and each wing takes 20 × 4 m of her waterplane, 8 m off the middle.
  draft = 10_000.0 / (100 * 20 - 2 * 20 * 4)
  radius = (100.0 * 8000 / 12 - 2 * (20.0 * 64 / 12 + 80 * 64)) / 10_000
  loll = (2 * (8.7 - draft / 2 - radius) / radius).sqrt().atan()
  expect run.frames[0].heel == 0
  expect run.last().position.attitude.heel
    .to_degrees()
    .is_near(flank.sign * loll.to_degrees(), 0.01)
}

test "a file that undoes the offset exactly doesn't hide a vent on that side" {
  ship = twice_holed.plus(vent).gravity_to_port(0.001).gravity_height(8.4).ship()
  runs = flanks.both_runs(ship, 1.0, Settings { until: 1h })
  expect runs.worse_flank() == :starboard
  expect runs.worse().last().water.accounts[1].first_opening is not none
}

// Both wings are open to the sea. Or they fill through ducts from a hold that is holed. Or they're
// shut off from the sea when part full, and joined to each other.
type Damage = open_wings | holed_hold | shut_wings

// A pontoon of 100 × 20 × 12 m that floats at 5 m, with a wing 4 m wide on each of her long sides.
// If she `is_turned`, those are her bow and stern, so that it's her trim that is tender.
fn pontoon(damage: Damage, wing_length: F64, gravity_height: F64, is_turned: Bool) -> Ship {
  wings: Range = [-wing_length / 2, wing_length / 2]
  var drawn = Drawing {
    name: "Pontoon",
    hull: [box([-50, 50], [-10, 10], [0, 12])],
    weights: [Weight { name: "all", tonnes: 10_250, at: [0, 0, gravity_height] }],
    compartments: [
      room("one", wings, [-10, -6], [0, 12]),
      Room { ..room("hold", wings, [-6, 6], [0, 12]), permeability: 0.3 },
      room("two", wings, [6, 10], [0, 12]),
    ],
  }

  match damage {
    :open_wings => drawn.doors = wing_doors(closes_at: none)
    :shut_wings => {
      drawn.doors = wing_doors(closes_at: 20.0)
      drawn.ducts = [
        Duct {
          name: "cross",
          between: ("one", "two"),
          ends: ([0, -6, 0.5], [0, 6, 0.5]),
          area: 0.2,
        },
      ]
    }
    :holed_hold => {
      drawn.breaches = [Breach { name: "rock", into: "hold", hole: box([-1, 1], [-1, 1], [0, 0]) }]
      drawn.ducts = [
        Duct {
          name: "duct 1",
          between: ("hold", "one"),
          ends: ([0, -6, 0.5], [0, -6, 0.5]),
          area: 1,
        },
        Duct {
          name: "duct 2",
          between: ("hold", "two"),
          ends: ([0, 6, 0.5], [0, 6, 0.5]),
          area: 1,
        },
      ]
    }
  }

  if is_turned { turn(edit drawn) }
  drawn.ship().off_centre(:starboard, hair)
}

fn wing_doors(closes_at: F64?) -> List<Door> {
  [
    Door {
      name: "door 1",
      between: ("sea", "one"),
      hole: box([-2, 2], [-10, -10], [0, 1]),
      closes_at,
    },
    Door {
      name: "door 2",
      between: ("sea", "two"),
      hole: box([-2, 2], [10, 10], [0, 1]),
      closes_at,
    },
  ]
}

// Exchanges x and y in the pontoon's boxes and in her ducts' ends.
fn turn(edit drawn: Drawing) {
  drawn.hull = drawn.hull.map(extent => turned(extent))
  for edit item in drawn.compartments { item.boxes = item.boxes.map(extent => turned(extent)) }
  for edit item in drawn.breaches { item.hole = turned(item.hole) }
  for edit item in drawn.doors { item.hole = turned(item.hole) }
  for edit item in drawn.ducts {
    item.ends.0.swap(0, 1)
    item.ends.1.swap(0, 1)
  }
}

fn turned(extent: Extent) -> Extent { box(extent.y, extent.x, extent.z) }

// Holds the ship at an attitude until her water has run wherever it can, and then lets her go.
fn let_go_from(ship: Ship, rest: Frame, attitude: Attitude) -> Attitude {
  displaced = ship.weight.volume + cubic_metres(rest.water.held().sum())
  held = Position { attitude, sea_level: ship.hull.level_of(attitude.up(), displaced) }
  flows = hydraulics.flows(ship, rest.volumes(), held, rest.time, 1h) else panic("not solved")
  var water = rest.water
  water.pass_all(flows.map(flow => (flow * 1e6).round().to_int() else panic("not a number")))
  ship.float(water.held(), attitude).attitude
}

test "a ship stays only where she'd come back from a push, with her water free to follow it" (
  damage: Damage,
  wing_size: Tenths,
  top_heaviness: Tenths,
  is_turned: Bool,
  undone_flank: Flank?,
) {
  set_time_limit(120s)
  ship = pontoon(damage, 10.0 + F64(wing_size) * 2, 8.0 + F64(top_heaviness) * 0.1, is_turned)
  expect_steady_on_both_sides(ship, undone_flank)
}

test "so does a ship with the same ballast in both wings, and a duct between them" (
  wing_size: Tenths,
  top_heaviness: Tenths,
  is_turned: Bool,
  undone_flank: Flank?,
) {
  set_time_limit(120s)
  length = 10 + wing_size * 2
  var ship = pontoon(:shut_wings, F64(length), 8.0 + F64(top_heaviness) * 0.1, is_turned)
  ship.openings.retain(item => item.kind == :duct)
  expect_steady_on_both_sides(ballasted(ship, [length * 12, 0, length * 12]), undone_flank)
}

fn expect_steady_on_both_sides(take ship: Ship, undone_flank: Flank?) {
  if undone_flank is some(flank) {
    ship.weight.moment.y += flank.sign * hair / 1000 * ship.weight.volume
  }

  runs = flanks.both_runs(ship, hair, Settings {})
  for (flank, run) in [(Flank.starboard, copy runs.starboard), (Flank.port, copy runs.port)] {
    // Where the offset is undone, she is run a second hair further over.
    expect_steady(ship.off_centre(flank, if undone_flank == flank { 2 * hair } else { hair }), run)
  }
}

fn expect_steady(ship: Ship, run: Run) {
  if run.loss is not none { return }

  Attitude { heel, trim } = run.last().position.attitude
  push = 0.1.to_radians()
  for way in [-push, push] {
    expect (let_go_from(ship, run.last(), Attitude { heel: heel + way, trim }).heel - heel).abs()
      < push
    expect (let_go_from(ship, run.last(), Attitude { heel, trim: trim + way }).trim - trim).abs()
      < push
  }
}

test "a ship with almost no stability left lolls within the hour that her ducts need" {
  run = flood(pontoon(:holed_hold, 30.0, 8.0, false), Settings { until: 1h })

  // With steps 100 times shorter she gets there in half an hour, and stays.
  expect (run.last().heel - 244).abs() <= 1
}

// The second at which her heel or her trim first passes a degree.
fn time_to_tilt(run: Run) -> F64? {
  frame =
    try run.frames.first_where(frame => frame.position.attitude.up().z < 1.0.to_radians().cos())
  frame.time.float_seconds()
}

type Tens = Int where 1 <= it <= 3

test "a ship that is only just unstable goes over when she does with finer steps" (
  is_holed_in_hold: Bool,
  wing_size: Tens,
  shortfall: Tenths,
  is_turned: Bool,
) {
  set_time_limit(120s)

  // Her centre of gravity is from 5 to 55 mm above the metacentre of the waterplane that's left.
  (damage, hold_share) = if is_holed_in_hold {
    (Damage.holed_hold, 0.3)
  } else {
    (:open_wings, 0.0)
  }

  length = F64(wing_size) * 10
  draft = 10_000.0 / (100 * 20 - length * (8 + hold_share * 12))
  inertia = (100 * 8000 - length * (8000 - (1.0 - hold_share) * 1728)) / 12
  ship =
    pontoon(damage, length, draft / 2 + inertia / 10_000 + F64(shortfall + 1) * 0.005, is_turned)

  found = time_to_tilt(flood(ship, Settings { until: 1h })) else panic("she is still upright")
  until = Duration.from_float_seconds(found * 1.5) else panic("that's within two hours")
  expect time_to_tilt(flood(ship, Settings { until, refinement: 8 })) is some(expected)
    and found.is_near(expected, expected / 4)
}
