import ./balance { Flank, Position }
import ./geometry { Span, point }
import ./ledger { Link, Side }
import ./samples/drawing {
  Breach, Drawing, Pump, Range, Tenths, Vent, Weight, ballasted, box, room,
}
import ./samples/honeycomb { Fitting, honeycomb }
import ./samples/long_barges {
  barge, door, duct, ducted_barge, gash, port_gash, pump, side_door, vent,
}
import ./samples/short_barges { draining_barge }
import ./ship { cubic_metres }

const bottom_hole = Breach {
  name: "hole",
  into: "hold",
  hole: box([49.5, 50.5], [-0.5, 0.5], [0, 0]),
}

fn first_opening(run: Run, ship: Ship, compartment: Size) -> Text? {
  run.last().water.accounts[compartment].first_opening.map(at => copy ship.openings[at].name)
}

test "a hold fills as Torricelli's law says, and the ship settles by her lost buoyancy" {
  // The head is 5 m at first, and falls as the hold's level gains on the ship's sinking.
  fall_per_m3 = 1.0 / 216 - 1.0 / 2000
  ship = barge.plus(bottom_hole).ship()
  run = flood(ship, Settings {})
  for frame in run.frames {
    root =
      max(5.0.sqrt() - fall_per_m3 * 0.6 * (2 * 9.81).sqrt() * frame.time.float_seconds() / 2, 0.0)
    expect cubic_metres(frame.water.held()[1]).is_near((5.0 - root * root) / fall_per_m3, 2.0)
    expect frame.heel == 0
  }

  expect run.last().time == 24h and run.loss is none
  expect ship.draft(run.last().position).is_near(10_000.0 / (2000 - 216), 1e-6)
}

test "a ship that ends up level leans on the way" {
  run = flood(ducted_barge.ship(), Settings { until: 1h })
  expect run.last().heel == 0
  expect run.worst().heel > 800
}

test "a vent admits water only once the lean has put it under" {
  ship = barge.plus(gash).plus(vent).ship()
  run = flood(ship, Settings { until: 5m })
  expect [first_opening(run, ship, 0), first_opening(run, ship, 1)]
    == [some("gash"), some("hold vent")]
  expect run.last().water.accounts[2].first_opening is none

  under = run.frames.find_where(frame => frame.position.depth_of(point(50.0, -10.0, 6.5)) > 0.0)
    else panic("it stayed dry")
  expect under > 0 and run.frames.find_where(frame => frame.water.held()[1] > 0) == under + 1
}

test "a vent doesn't lift the sea into a compartment that is above it" {
  drawn = barge.with_room("hold", hold => hold.at_heights([6, 12])).plus(vent.at_height(4))
  run = flood(drawn.ship(), Settings { until: 1m })
  expect run.last().water.accounts[1].first_opening is none
}

test "a vent that is under water floods a deep hold whose upper part overhangs it" {
  ship = barge
    .with_room(
      "starboard",
      tank => tank.at_heights([5.5, 12]).with_box(box([60, 70], [-10, -6], [0, 12])),
    )
    .plus(Vent { ..vent.at_height(4), name: "starboard vent", into: "starboard" })
    .ship()
  expect first_opening(flood(ship, Settings { until: 1s }), ship, 0) == some("starboard vent")
}

test "a duct that the lean lifts clear of the water isn't named before the vent that goes under" {
  // Each m³ raises the water in the starboard tank by 12.5 mm, and the duct's far end by 17 mm.
  ship = barge.gravity_height(8.5)
    .plus(gash)
    .plus(duct.at_height(0))
    .plus(Vent { ..vent.at_height(5.5), name: "port vent", into: "port" })
    .ship()
  expect first_opening(flood(ship, Settings { until: 5s }), ship, 2) == some("port vent")
}

test "a door stops the water as it closes, and a pump takes it out from when it starts" {
  run = flood(barge.plus(gash).plus(door).plus(pump).ship(), Settings { until: 2h })
  [closing, starting] =
    run.frames.filter(frame => frame.time == 60s or frame.time == 120s) else panic("no frames then")
  trapped = closing.water.held()[1]
  expect trapped > 100_000_000 and starting.water.held()[1] == trapped

  later = run.frames.first_where(frame => frame.time > 10m) else panic("no frame then")
  expect cubic_metres(trapped - later.water.held()[1])
    .is_near(0.1 * (later.time - 2m).float_seconds(), 1e-3)
  expect run.last().water.held()[1] < 1000
}

test "a door in the ship's side admits the sea until it closes, and a shut one admits nothing" {
  run = flood(barge.plus(side_door).ship(), Settings { until: 5m })
  closing = run.frames.first_where(frame => frame.time == 60s) else panic("no frame then")
  expect closing.water.held()[0] > 100_000_000 and run.last().water == closing.water

  shut = flood(barge.plus(side_door.shut()).ship(), Settings { until: 5m })
  expect shut.last().water.accounts[0].first_opening is none
}

test "a breach above the sea lets nothing in" {
  run = flood(barge.plus(gash.at_heights([5.01, 6])).ship(), Settings {})
  expect run.last().water.accounts.all(account => account.first_opening is none)
}

test "a ship is lost at the same load through a gash or a pinhole" {
  var ship = barge.plus(bottom_hole).ship()
  ship.weight = geometry.Bulk.at(point(50.0, 0.0, 3.0), 23_990.0)
  if edit ship.openings[0].device is :hole(hole) { hole.area = each(10.0, 2e-5) }
  run = flood(ship, Settings {})
  expect run.loss == some(:sinks)
  expect cubic_metres(run.last().water.held()[1]).is_near(10.0, 0.1)
}

test "a ship that can't float undamaged isn't flooded" {
  var ship = barge.ship()
  ship.weight *= 3.0
  expect flood(ship, Settings {}) fails :lost_intact(:sinks)
}

test "finer steps hardly change the worst lean" {
  ship = ducted_barge.plus(door).plus(vent).ship()
  (usual, fine) =
    (flood(ship, Settings { until: 10m }), flood(ship, Settings { until: 10m, refinement: 8 }))
  expect fine.frames.size > 4 * usual.frames.size
  expect (usual.worst().heel - fine.worst().heel).abs() <= 5
}

// The ship's potential energy, up to a constant, with all her water aboard at this attitude.
fn energy(ship: Ship, water: Ledger, attitude: Attitude) -> F64 {
  up = attitude.up()
  var weight = ship.weight_as_loaded()
  for at, cell in ship.compartments {
    level = cell.space.level_of(up, cubic_metres(water.accounts[at].held) / cell.permeability)
    weight += cell.space.below(up, level) * cell.permeability
  }

  (weight.moment - ship.hull.below(up, ship.hull.level_of(up, weight.volume)).moment).dot(up)
}

// The height of the water on one side of an opening, if it held `extra` millilitres more. A full
// compartment's head may be anything above its top.
fn head_on(ship: Ship, side: Side, water: Ledger, position: Position, extra: Int) -> Span {
  :compartment(at) = side else return Span { low: position.sea_level, high: position.sea_level }
  (cell, held) = (ship.compartments[at], water.accounts[at].held + extra)
  level = cell.space.level_of(position.attitude.up(), cubic_metres(held) / cell.permeability)
  Span { low: level, high: if held >= cell.capacity { F64.infinity() } else { level } }
}

// Expects whatever went through a hole in one step to have come from over its sill, and to have
// left the side that it came from no lower than the other. That's with the ship where she was. Only
// a coupled step may go by where it left her, which is only as exact as her millilitres.
fn expect_downhill(ship: Ship, before: Frame, after: Frame) {
  if after.is_coupled and is_downhill(ship, before, after, after.position, 1e-5) { return }
  expect is_downhill(ship, before, after, before.position, 0.0)
}

// Each flow is rounded to a millilitre, and a head may be `slack` metres out.
fn is_downhill(ship: Ship, before: Frame, after: Frame, position: Position, slack: F64) -> Bool {
  for at, item in ship.openings {
    moved = after.water.meters[at].total - before.water.meters[at].total
    :hole(hole) = item.device else continue
    if moved == 0 { continue }
    Link { from, to } = item.link
    (source, destination) = if moved > 0 { (from, to) } else { (to, from) }
    rounding = ship.openings.size
    upper = head_on(ship, source, after.water, position, rounding).high + slack
    up = position.attitude.up()
    is_right = upper >= head_on(ship, destination, after.water, position, -rounding).low
      and upper >= hole.mouth.heights(up).low
      and (hole.far_ends.is_empty() or hole.far_ends.any(end => upper >= end.dot(up)))
    if not is_right { return false }
  }

  true
}

// Expects each opening that is named in a step to have had water over its sill while the ship was
// in balance, before the step or after it. What left by that opening counts as still behind it.
fn expect_reached(ship: Ship, before: Frame, after: Frame) {
  for at, account in after.water.accounts {
    if before.water.accounts[at].first_opening is not none { continue }
    first = account.first_opening else continue
    item = ship.openings[first]
    source = if item.link.to == :compartment(at) { item.link.from } else { item.link.to }
    expect [(before, 0), (after, after.water.meters[first].total.abs())].any(((frame, gone)) => {
      head_on(ship, source, frame.water, frame.position, gone + ship.openings.size).high
        > item.device.channel(frame.position.attitude.up()).sill()
    })
  }
}

test "a compartment first floods through a duct only once the water has reached it" (
  breach: Fitting,
  pipe: Fitting,
  is_along_floor: Bool,
  top_heaviness: Tenths,
) {
  reach = if is_along_floor { 0 } else { pipe.reach }
  ship = honeycomb(
    [
      Fitting { ..breach, kind: :breach, reach: 0 },
      Fitting { ..pipe, kind: :duct, cell: breach.cell, reach },
    ],
    6.8 + F64(top_heaviness) * 0.1,
  )

  run = flood(ship, Settings { until: 10s })
  for at in 1..run.frames.size { expect_reached(ship, run.frames[at - 1], run.frames[at]) }
}

test "a door isn't named while the water behind it is still short of its sill" {
  // Cell 0 is fed by a wide duct, so a little more lean would bring it much more water.
  tiny = Fitting { kind: :vent, cell: 0, other: 0, reach: 0, scale: 0 }
  leak = Fitting { ..tiny, kind: :breach }
  ship = honeycomb(
    [
      tiny,
      Fitting { ..tiny, kind: :duct, cell: 7, scale: 7 },
      Fitting { ..leak, cell: 7, reach: 4, scale: 4, breadth: 1 },
      Fitting { ..tiny, kind: :duct, cell: 1, other: 1 },
      Fitting { ..tiny, kind: :pump, scale: 1 },
      Fitting { ..tiny, kind: :door, reach: 5, scale: 3 },
      Fitting { ..tiny, kind: :pump, cell: 1 },
      tiny,
      leak,
      leak,
      leak,
      leak,
    ],
    5.3,
  )

  run = flood(ship.off_centre(:starboard, each(0.0097, 0.0)), Settings { until: 10m })
  for at in 1..run.frames.size { expect_reached(ship, run.frames[at - 1], run.frames[at]) }
  expect first_opening(run, ship, 1) == some("door of 0")
}

test "any ship's run ends, her water runs downhill, and she is in stable balance throughout" (
  fittings: [Fitting; 12],
  top_heaviness: Tenths,
) {
  set_time_limit(120s)
  ship = honeycomb(fittings, 5.0 + F64(top_heaviness) * 0.3)
  run = flood(ship, Settings { until: 10m })
  expect_sound(ship, run, 10m)

  // With no ballast, a step is coupled only if she kept rocking.
  if run.frames.any(frame => frame.is_coupled) {
    expect follow(ship, Settings { until: 10m }, :usual) is none
  }
}

test "that is so with ballast too, in slack tanks and in full ones" (
  fittings: [Fitting; 8],
  fills: [Tenths; 4],
  top_heaviness: Tenths,
) {
  set_time_limit(120s)
  var ship = honeycomb(fittings, 4.0 + F64(top_heaviness) * 0.2)
  for at, fill in fills {
    edit tank = ship.compartments[fittings[at].cell]
    tank.ballast = tank.capacity * min(fill, 8) / 8
  }

  run = flood(ship, Settings { until: 2m }) catch :lost_intact(_) { return }
  expect run.frames[0].water.held() == ship.ballast()
  expect_sound(ship, run, 2m)
}

test "and with coupled steps" (fittings: [Fitting; 8], top_heaviness: Tenths) {
  set_time_limit(120s)
  ship = honeycomb(fittings, 5.0 + F64(top_heaviness) * 0.3)
  expect_sound(ship, flood(ship, Settings { until: 2m }, :coupled), 2m)
}

fn expect_sound(ship: Ship, run: Run, until: Duration) {
  expect run.loss is not none or run.last().time == until
  for at in 1..run.frames.size {
    expect_downhill(ship, run.frames[at - 1], run.frames[at])
    expect_reached(ship, run.frames[at - 1], run.frames[at])
  }

  for at in 0..run.frames.size by 25 {
    Frame { position, water, .. } = run.frames[at]
    Attitude { heel, trim } = position.attitude
    displaced = ship.hull.below(position.attitude.up(), position.sea_level).volume
    expect displaced.is_near(5400.0 + cubic_metres(water.held().sum()), 1e-6)

    least = energy(ship, water, position.attitude)
    for roll in [-1e-4, 0.0, 1e-4] {
      for pitch in [-1e-4, 0.0, 1e-4] {
        expect energy(ship, water, Attitude { heel: heel + roll, trim: trim + pitch })
          > least - 1e-7
      }
    }
  }
}

test "damage to port mirrors damage to starboard" {
  settings = Settings { until: 10m }
  (starboard, port) =
    (flood(ducted_barge.ship(), settings), flood(barge.plus(port_gash).plus(duct).ship(), settings))
  expect port.worst().heel == -starboard.worst().heel
}

test "the largest hull, hole and pump that a file may have are flooded for a year" {
  set_time_limit(120s)
  whole: Range = [-1000, 1000]
  ship = Drawing {
    name: "Cube",
    hull: [box(whole, whole, whole)],
    weights: [Weight { name: "all", tonnes: 2.05e9, at: [0, 0, -1000] }],
    compartments: [room("hold", [-500, 500], whole, whole)],
    breaches: [
      Breach { name: "hole", into: "hold", hole: box([-500, 500], whole, [-1000, -1000]) },
    ],
    pumps: [Pump { name: "bilge", drains: "hold", intake: [0, 0, -1000], m3_per_hour: 1e6 }],
  }.ship()

  run = flood(ship, Settings { until: 8760h })
  expect run.loss is none and ship.draft(run.last().position).is_near(1000.0, 1e-3)
}

test "slack ballast weighs her down and runs to the low side, as the wall-sided formula says" {
  ship = ballasted(barge.ship(), [0, 1080, 0]).off_centre(:starboard, 200.0)
  start = flood(ship, Settings { until: 1s }).frames[0]
  expect start.water.held() == [0, 1_080_000_000, 0]

  // She displaces 11,080 m³, and the hold has 5 m of water. The offset moves her own 10,000 alone.
  (draft, gravity_height) = (11_080.0 / 2000, (10_000.0 * 7 + 1080 * 2.5) / 11_080)
  radius = (100.0 * 8000 - 0.9 * 20 * 1728) / 12 / 11_080
  slope = start.position.attitude.heel.tan()
  expect (slope * (draft / 2 + radius - gravity_height + radius * slope * slope / 2)).is_near(
    0.2 * 10_000 / 11_080,
    1e-6,
  )
  expect (ship.draft(start.position) / start.position.attitude.up().z).is_near(draft, 1e-6)
}

test "ballast crosses by a duct, which the dry side names" {
  ship = ballasted(barge.plus(duct).ship(), [400, 0, 0])
  run = flood(ship, Settings { until: 1h })
  expect run.frames[0].heel > 500 and run.last().heel == 0
  expect run.last().water.held().sum() == 400_000_000
  expect [first_opening(run, ship, 0), first_opening(run, ship, 2)] == [none, some("cross")]
}

test "a holed tank of ballast comes to the sea's level, and names the breach only if it gains" {
  (amount, first) = each((100, some("gash")), (960, none))
  ship = ballasted(barge.plus(gash).ship(), [amount, 0, 0])
  (run, from_dry) =
    (flood(ship, Settings { until: 1h }), flood(barge.plus(gash).ship(), Settings { until: 1h }))
  expect run.last().heel == from_dry.last().heel
  expect (run.last().water.held()[0] - from_dry.last().water.held()[0]).abs() < 1000
  expect first_opening(run, ship, 0) == first.map(name => copy name)
}

test "a pump takes ballast overboard" {
  run = flood(ballasted(barge.plus(pump).ship(), [0, 500, 0]), Settings { until: 10m })
  expect cubic_metres(run.last().water.held()[1]).is_near(500.0 - 0.1 * 480, 1e-3)
  expect run.last().water.accounts[1].first_opening is none
}

// The draining barge's ship, whose door and duct are this many times as large as they're drawn.
fn draining(drawn: Drawing, door_scale: F64, duct_scale: F64) -> Ship {
  var ship = ballasted(drawn.ship(), [0, 0, 480])
  for edit item in ship.openings {
    if edit item.device is :hole(hole) {
      if item.kind == :door { hole.area *= door_scale }
      if item.kind == :duct { hole.area *= duct_scale }
    }
  }

  ship
}

type Few = Int where 1 <= it <= 4

test "ballast that is only ever drawn out of a tank never goes back in, or names its door" (
  door_size: Tenths,
  duct_size: Tenths,
  is_pumped: Bool,
  flank: Flank,
  refinement: Few,
  length: Tenths,
) {
  set_time_limit(120s)

  // As she comes upright, the duct takes more from the port wing than the lean gives back to it.
  stripper = Pump { name: "stripper", drains: "stbd", intake: [30, -5, 0], m3_per_hour: 20 }
  ship = draining(
    if is_pumped { draining_barge.plus(stripper) } else { draining_barge },
    0.2 * 1.6.pow(F64(door_size)),
    0.25 * 1.3.pow(F64(duct_size)),
  )
  run = flood(ship.off_centre(flank, 1.0), Settings { until: 8h * 2.pow(length), refinement })
  expect first_opening(run, ship, 2) is none
  for at in 1..run.frames.size {
    expect run.frames[at].water.accounts[2].held <= run.frames[at - 1].water.accounts[2].held
  }
}

test "a draining tank names a weep that comes in, and its door if the ballast really comes back" (
  refinement: Few,
) {
  set_time_limit(120s)
  weep = Breach { name: "weep", into: "centre", hole: box([30, 30.001], [0, 0.001], [0, 0]) }
  holed = draining(draining_barge.plus(weep), 1.0, 1.0)
  expect first_opening(flood(holed, Settings { until: 1s, refinement }), holed, 2) == some("weep")

  // Once the water has settled, the sea comes in next door.
  late = Breach { name: "late", into: "port", hole: box([30, 30.01], [5, 5.01], [0, 0]) }
  var ship = draining(draining_barge.plus(late), 1.0, 10.0)
  ship.openings[0].opens_at = 1h
  run = flood(ship, Settings { until: 2h, refinement })
  named = run.frames.first_where(frame => frame.water.accounts[2].first_opening is not none)
    else panic("never named")
  expect first_opening(run, ship, 2) == some("door") and 1h < named.time < 1h + 20s
}
