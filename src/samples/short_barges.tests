// The smaller barges, for the tests of ballast, weeps and rest.
import ./drawing { Breach, Door, Drawing, Duct, Pump, Vent, bare_hull, box, loading, room }

// She is 60 × 12 × 8 m, and floats level at 4 m.
pub const short_hull = bare_hull(60, 12, 8, tonnes: 2952, gravity_height: 4)

const starboard_wing = room("stbd", [20, 40], [-6, -4], [0, 8])
const port_wing = room("port", [20, 40], [4, 6], [0, 8])

// She has a tank on each side, and no openings.
pub const short_barge = short_hull.plus(starboard_wing).plus(port_wing)

pub const hold = room("hold", [20, 40], [-4, 4], [0, 8])
pub const gash = Breach { name: "gash", into: "stbd", hole: box([30, 31], [-6, -6], [1, 2]) }

pub const duct = Duct {
  name: "cross",
  between: ("stbd", "port"),
  ends: ([30, -4, 0], [30, 4, 0]),
  area: 1,
}

pub const fore_duct = Duct { ..duct, name: "fore", ends: ([38, -4, 0.5], [38, 4, 0.5]), area: 0.2 }
const aft_duct = Duct { ..duct, name: "aft", ends: ([22, -4, 0.5], [22, 4, 0.5]), area: 0.1 }

// She is holed to starboard, and has a duct at each end of her tanks.
pub const two_duct_barge = short_barge.plus(gash).plus(fore_duct).plus(aft_duct)

// The pump takes out of her hold what the air pipe admits.
pub const air_pipe = Vent { name: "air pipe", into: "hold", mouth: [30, -6, 5], area: 0.5 }
pub const pump = Pump { name: "bilge", drains: "hold", intake: [30, 0, 0], m3_per_hour: 100 }

// She has a tank of 16 m³ on her bottom. A square hole this many metres across leads into it.
pub fn weeping_barge(width: F64) -> Drawing {
  short_hull
    .plus(room("tank", [28, 32], [-1, 1], [0, 2]))
    .plus(Breach { name: "pinhole", into: "tank", hole: box([30, 30 + width], [0, width], [0, 0]) })
}

// She is undamaged, and her centre tank has ballast. It runs out by a door to her port wing, and on
// to starboard by a narrow duct.
pub const draining_barge = short_hull.weighing(2500)
  .plus(starboard_wing.at_heights([0, 6]))
  .plus(port_wing.at_heights([0, 6]))
  .plus(room("centre", [20, 40], [-4, 4], [0, 6]))
  .plus(Door { name: "door", between: ("centre", "port"), hole: box([29.5, 30.5], [4, 4], [0, 1]) })
  .plus(Duct { ..duct, area: 0.02 })
  .plus(loading("l").with_ballast("centre", 480))

// She has ballast in two long wings, which are both holed. She is unstable for a time as they fill.
pub const unstable_barge = short_hull.weighing(2500)
  .gravity_height(4.3)
  .plus(room("stbd", [15, 45], [-6, -2], [0, 8]))
  .plus(room("port", [15, 45], [2, 6], [0, 8]))
  .plus(Breach { name: "s", into: "stbd", hole: box([30, 31], [-5.5, -4.5], [0, 0]) })
  .plus(Breach { name: "p", into: "port", hole: box([30, 31], [4.5, 5.5], [0, 0]) })
  .plus(Duct { ..duct, ends: ([30, -2, 0], [30, 2, 0]), area: 2 })
  .plus(loading("l").with_ballast("stbd", 75.6).with_ballast("port", 75.6))

// She is shorter still, with a tank on each side and a wide one between them.
pub const tank_barge = bare_hull(40, 10, 6, tonnes: 1000, gravity_height: 3.2)
  .plus(room("starboard", [15, 25], [-5, -3], [0, 4]))
  .plus(room("port", [15, 25], [3, 5], [0, 4]))
  .plus(room("centre", [5, 35], [-3, 3], [0, 2]))

// She capsizes unless her centre tank is pressed up.
pub const top_heavy_tank_barge = tank_barge.gravity_height(5.25)
pub const pressed_up = loading("pressed up").with_ballast("centre", 360)
