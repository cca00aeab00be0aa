// The barge that most tests use, the openings that she can be given, and her sisters.
import ./drawing {
  Breach, Damage, Door, Drawing, Duct, Pump, Range, Room, Vent, bare_hull, box, loading, room,
}

// She is 100 × 20 × 12 m, and floats level at 5 m.
pub const long_hull = bare_hull(100, 20, 12, tonnes: 10_250, gravity_height: 7)

pub const starboard_wing = room("starboard", [40, 60], [-10, -6], [0, 12])
pub const port_wing = room("port", [40, 60], [6, 10], [0, 12])
pub const hold = room("hold", [40, 60], [-6, 6], [0, 12])

// Amidships she has a tank on each side, and a hold between them. She has no openings.
pub const barge =
  long_hull.plus(starboard_wing).plus(Room { ..hold, permeability: 0.9 }).plus(port_wing)

pub const gash = Breach { name: "gash", into: "starboard", hole: box([48, 52], [-10, -10], [1, 2]) }
pub const port_gash = Breach { ..gash.across([10, 10]), into: "port" }
pub const low_gash = gash.at_heights([0, 1])

pub const door = Door {
  name: "hold door",
  between: ("hold", "starboard"),
  hole: box([49.5, 50.5], [-6, -6], [3, 5]),
  closes_at: 60.0,
}

pub const side_door = Door {
  ..door.across([-10, -10]),
  name: "side door",
  between: ("starboard", "sea"),
}

pub const vent = Vent { name: "hold vent", into: "hold", mouth: [50, -10, 6.5], area: 0.2 }

pub const duct = Duct {
  name: "cross",
  between: ("starboard", "port"),
  ends: ([50, -6, 0.5], [50, 6, 0.5]),
  area: 0.5,
}

pub const aft_duct = Duct { ..duct, name: "aft", ends: ([42, -6, 1], [42, 6, 1]), area: 0.1 }

pub const pump = Pump {
  name: "bilge",
  drains: "hold",
  intake: [50, -6, 0],
  m3_per_hour: 360,
  starts_at: 120,
}

// She leans as her starboard tank floods, and the duct brings her level again.
pub const ducted_barge = barge.plus(gash).plus(duct)

// She is so deep in the water that the gash sinks her.
pub const sinking_barge = ducted_barge.weighing(24_000).gravity_height(2)

// She has one opening of each kind.
pub const fitted_barge = ducted_barge.plus(door).plus(vent).plus(pump)

// She has no hold.
pub const winged_barge = long_hull.plus(starboard_wing).plus(port_wing)

// She floats at 4 m, and has room for cargo.
pub const light_barge = winged_barge.weighing(8200).gravity_height(6)

// She can be hit on either side, light or laden.
pub const four_cases = light_barge
  .plus(low_gash)
  .plus(Breach { name: "dent", into: "port", hole: box([49, 50], [10, 10], [0, 1]) })
  .plus(duct.at_height(0))
  .plus(Damage { name: "gash", breaches: ["gash"] })
  .plus(Damage { name: "dent", breaches: ["dent"] })
  .plus(loading("light"))
  .plus(loading("laden").carrying(2050, at: [50, 0.2, 11]))

// Both of her wings are entered as one compartment.
pub const one_tank_barge =
  long_hull.plus(Room { name: "wings", boxes: starboard_wing.boxes + port_wing.boxes })

// She is so top-heavy that she lolls almost 15° to either side. Her only opening is a vent that
// goes under if that's to port.
pub const lolling_barge = winged_barge.gravity_height(9.4)
  .plus(Vent { name: "wing vent", into: "port", mouth: [50, 10, 7], area: 0.5 })

// She is only 6.5 m deep, with a duct along her floor between wings that run from and to this x.
pub fn low_barge(wings: Range) -> Drawing {
  bare_hull(100, 20, 6.5, tonnes: 10_250, gravity_height: 4)
    .plus(room("starboard", wings, [-10, -6], [0, 6.5]))
    .plus(room("port", wings, [6, 10], [0, 6.5]))
    .plus(duct.at_height(0))
}
