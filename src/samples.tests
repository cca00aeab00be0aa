// Ships for the other modules' tests.
import ./ship { Ship }
import ./ship_file

// A barge of 100 × 20 × 12 m that floats level at 5 m. Amidships she has a tank on each side, and
// a hold between them. `more` has further members for her file, each after a comma.
pub fn barge_file(more: Str = "") -> Text {
  start = `
    {"name": "Barge",
    "hull": [{"x": [0, 100], "y": [-10, 10], "z": [0, 12]}],
    "weights": [{"name": "all", "tonnes": 10250, "at": [50, 0, 7]}],
    "compartments": [
      {"name": "starboard", "boxes": [{"x": [40, 60], "y": [-10, -6], "z": [0, 12]}]},
      {"name": "hold", "permeability": 0.9, "boxes": [{"x": [40, 60], "y": [-6, 6], "z": [0, 12]}]},
      {"name": "port", "boxes": [{"x": [40, 60], "y": [6, 10], "z": [0, 12]}]}
    ]
    `

  start + more + "}"
}

pub fn barge(more: Str = "") -> Ship { ship_file.parse(barge_file(more)).ship }

// The ship with this many cubic metres of ballast in each of her compartments.
pub fn ballasted(take ship: Ship, amounts: [Size]) -> Ship {
  for at, amount in amounts { ship.compartments[at].ballast = amount * 1_000_000 }
  ship
}

// Members for the barge's file.
pub const gash = `
  , "breaches": [{"name": "gash", "into": "starboard", "hole": {"x": [48, 52], "y": [-10, -10], "z": [1, 2]}}]
  `

pub const duct = `
  , "ducts": [{"name": "cross", "between": ["starboard", "port"], "ends": [[50, -6, 0.5], [50, 6, 0.5]], "area": 0.5}]
  `

pub const door = `
  , "doors": [{"name": "hold door", "between": ["hold", "starboard"], "closes_at": 60,
               "hole": {"x": [49.5, 50.5], "y": [-6, -6], "z": [3, 5]}}]
  `

pub const vent = `
  , "vents": [{"name": "hold vent", "into": "hold", "mouth": [50, -10, 6.5], "area": 0.2}]
  `

pub const pump = `
  , "pumps": [{"name": "bilge", "drains": "hold", "intake": [50, -6, 0], "m3_per_hour": 360, "starts_at": 120}]
  `

// The barge with no hold, and so top-heavy that she lolls almost 15° to either side. Her only
// opening is a vent that goes under if that's to port.
pub const lolling_barge_file = `
  {"name": "Barge", "hull": [{"x": [0, 100], "y": [-10, 10], "z": [0, 12]}],
   "weights": [{"name": "all", "tonnes": 10250, "at": [50, 0, 9.4]}],
   "compartments": [
     {"name": "starboard", "boxes": [{"x": [40, 60], "y": [-10, -6], "z": [0, 12]}]},
     {"name": "port", "boxes": [{"x": [40, 60], "y": [6, 10], "z": [0, 12]}]}],
   "vents": [{"name": "wing vent", "into": "port", "mouth": [50, 10, 7], "area": 0.5}]}
  `

// A barge with a tank on each side and no hold. `more` has further members, each after a comma.
pub fn winged_barge_file(more: Str) -> Text {
  start = `
    {"name": "Barge", "hull": [{"x": [0, 100], "y": [-10, 10], "z": [0, 12]}],
     "weights": [{"name": "lightship", "tonnes": 8200, "at": [50, 0, 6]}],
     "compartments": [
       {"name": "starboard", "boxes": [{"x": [40, 60], "y": [-10, -6], "z": [0, 12]}]},
       {"name": "port", "boxes": [{"x": [40, 60], "y": [6, 10], "z": [0, 12]}]}],
     "ducts": [{"name": "cross", "between": ["starboard", "port"], "ends": [[50, -6, 0], [50, 6, 0]], "area": 0.5}]
    `

  start + more + "}"
}

// Members for the winged barge's file.
pub const gash_and_dent = `
  , "breaches": [
      {"name": "gash", "into": "starboard", "hole": {"x": [48, 52], "y": [-10, -10], "z": [0, 1]}},
      {"name": "dent", "into": "port", "hole": {"x": [49, 50], "y": [10, 10], "z": [0, 1]}}]
  `

pub const two_damages = `
  , "damages": [{"name": "gash", "breaches": ["gash"]}, {"name": "dent", "breaches": ["dent"]}]
  `

pub const two_loadings = `
  , "loadings": [{"name": "light", "weights": []},
                 {"name": "laden", "weights": [{"name": "cargo", "tonnes": 2050, "at": [50, 0.2, 11]}]}]
  `

// A barge of 40 × 10 × 6 m with a tank on each side and a wide one between them, and her centre of
// gravity at this height. `more` has further members, each after a comma.
pub fn tank_barge_file(more: Str, gravity_height: F64 = 3.2) -> Text {
  start = `
    {"name": "Barge", "hull": [{"x": [0, 40], "y": [-5, 5], "z": [0, 6]}],
     "weights": [{"name": "lightship", "tonnes": 1000, "at": [20, 0, HEIGHT]}],
     "compartments": [
       {"name": "starboard", "boxes": [{"x": [15, 25], "y": [-5, -3], "z": [0, 4]}]},
       {"name": "port", "boxes": [{"x": [15, 25], "y": [3, 5], "z": [0, 4]}]},
       {"name": "centre", "boxes": [{"x": [5, 35], "y": [-3, 3], "z": [0, 2]}]}]
    `

  start.replace("HEIGHT", "{gravity_height}") + more + "}"
}

// A barge of 60 × 12 × 8 m that floats level at 4 m, with a tank on each side and a duct between
// them. `more` has further members, each after a comma, and `hold` is the y of a hold amidships.
pub fn short_barge_file(more: Str, gravity_height: F64 = 4.0, hold: Str = "") -> Text {
  start = `
    {"name": "Barge", "hull": [{"x": [0, 60], "y": [-6, 6], "z": [0, 8]}],
     "weights": [{"name": "all", "tonnes": 2952, "at": [30, 0, HEIGHT]}],
     "compartments": [
       {"name": "stbd", "boxes": [{"x": [20, 40], "y": [-6, -4], "z": [0, 8]}]},
       {"name": "port", "boxes": [{"x": [20, 40], "y": [4, 6], "z": [0, 8]}]}HOLD],
     "ducts": [{"name": "cross", "between": ["stbd", "port"], "ends": [[30, -4, 0], [30, 4, 0]], "area": 1}]
    `

  room = `, {"name": "hold", "boxes": [{"x": [20, 40], "y": Y, "z": [0, 8]}]}`.replace("Y", hold)
  start.replace("HEIGHT", "{gravity_height}").replace("HOLD", if hold == "" { "" } else { room })
    + more
    + "}"
}

// A barge that floats level at 4 m, with a tank of 16 m³ on her bottom. A square hole this many
// metres across leads into it. `more` has further members, each after a comma.
pub fn weeping_barge_file(width: F64, more: Str = "") -> Text {
  start = `
    {"name": "Barge", "hull": [{"x": [0, 60], "y": [-6, 6], "z": [0, 8]}],
     "weights": [{"name": "all", "tonnes": 2952, "at": [30, 0, 4]}],
     "compartments": [{"name": "tank", "boxes": [{"x": [28, 32], "y": [-1, 1], "z": [0, 2]}]}],
     "breaches": [{"name": "pinhole", "into": "tank", "hole": {"x": [30, FORE], "y": [0, WIDTH], "z": [0, 0]}}]
    `

  start.replace("FORE", "{30.0 + width}").replace("WIDTH", "{width}") + more + "}"
}

// Members for the short barge's file. The pump takes out of her hold what the air pipe admits.
pub const air_pipe_and_pump = `
  , "vents": [{"name": "air pipe", "into": "hold", "mouth": [30, -6, 5], "area": 0.5}]
  , "pumps": [{"name": "bilge", "drains": "hold", "intake": [30, 0, 0], "m3_per_hour": 100}]
  `

// An undamaged barge whose centre tank has ballast. It runs out by a door to her port wing, and on
// to starboard by a narrow duct. `more` has further members, each after a comma.
pub fn draining_barge_file(more: Str = "") -> Text {
  start = `
    {"name": "Barge", "hull": [{"x": [0, 60], "y": [-6, 6], "z": [0, 8]}],
     "weights": [{"name": "all", "tonnes": 2500, "at": [30, 0, 4]}],
     "compartments": [
       {"name": "stbd", "boxes": [{"x": [20, 40], "y": [-6, -4], "z": [0, 6]}]},
       {"name": "port", "boxes": [{"x": [20, 40], "y": [4, 6], "z": [0, 6]}]},
       {"name": "centre", "boxes": [{"x": [20, 40], "y": [-4, 4], "z": [0, 6]}]}],
     "doors": [{"name": "door", "between": ["centre", "port"], "hole": {"x": [29.5, 30.5], "y": [4, 4], "z": [0, 1]}}],
     "ducts": [{"name": "cross", "between": ["stbd", "port"], "ends": [[30, -4, 0], [30, 4, 0]], "area": 0.02}],
     "loadings": [{"name": "l", "ballast": [{"in": "centre", "m3": 480}]}]
    `

  start + more + "}"
}

// A barge with ballast in two long wings, which are both holed. She is unstable for a time as they
// fill.
pub const unstable_barge_file = `
  {"name": "Barge", "hull": [{"x": [0, 60], "y": [-6, 6], "z": [0, 8]}],
   "weights": [{"name": "all", "tonnes": 2500, "at": [30, 0, 4.3]}],
   "compartments": [
     {"name": "stbd", "boxes": [{"x": [15, 45], "y": [-6, -2], "z": [0, 8]}]},
     {"name": "port", "boxes": [{"x": [15, 45], "y": [2, 6], "z": [0, 8]}]}],
   "breaches": [
     {"name": "s", "into": "stbd", "hole": {"x": [30, 31], "y": [-5.5, -4.5], "z": [0, 0]}},
     {"name": "p", "into": "port", "hole": {"x": [30, 31], "y": [4.5, 5.5], "z": [0, 0]}}],
   "ducts": [{"name": "cross", "between": ["stbd", "port"], "ends": [[30, -2, 0], [30, 2, 0]], "area": 2}],
   "loadings": [{"name": "l", "ballast": [{"in": "stbd", "m3": 75.6}, {"in": "port", "m3": 75.6}]}]}
  `
