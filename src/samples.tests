// Ships for the other modules' tests.
import ./ship { Ship }
import ./ship_file

// A barge of 100 × 20 × 12 m that floats level at 5 m. Amidships she has a tank on each side, and
// a hold between them. `more` has further members for her file, each after a comma.
pub fn barge_file(more: Str = "") -> Text {
  start = `
    {"name": "Barge",
    "hull": [{"x": [0, 100], "y": [-10, 10], "z": [0, 12]}],
    "weights": [{"name": "all", "tonnes": 10250, "at": [50, 0, 7]}],
    "compartments": [
      {"name": "starboard", "boxes": [{"x": [40, 60], "y": [-10, -6], "z": [0, 12]}]},
      {"name": "hold", "permeability": 0.9, "boxes": [{"x": [40, 60], "y": [-6, 6], "z": [0, 12]}]},
      {"name": "port", "boxes": [{"x": [40, 60], "y": [6, 10], "z": [0, 12]}]}
    ]
    `

  start + more + "}"
}

pub fn barge(more: Str = "") -> Ship { ship_file.parse(barge_file(more)) }

// Members for the barge's file.
pub const gash = `
  , "breaches": [{"name": "gash", "into": "starboard", "hole": {"x": [48, 52], "y": [-10, -10], "z": [1, 2]}}]
  `

pub const duct = `
  , "ducts": [{"name": "cross", "between": ["starboard", "port"], "ends": [[50, -6, 0.5], [50, 6, 0.5]], "area": 0.5}]
  `

pub const door = `
  , "doors": [{"name": "hold door", "between": ["hold", "starboard"], "closes_at": 60,
               "hole": {"x": [49.5, 50.5], "y": [-6, -6], "z": [3, 5]}}]
  `

pub const vent = `
  , "vents": [{"name": "hold vent", "into": "hold", "mouth": [50, -10, 6.5], "area": 0.2}]
  `

pub const pump = `
  , "pumps": [{"name": "bilge", "drains": "hold", "intake": [50, -6, 0], "m3_per_hour": 360, "starts_at": 120}]
  `
