// Ships for the other modules' tests.
import ./ship { Ship }
import ./ship_file

// A barge of 100 × 20 × 12 m that floats level at 5 m. Amidships she has a tank on each side, and
// a hold between them. `more` has further members for her file, each after a comma.
pub fn barge_file(more: Str = "") -> Text {
  start = `
    {"name": "Barge",
    "hull": [{"x": [0, 100], "y": [-10, 10], "z": [0, 12]}],
    "weights": [{"name": "all", "tonnes": 10250, "at": [50, 0, 7]}],
    "compartments": [
      {"name": "starboard", "boxes": [{"x": [40, 60], "y": [-10, -6], "z": [0, 12]}]},
      {"name": "hold", "permeability": 0.9, "boxes": [{"x": [40, 60], "y": [-6, 6], "z": [0, 12]}]},
      {"name": "port", "boxes": [{"x": [40, 60], "y": [6, 10], "z": [0, 12]}]}
    ]
    `

  start + more + "}"
}

pub fn barge(more: Str = "") -> Ship { ship_file.parse(barge_file(more)) }
