// The ferries of examples/, and two coasters. These are kept as a user would write them.

pub const ferry_file: Str = embed "../../examples/ferry.json"
pub const ferry_cases_file: Str = embed "../../examples/ferry_cases.json"
pub const ferry_ballast_file: Str = embed "../../examples/ferry_ballast.json"

// Holed in a bottom tank on her port bow, which fills and forces water up a hatch into the hold.
// She then goes down by the head, and two openings race to flood the forepeak.
pub const coaster_file = `
  {"name": "Coaster", "sea_density": 1.01, "hull": [{"x": [0, 60], "y": [-6, 6], "z": [0, 7]}],
   "weights": [{"name": "all", "tonnes": 2400, "at": [30, 0, 3.8]}],
   "compartments": [
     {"name": "tank", "boxes": [{"x": [44, 56], "y": [0, 6], "z": [0, 1.2]}]},
     {"name": "hold", "permeability": 0.7, "boxes": [{"x": [44, 56], "y": [-6, 6], "z": [1.2, 7]}]},
     {"name": "forepeak", "boxes": [{"x": [56, 60], "y": [-6, 6], "z": [0, 7]}]},
     {"name": "cabin", "boxes": [{"x": [38, 44], "y": [0, 6], "z": [3, 7]}, {"x": [34, 38], "y": [3, 6], "z": [3, 7]}]}],
   "breaches": [{"name": "rock", "into": "tank", "hole": {"x": [50, 52], "y": [3, 3.5], "z": [0, 0]}}],
   "doors": [
     {"name": "hatch", "between": ["hold", "tank"], "discharge": 0.7, "hole": {"x": [45, 46], "y": [1, 2], "z": [1.2, 1.2]}},
     {"name": "peak door", "between": ["hold", "forepeak"], "hole": {"x": [56, 56], "y": [1, 1.8], "z": [3.5, 5.3]}},
     {"name": "pilot door", "between": ["cabin", "sea"], "closes_at": 150, "hole": {"x": [40, 41], "y": [6, 6], "z": [4.3, 6.3]}}],
   "vents": [{"name": "hawse pipe", "into": "forepeak", "mouth": [59, 6, 5.6], "area": 0.1, "discharge": 0.5}],
   "pumps": [{"name": "bilge", "drains": "cabin", "intake": [43, 5, 3], "m3_per_hour": 900, "starts_at": 160}]}
  `

// She is the same on both sides, damage and all, and is unstable for a time as she floods.
pub const tender_coaster_file = `
  {"name": "Coaster", "hull": [{"x": [0, 48], "y": [-5.75, 5.75], "z": [0, 6.4]}],
   "weights": [{"name": "all", "tonnes": 1854, "at": [24, 0, 4.62]}],
   "compartments": [
     {"name": "hold", "boxes": [{"x": [16, 32], "y": [-2.9, 2.9], "z": [0, 6.4]}]},
     {"name": "starboard", "boxes": [{"x": [16, 32], "y": [-5.75, -2.9], "z": [0, 6.4]}]},
     {"name": "port", "boxes": [{"x": [16, 32], "y": [2.9, 5.75], "z": [0, 6.4]}]}],
   "breaches": [{"name": "rock", "into": "hold", "hole": {"x": [23.83, 24.17], "y": [-0.17, 0.17], "z": [0, 0]}}],
   "doors": [
     {"name": "starboard door", "between": ["hold", "starboard"], "hole": {"x": [23.83, 24.17], "y": [-2.9, -2.9], "z": [0, 0.34]}},
     {"name": "port door", "between": ["hold", "port"], "hole": {"x": [23.83, 24.17], "y": [2.9, 2.9], "z": [0, 0.34]}}]}
  `
