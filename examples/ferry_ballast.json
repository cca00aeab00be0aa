{
  "name": "Ferry, holed in the starboard wing",
  "hull": [
    {"x": [0, 90], "y": [-9, 9], "z": [0, 11]},
    {"x": [90, 102], "y": [-5, 5], "z": [1, 11]}
  ],
  "weights": [
    {"name": "lightship", "tonnes": 6400, "at": [47.3, 0, 6.6]},
    {"name": "vehicles", "tonnes": 1100, "at": [49.3, 0, 8.6]},
    {"name": "fuel and stores", "tonnes": 400, "at": [47.5, 0, 1.0]}
  ],
  "compartments": [
    {"name": "starboard wing", "permeability": 0.95, "boxes": [{"x": [36, 58], "y": [-9, -5], "z": [0, 7]}]},
    {"name": "port wing", "permeability": 0.95, "boxes": [{"x": [36, 58], "y": [5, 9], "z": [0, 7]}]},
    {"name": "engine room", "permeability": 0.85, "boxes": [{"x": [36, 58], "y": [-5, 5], "z": [1, 7]}]},
    {"name": "store", "permeability": 0.6, "boxes": [{"x": [58, 70], "y": [-9, 9], "z": [1, 7]}]},
    {"name": "car deck", "permeability": 0.9, "boxes": [{"x": [0, 90], "y": [-9, 9], "z": [7, 11]}]},
    {"name": "double bottom", "boxes": [{"x": [10, 30], "y": [-9, 9], "z": [0, 1]}]}
  ],
  "breaches": [
    {"name": "collision", "into": "starboard wing", "hole": {"x": [44, 50], "y": [-9, -9], "z": [1, 2.5]}}
  ],
  "doors": [
    {"name": "wing access", "between": ["starboard wing", "engine room"], "closes_at": 60,
     "hole": {"x": [40, 40.7], "y": [-5, -5], "z": [4, 5.8]}},
    {"name": "store door", "between": ["engine room", "store"],
     "hole": {"x": [58, 58], "y": [-0.5, 0.5], "z": [2, 4]}}
  ],
  "vents": [
    {"name": "car deck starboard", "into": "car deck", "mouth": [47, -9, 7.4], "area": 0.4},
    {"name": "car deck port", "into": "car deck", "mouth": [47, 9, 7.4], "area": 0.4}
  ],
  "ducts": [
    {"name": "cross duct", "between": ["starboard wing", "port wing"],
     "ends": [[47, -5, 0.5], [47, 5, 0.5]], "area": 0.5}
  ],
  "pumps": [
    {"name": "bilge", "drains": "engine room", "intake": [47, 0, 1], "m3_per_hour": 250, "starts_at": 120}
  ],
  "loadings": [
    {"name": "as a weight", "weights": [{"name": "water", "tonnes": 184.5, "at": [20, 0, 0.25]}]},
    {"name": "half full", "ballast": [{"in": "double bottom", "m3": 180}]},
    {"name": "pressed up", "ballast": [{"in": "double bottom", "m3": 360}]}
  ]
}
