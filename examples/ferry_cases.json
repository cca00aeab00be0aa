{
  "name": "Ferry",
  "hull": [
    {"x": [0, 90], "y": [-9, 9], "z": [0, 11]},
    {"x": [90, 102], "y": [-5, 5], "z": [1, 11]}
  ],
  "weights": [
    {"name": "lightship", "tonnes": 6400, "at": [47.3, 0, 6.6]},
    {"name": "vehicles", "tonnes": 1100, "at": [49.3, 0, 8.6]},
    {"name": "fuel and stores", "tonnes": 400, "at": [47.5, 0, 1.0]}
  ],
  "compartments": [
    {"name": "starboard wing", "permeability": 0.95, "boxes": [{"x": [36, 58], "y": [-9, -5], "z": [0, 7]}]},
    {"name": "port wing", "permeability": 0.95, "boxes": [{"x": [36, 58], "y": [5, 9], "z": [0, 7]}]},
    {"name": "engine room", "permeability": 0.85, "boxes": [{"x": [36, 58], "y": [-5, 5], "z": [1, 7]}]},
    {"name": "store", "permeability": 0.6, "boxes": [{"x": [58, 70], "y": [-9, 9], "z": [1, 7]}]},
    {"name": "car deck", "permeability": 0.9, "boxes": [{"x": [0, 90], "y": [-9, 9], "z": [7, 11]}]}
  ],
  "breaches": [
    {"name": "collision", "into": "starboard wing", "hole": {"x": [44, 50], "y": [-9, -9], "z": [1, 2.5]}},
    {"name": "port side", "into": "port wing", "hole": {"x": [44, 50], "y": [9, 9], "z": [1, 2.5]}},
    {"name": "store side", "into": "store", "hole": {"x": [58, 60], "y": [-9, -9], "z": [1, 2.5]}}
  ],
  "doors": [
    {"name": "wing access", "between": ["starboard wing", "engine room"], "closes_at": 60,
     "hole": {"x": [40, 40.7], "y": [-5, -5], "z": [4, 5.8]}},
    {"name": "store door", "between": ["engine room", "store"],
     "hole": {"x": [58, 58], "y": [-0.5, 0.5], "z": [2, 4]}}
  ],
  "vents": [
    {"name": "car deck starboard", "into": "car deck", "mouth": [47, -9, 7.4], "area": 0.4},
    {"name": "car deck port", "into": "car deck", "mouth": [47, 9, 7.4], "area": 0.4}
  ],
  "ducts": [
    {"name": "cross duct", "between": ["starboard wing", "port wing"],
     "ends": [[47, -5, 0.5], [47, 5, 0.5]], "area": 0.5}
  ],
  "pumps": [
    {"name": "bilge", "drains": "engine room", "intake": [47, 0, 1], "m3_per_hour": 250, "starts_at": 120}
  ],
  "damages": [
    {"name": "starboard", "breaches": ["collision"]},
    {"name": "port", "breaches": ["port side"]},
    {"name": "wing and store", "breaches": ["store side", "collision"]}
  ]
}
