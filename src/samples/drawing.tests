// A ship's file as a value, so that a test can say how its ship differs from a sample.
//
// It has the members that README.md describes, and nothing checks them until the program reads the
// file. A member with its default is left out, so the program has to supply that itself.
import json { Json }
import ../ship { Ship }
import ../ship_file { ShipFile }

// A generated amount, by which a test varies its ship.
pub type Tenths = Int where 0 <= it <= 10

pub type Range = [F64; 2]
pub type Place = [F64; 3]

pub data Extent is Json { x: Range, y: Range, z: Range }

pub fn box(x: Range, y: Range, z: Range) -> Extent { Extent { x, y, z } }

pub data Weight is Json { name: Text, tonnes: F64, at: Place }
pub data Room { name: Text, boxes: List<Extent>, permeability: F64 = 1.0 }
pub data Breach is Json { name: Text, into: Text, hole: Extent, discharge: F64? = none }
pub data Vent is Json { name: Text, into: Text, mouth: Place, area: F64, discharge: F64? = none }
pub data Pump { name: Text, drains: Text, intake: Place, m3_per_hour: F64, starts_at: F64 = 0.0 }

pub data Door is Json {
  name: Text,
  between: (Text, Text),
  hole: Extent,
  discharge: F64? = none,
  closes_at: F64? = none,
}

pub data Duct is Json {
  name: Text,
  between: (Text, Text),
  ends: (Place, Place),
  area: F64,
  discharge: F64? = none,
}

pub data Damage {
  name: Text,
  breaches: List<Text> = [],
  stuck_open: List<Text> = [],
  failed_pumps: List<Text> = [],
}

pub data Ballast { tank: Text, m3: F64 }
pub data Loading { name: Text, weights: List<Weight> = [], ballast: List<Ballast> = [] }

pub data Drawing {
  name: Text,
  sea_density: F64? = none,
  hull: List<Extent>,
  weights: List<Weight>,
  compartments: List<Room>,
  breaches: List<Breach> = [],
  doors: List<Door> = [],
  vents: List<Vent> = [],
  ducts: List<Duct> = [],
  pumps: List<Pump> = [],
  damages: List<Damage> = [],
  loadings: List<Loading> = [],
}

Room is Json { omits_defaults = true }
Pump is Json { omits_defaults = true }
Damage is Json { omits_defaults = true }
Ballast is Json { tank as "in" }
Loading is Json { omits_defaults = true }
Drawing is Json { omits_defaults = true }

pub fn Drawing.of(file: Str) -> Drawing {
  json.decode<Drawing>(file) catch e { panic("a sample can't be read: {e}") }
}

pub fn Drawing.file(self) -> Text { json.encode(self) }

pub fn Drawing.parsed(self) -> ShipFile { ship_file.parse(@file()) }

pub fn Drawing.ship(self) -> Ship { @parsed().ship }

// An empty hull of one box, with all her weight amidships at this height.
pub fn bare_hull(
  length: F64,
  breadth: F64,
  depth: F64,
  tonnes: F64,
  gravity_height: F64,
) -> Drawing {
  Drawing {
    name: "Barge",
    hull: [box([0, length], [-breadth / 2, breadth / 2], [0, depth])],
    weights: [Weight { name: "all", tonnes, at: [length / 2, 0, gravity_height] }],
    compartments: [],
  }
}

// These three change her first weight, which in a barge is the only one.
pub fn Drawing.weighing(take self, tonnes: F64) -> Drawing {
  @weights[0].tonnes = tonnes
  self
}

pub fn Drawing.gravity_height(take self, metres: F64) -> Drawing {
  @weights[0].at[2] = metres
  self
}

pub fn Drawing.gravity_to_port(take self, metres: F64) -> Drawing {
  @weights[0].at[1] = metres
  self
}

// Whatever one of a drawing's lists can hold.
pub trait Part { add_to(self, edit drawing: Drawing) }

pub Weight is Part {
  fn add_to(self, edit drawing: Drawing) { drawing.weights.push(self) }
}

pub Room is Part {
  fn add_to(self, edit drawing: Drawing) { drawing.compartments.push(self) }
}

pub Breach is Part {
  fn add_to(self, edit drawing: Drawing) { drawing.breaches.push(self) }
}

pub Door is Part {
  fn add_to(self, edit drawing: Drawing) { drawing.doors.push(self) }
}

pub Vent is Part {
  fn add_to(self, edit drawing: Drawing) { drawing.vents.push(self) }
}

pub Duct is Part {
  fn add_to(self, edit drawing: Drawing) { drawing.ducts.push(self) }
}

pub Pump is Part {
  fn add_to(self, edit drawing: Drawing) { drawing.pumps.push(self) }
}

pub Damage is Part {
  fn add_to(self, edit drawing: Drawing) { drawing.damages.push(self) }
}

pub Loading is Part {
  fn add_to(self, edit drawing: Drawing) { drawing.loadings.push(self) }
}

pub fn Drawing.plus(take self, part: any Part) -> Drawing {
  part.add_to(edit self)
  self
}

// Changes the compartment of this name, which she has to have.
pub fn Drawing.with_room(take self, name: Str, change: fn(Room) -> Room) -> Drawing {
  edit found =
    @compartments.first_where(listed => listed.name == name) else panic("she has no {name}")
  found = change(found)
  self
}

pub fn room(name: Str, x: Range, y: Range, z: Range) -> Room {
  Room { name, boxes: [box(x, y, z)] }
}

// These move the walls of a compartment's first box, or the edges of a hole.
pub fn Room.across(take self, y: Range) -> Room {
  @boxes[0].y = y
  self
}

pub fn Room.at_heights(take self, z: Range) -> Room {
  @boxes[0].z = z
  self
}

pub fn Breach.along(self, x: Range) -> Breach { Breach { ..self, hole: Extent { ..@hole, x } } }

pub fn Breach.across(self, y: Range) -> Breach { Breach { ..self, hole: Extent { ..@hole, y } } }

pub fn Breach.at_heights(self, z: Range) -> Breach {
  Breach { ..self, hole: Extent { ..@hole, z } }
}

pub fn Door.across(self, y: Range) -> Door { Door { ..self, hole: Extent { ..@hole, y } } }

pub fn Door.at_heights(self, z: Range) -> Door { Door { ..self, hole: Extent { ..@hole, z } } }

pub fn Door.shut(self) -> Door { Door { ..self, closes_at: 0.0 } }

pub fn Door.never_closing(self) -> Door { Door { ..self, closes_at: none } }

pub fn Room.with_box(take self, extra: Extent) -> Room {
  @boxes.push(extra)
  self
}

pub fn Vent.at_height(take self, z: F64) -> Vent {
  @mouth[2] = z
  self
}

pub fn Duct.at_height(take self, z: F64) -> Duct {
  (@ends.0[2], @ends.1[2]) = (z, z)
  self
}

// A loading with one more weight, or with ballast in one more tank.
pub fn Loading.carrying(take self, tonnes: F64, at: Place) -> Loading {
  @weights.push(Weight { name: "cargo", tonnes, at })
  self
}

pub fn Loading.with_ballast(take self, tank: Str, m3: F64) -> Loading {
  @ballast.push(Ballast { tank, m3 })
  self
}

pub fn loading(name: Str) -> Loading { Loading { name } }

// The ship with this many cubic metres of ballast in each of her compartments.
pub fn ballasted(take ship: Ship, amounts: [Size]) -> Ship {
  for at, amount in amounts { ship.compartments[at].ballast = amount * 1_000_000 }
  ship
}
