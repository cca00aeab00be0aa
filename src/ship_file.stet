// Reads a ship from JSON, and refuses one that couldn't be built. README.md describes the format.
import json { Json }
import ./geometry { Bulk, Cuboid, Point, Solid, point }
import ./ship { Compartment, Ship, millilitres_per_m3 }

// These ranges are far beyond any real ship. They keep every volume within an Int of millilitres.
type Metres = F64 where -1000.0 <= it <= 1000.0, "must be from -1000 to 1000 metres"
type Tonnes = F64 where 1e-6 <= it <= 1e10, "must be from a gram to 1e10 tonnes"
type Density = F64 where 0.5 <= it <= 2.0, "must be from 0.5 to 2 tonnes per cubic metre"
type Share = F64 where 0.0 < it <= 1.0, "must be above 0 and at most 1"
type Name = Text where is_name(it), "must be one line that isn't blank"
type Range = [Metres; 2] where it[0] <= it[1], "must have its lower end first"
type Place = [Metres; 3]

fn is_name(text: Str) -> Bool {
  not text.is_blank() and not text.chars.any(c => c is '\n' | '\t' or c.is_unsafe_to_print())
}

data Extent is Json { x: Range, y: Range, z: Range }

type Volume = Extent where it.cuboid().volume() > 0.0, "must have a length, a breadth and a height"
type Volumes = List<Volume> where it.size > 0, "must have at least one box"
type Weights = List<WeightEntry> where it.size > 0, "must have at least one weight"

data WeightEntry is Json { name: Name, tonnes: Tonnes, at: Place }
data CompartmentEntry is Json { name: Name, boxes: Volumes, permeability: Share = 1.0 }

data ShipEntry is Json {
  name: Name,
  sea_density: Density = 1.025,
  hull: Volumes,
  weights: Weights,
  compartments: List<CompartmentEntry>,
}

pub data Invalid { reason: Text }

// The name that stands for the outside of the hull.
const sea = "sea"

pub fn parse(source: [u8]) -> Ship {
  entry = json.decode_strict<ShipEntry>(source) catch e { fail Invalid { reason: "{e}" } }
  hull = solid(entry.hull, "the hull")

  var weight = Bulk.zero()
  for item in entry.weights {
    weight += Bulk.at(to_point(item.at), item.tonnes / entry.sea_density)
  }

  var compartments = List<Compartment>()
  for item in entry.compartments { compartments.push(compartment(item, hull, compartments)) }

  Ship { name: entry.name, hull, weight, compartments }
}

fn to_point(place: Place) -> Point { point(place[0], place[1], place[2]) }

fn Extent.cuboid(self) -> Cuboid {
  Cuboid { low: point(@x[0], @y[0], @z[0]), high: point(@x[1], @y[1], @z[1]) }
}

fn solid(extents: [Volume], owner: Str) -> Solid {
  boxes = extents.map(extent => extent.cuboid())
  for at, box in boxes {
    if boxes[..at].find_where(earlier => earlier.overlaps(box)) is some(other) {
      fail Invalid { reason: "boxes[{other}] and boxes[{at}] of {owner} overlap" }
    }
  }

  Solid { boxes }
}

fn compartment(entry: CompartmentEntry, hull: Solid, earlier: [Compartment]) -> Compartment {
  title = "compartment \"{entry.name}\""
  if entry.name == sea {
    fail Invalid { reason: "{title} has the name that stands for the sea" }
  }

  space = solid(entry.boxes, title)
  if not space.boxes.all(box => hull.covers(box)) {
    fail Invalid { reason: "{title} sticks out of the hull" }
  }

  for other in earlier {
    if other.name == entry.name { fail Invalid { reason: "{title} is listed twice" } }
    if space.boxes.any(box => other.space.boxes.any(theirs => box.overlaps(theirs))) {
      fail Invalid { reason: "{title} overlaps \"{other.name}\"" }
    }
  }

  room = (space.volume() * entry.permeability * millilitres_per_m3).round()
  capacity = room.to_int(0, 1 << 56) else panic("the range of Metres bounds a volume")

  // Water is counted in millilitres, which would be too coarse for anything smaller.
  if capacity < 1000 { fail Invalid { reason: "{title} holds less than a litre" } }
  Compartment { name: entry.name, space, permeability: entry.permeability, capacity }
}
