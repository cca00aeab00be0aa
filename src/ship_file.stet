// Reads a ship from JSON, and refuses one that couldn't be built. README.md describes the format.
import json { Json }
import ./cases { Ballast, Case, Damage, Loading }
import ./geometry { Bulk, Cuboid, Point, Solid, point }
import ./ledger { Link, Side }
import ./opening { Hole, Kind, Opening, Pump }
import ./ship { Compartment, Ship, cubic_metres, millilitres_per_m3 }

// These ranges are far beyond any real ship. They keep every volume within an Int of millilitres.
type Metres = F64 where -1000.0 <= it <= 1000.0, "must be from -1000 to 1000 metres"
type Tonnes = F64 where 1e-6 <= it <= 1e10, "must be from a gram to 1e10 tonnes"
type Density = F64 where 0.5 <= it <= 2.0, "must be from 0.5 to 2 tonnes per cubic metre"
type Share = F64 where 0.0 < it <= 1.0, "must be above 0 and at most 1"
type Area = F64 where 1e-6 <= it <= 1e4, "must be from 0.000001 to 10000 square metres"
type PumpRate = F64 where 0.0 < it <= 1e6, "must be above 0 and at most 1000000"
type Seconds = F64 where 0.0 <= it <= 1e9, "must be from 0 to 1e9 seconds"
type Name = Text where is_name(it), "must be one line that isn't blank"
type Range = [Metres; 2] where it[0] <= it[1], "must have its lower end first"
type Place = [Metres; 3]

fn is_name(text: Str) -> Bool {
  not text.is_blank() and not text.chars.any(c => c is '\n' | '\t' or c.is_unsafe_to_print())
}

data Extent is Json { x: Range, y: Range, z: Range }

type Volume = Extent where it.cuboid().volume() > 0.0, "must have a length, a breadth and a height"
type Patch = Extent where it.is_flat(), "must be flat: a single value on one axis, as in [10, 10]"
type Volumes = List<Volume> where it.size > 0, "must have at least one box"
type Weights = List<WeightEntry> where it.size > 0, "must have at least one weight"

data WeightEntry is Json { name: Name, tonnes: Tonnes, at: Place }
data CompartmentEntry is Json { name: Name, boxes: Volumes, permeability: Share = 1.0 }

// The usual coefficient of discharge for a hole with sharp edges.
const sharp_edged = 0.6

data BreachEntry is Json { name: Name, into: Name, hole: Patch, discharge: Share = sharp_edged }

data DoorEntry is Json {
  name: Name,
  between: (Name, Name),
  hole: Patch,
  discharge: Share = sharp_edged,
  closes_at: Seconds? = none,
}

data VentEntry is Json {
  name: Name,
  into: Name,
  mouth: Place,
  area: Area,
  discharge: Share = sharp_edged,
}

data DuctEntry is Json {
  name: Name,
  between: (Name, Name),
  ends: (Place, Place),
  area: Area,
  discharge: Share = sharp_edged,
}

data PumpEntry is Json {
  name: Name,
  drains: Name,
  intake: Place,
  m3_per_hour: PumpRate,
  starts_at: Seconds = 0.0,
}

data DamageEntry is Json {
  name: Name,
  breaches: List<Name> = [],
  stuck_open: List<Name> = [],
  failed_pumps: List<Name> = [],
}

data BallastEntry { tank: Name, m3: F64 }

BallastEntry is Json { tank as "in" }

data LoadingEntry is Json {
  name: Name,
  weights: List<WeightEntry> = [],
  ballast: List<BallastEntry> = [],
}

type Damages = List<DamageEntry> where it.size > 0, "must have at least one damage"
type Loadings = List<LoadingEntry> where it.size > 0, "must have at least one loading"

data ShipEntry {
  name: Name,
  sea_density: Density = 1.025,
  hull: Volumes,
  weights: Weights,
  compartments: List<CompartmentEntry>,
  breaches: List<BreachEntry> = [],
  doors: List<DoorEntry> = [],
  vents: List<VentEntry> = [],
  ducts: List<DuctEntry> = [],
  pumps: List<PumpEntry> = [],
  damages: Damages? = none,
  loadings: Loadings? = none,
}

ShipEntry is Json { null_is_none = false }

// The ship as she is drawn, with all her breaches. A file with neither list has no cases.
pub data ShipFile { ship: Ship, cases: List<Case> }

pub data Invalid { reason: Text }

// The name that stands for the outside of the hull.
const sea = "sea"

pub fn parse(source: [u8]) -> ShipFile {
  entry = json.decode_strict<ShipEntry>(source) catch e { fail Invalid { reason: "{e}" } }
  hull = solid(entry.hull, "the hull")

  var weight = Bulk.zero()
  for item in entry.weights { weight += item.bulk(entry.sea_density) }

  var compartments = List<Compartment>()
  for item in entry.compartments { compartments.push(compartment(item, hull, compartments)) }

  openings = entry.breaches.map(item => breach(item, compartments))
    + entry.doors.map(item => door(item, hull, compartments))
    + entry.vents.map(item => vent(item, hull, compartments))
    + entry.ducts.map(item => duct(item, compartments))
    + entry.pumps.map(item => pump(item, compartments))

  for at, item in openings {
    title = "{item.kind.name} \"{item.name}\""
    if item.link.from == item.link.to {
      fail Invalid { reason: "{title} has the same place on both sides" }
    }

    if openings[..at].any(earlier => earlier.name == item.name) {
      fail Invalid { reason: "{title} has the name of another opening" }
    }
  }

  listed = listed_cases(entry, compartments, openings)
  ShipFile { ship: Ship { name: entry.name, hull, weight, compartments, openings }, cases: listed }
}

fn WeightEntry.bulk(self, sea_density: Density) -> Bulk {
  Bulk.at(to_point(@at), @tonnes / sea_density)
}

fn to_point(place: Place) -> Point { point(place[0], place[1], place[2]) }

fn Extent.cuboid(self) -> Cuboid {
  Cuboid { low: point(@x[0], @y[0], @z[0]), high: point(@x[1], @y[1], @z[1]) }
}

fn Extent.is_flat(self) -> Bool { [@x, @y, @z].count(range => range[0] == range[1]) == 1 }

fn Extent.hole(self, discharge: F64) -> Hole {
  patch = @cuboid()
  size = patch.size()
  Hole { mouth: patch, area: size.x * size.y + size.y * size.z + size.z * size.x, discharge }
}

fn to_duration(seconds: Seconds) -> Duration {
  Duration.from_float_seconds(seconds) else panic("Seconds is within a Duration's range")
}

fn solid(extents: [Volume], owner: Str) -> Solid {
  boxes = extents.map(extent => extent.cuboid())
  for at, box in boxes {
    if boxes[..at].find_where(earlier => earlier.overlaps(box)) is some(other) {
      fail Invalid { reason: "boxes[{other}] and boxes[{at}] of {owner} overlap" }
    }
  }

  Solid { boxes }
}

fn compartment(entry: CompartmentEntry, hull: Solid, earlier: [Compartment]) -> Compartment {
  title = "compartment \"{entry.name}\""
  if entry.name == sea {
    fail Invalid { reason: "{title} has the name that stands for the sea" }
  }

  space = solid(entry.boxes, title)
  if not space.boxes.all(box => hull.covers(box)) {
    fail Invalid { reason: "{title} sticks out of the hull" }
  }

  for other in earlier {
    if other.name == entry.name { fail Invalid { reason: "{title} is listed twice" } }
    if space.boxes.any(box => other.space.boxes.any(theirs => box.overlaps(theirs))) {
      fail Invalid { reason: "{title} overlaps \"{other.name}\"" }
    }
  }

  room = (space.volume() * entry.permeability * millilitres_per_m3).round()
  capacity = room.to_int(0, 1 << 56) else panic("the range of Metres bounds a volume")

  // Water is counted in millilitres, which would be too coarse for anything smaller.
  if capacity < 1000 { fail Invalid { reason: "{title} holds less than a litre" } }

  // A compartment has one water level, so separate pools would cross-flood at once.
  if not space.holds_one_pool() {
    fail Invalid {
      reason: "{title} would hold separate pools, so enter them as separate compartments",
    }
  }

  Compartment { name: entry.name, space, permeability: entry.permeability, capacity }
}

fn find_compartment(compartments: [Compartment], name: Str, title: Str) -> Size {
  compartments.find_where(candidate => candidate.name == name)
    else fail Invalid { reason: "{title} leads to \"{name}\", which isn't a compartment" }
}

// The named compartment, as the side of an opening whose end has to be in it or on its walls.
fn side_with(compartments: [Compartment], name: Str, end: Cuboid, title: Str) -> Side {
  at = find_compartment(compartments, name, title)
  if not compartments[at].space.covers(end) {
    fail Invalid { reason: "{title} isn't within the walls of \"{name}\"" }
  }

  :compartment(at)
}

fn breach(entry: BreachEntry, compartments: [Compartment]) -> Opening {
  to = side_with(compartments, entry.into, entry.hole.cuboid(), "breach \"{entry.name}\"")
  Opening {
    name: entry.name,
    kind: :breach,
    link: Link { from: :sea, to },
    device: :hole(entry.hole.hole(entry.discharge)),
  }
}

fn door(entry: DoorEntry, hull: Solid, compartments: [Compartment]) -> Opening {
  Opening {
    name: entry.name,
    kind: :door,
    link: Link {
      from: door_side(entry, entry.between.0, hull, compartments),
      to: door_side(entry, entry.between.1, hull, compartments),
    },
    device: :hole(entry.hole.hole(entry.discharge)),
    closes_at: entry.closes_at.map(seconds => to_duration(seconds)),
  }
}

fn door_side(entry: DoorEntry, name: Str, hull: Solid, compartments: [Compartment]) -> Side {
  (title, hole) = ("door \"{entry.name}\"", entry.hole.cuboid())
  if name != sea { return side_with(compartments, name, hole, title) }
  if hull.buries(hole) {
    fail Invalid { reason: "{title} leads to the sea, but isn't in the outside of the hull" }
  }

  :sea
}

// A vent is a pipe from its mouth, in the open air, down to the bottom of its compartment. A level
// pipe would run uphill as the ship leaned, and stay dry with its mouth under water. The file
// doesn't say which box it ends in, so it's taken to be the one that lets the sea in soonest.
fn vent(entry: VentEntry, hull: Solid, compartments: [Compartment]) -> Opening {
  title = "vent \"{entry.name}\""
  at = find_compartment(compartments, entry.into, title)
  mouth = to_point(entry.mouth)
  if hull.covers(Cuboid { low: mouth - 0.001, high: mouth + 0.001 }) {
    fail Invalid { reason: "{title} has its mouth inside the hull" }
  }

  Opening {
    name: entry.name,
    kind: :vent,
    link: Link { from: :sea, to: :compartment(at) },
    device: :hole(Hole {
      mouth: Cuboid.at(mouth),
      far_ends: compartments[at].space.nearest_floors(mouth),
      area: entry.area,
      discharge: entry.discharge,
    }),
  }
}

fn duct(entry: DuctEntry, compartments: [Compartment]) -> Opening {
  title = "duct \"{entry.name}\""
  (mouth, far_end) = (Cuboid.at(to_point(entry.ends.0)), to_point(entry.ends.1))
  Opening {
    name: entry.name,
    kind: :duct,
    link: Link {
      from: side_with(compartments, entry.between.0, mouth, title),
      to: side_with(compartments, entry.between.1, Cuboid.at(far_end), title),
    },
    device: :hole(Hole {
      mouth,
      far_ends: [far_end],
      area: entry.area,
      discharge: entry.discharge,
    }),
  }
}

fn pump(entry: PumpEntry, compartments: [Compartment]) -> Opening {
  intake = to_point(entry.intake)
  from = side_with(compartments, entry.drains, Cuboid.at(intake), "pump \"{entry.name}\"")
  Opening {
    name: entry.name,
    kind: :pump,
    link: Link { from, to: :sea },
    device: :pump(Pump { intake, rate: entry.m3_per_hour / 3600 }),
    opens_at: to_duration(entry.starts_at),
  }
}

fn listed_cases(entry: ShipEntry, compartments: [Compartment], openings: [Opening]) -> List<Case> {
  var damages = List<Damage>(), loadings = List<Loading>()
  if entry.damages is some(entries) {
    damages = entries.map(item => damage(item, openings))
    for item in entry.breaches {
      if not damages.any(listed => listed.breaches.has(item.name)) {
        fail Invalid { reason: "breach \"{item.name}\" isn't in any damage" }
      }
    }
  }

  if entry.loadings is some(entries) {
    loadings = entries.map(item => loading(item, entry.sea_density, compartments))
  }

  listed = cases.of(damages, loadings)
  var names = Set<Text>()
  for case in listed {
    if names.has(case.name) {
      fail Invalid { reason: "two cases are named \"{case.name}\"" }
    }

    names.add(case.name)
  }

  listed
}

fn damage(entry: DamageEntry, openings: [Opening]) -> Damage {
  title = "damage \"{entry.name}\""
  Damage {
    name: entry.name,
    breaches: names_of(:breach, entry.breaches, openings, title),
    stuck_open: names_of(:door, entry.stuck_open, openings, title),
    failed_pumps: names_of(:pump, entry.failed_pumps, openings, title),
  }
}

// One of a damage's lists, which has to name openings of this kind, each just once.
fn names_of(kind: Kind, names: [Name], openings: [Opening], title: Str) -> List<Text> {
  var checked = List<Text>()
  for name in names {
    if not openings.any(item => item.name == name and item.kind == kind) {
      fail Invalid { reason: "{title} lists \"{name}\", which isn't a {kind.name}" }
    }

    if checked.has(name) { fail Invalid { reason: "{title} lists \"{name}\" twice" } }
    checked.push(name)
  }

  checked
}

fn loading(entry: LoadingEntry, sea_density: Density, compartments: [Compartment]) -> Loading {
  Loading {
    name: entry.name,
    weights: entry.weights.map(item => item.bulk(sea_density)),
    ballast: ballast_of(entry, compartments),
  }
}

const least_ballast = 0.001  // cubic metres

fn ballast_of(entry: LoadingEntry, compartments: [Compartment]) -> List<Ballast> {
  // No tank is given twice, or given less than a litre or more than it holds.
  claim if succeeds {
    every at, item in result {
      item.tank < compartments.size
        and 1000 <= item.amount <= compartments[item.tank].capacity
        and every earlier in result[..at] { earlier.tank != item.tank }
    }
  }

  var checked = List<Ballast>()
  for item in entry.ballast {
    title = "loading \"{entry.name}\" has ballast in \"{item.tank}\""
    tank = compartments.find_where(candidate => candidate.name == item.tank)
      else fail Invalid { reason: "{title}, which isn't a compartment" }
    if checked.any(earlier => earlier.tank == tank) { fail Invalid { reason: "{title} twice" } }

    capacity = compartments[tank].capacity
    rounded = (item.m3 * millilitres_per_m3).round().to_int(1000, capacity)
    if item.m3 >= least_ballast and rounded is some(amount) {
      checked.push(Ballast { tank, amount })
    } else {
      fail Invalid {
        reason: "{title}, whose m3 must be from {least_ballast} to the {cubic_metres(capacity)} that it holds",
      }
    }
  }

  checked
}
