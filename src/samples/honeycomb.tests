// A ship of many compartments, for the tests that generate her openings.
import ../geometry { Bulk, Cuboid, Point, Solid, point }
import ../ledger { Link, Side }
import ../opening { Device, Hole, Kind, Opening, Pump }
import ../ship { Compartment, Ship }
import ./drawing { Tenths }

// A barge of 60 × 18 × 12 m with 18 compartments, three along, three across and two high. It has
// these openings, and a centre of gravity this many metres above the keel.
pub fn honeycomb(fittings: [Fitting], gravity_height: F64 = 6.0) -> Ship {
  var ship = Ship {
    name: "Honeycomb",
    hull: Solid { boxes: [Cuboid { low: point(0.0, -9.0, 0.0), high: point(60.0, 9.0, 12.0) }] },
    weight: Bulk.at(point(30.0, 0.0, gravity_height), 5400.0),
    compartments: [],
    openings: fittings.map(fitting => fitting.opening()),
  }

  for at in 0..18 {
    space = Solid { boxes: [cell_box(at)] }
    capacity = if at < 9 { 180_000_000 } else { 900_000_000 }
    ship.compartments.push(Compartment { name: "cell {at}", space, permeability: 0.75, capacity })
  }

  ship
}

pub type Cell = Int where 0 <= it < 18

// An opening in a cell. `reach` is how far up its wall it is, and its area is 10 ^ (scale / 2 - 3).
// A breach with some `breadth` comes to a point as the ship leans.
pub data Fitting {
  kind: Kind,
  cell: Cell,
  other: Cell,
  reach: Tenths,
  scale: Tenths,
  breadth: Tenths = 0,
}

fn cell_box(at: Int) -> Cuboid {
  low = point(F64(at / 3 % 3) * 20, F64(at % 3) * 6 - 9, if at < 9 { 0.0 } else { 2.0 })
  Cuboid { low, high: low + point(20.0, 6.0, if at < 9 { 2.0 } else { 10.0 }) }
}

fn Fitting.opening(self) -> Opening {
  other = if @other == @cell { (@cell + 1) % 18 } else { @other }
  (own, theirs) = (@spot(@cell), @spot(other))
  (here, there) = (Side.compartment(@cell), Side.compartment(other))
  area = 10.0.pow(F64(@scale) / 2 - 3)
  tall = Cuboid { low: own.low, high: point(own.low.x, own.low.y, cell_box(@cell).high.z) }
  patch = Cuboid { ..tall, high: tall.high + point(0.0, F64(@breadth) * 0.4, 0.0) }
  outside = Cuboid.at(point(own.low.x, 9.0.copysign(own.low.y), 5.0 + F64(@reach) / 2))
  (link, mouth, far_ends): (Link, Cuboid, List<Point>) = match @kind {
    :breach => (Link { from: :sea, to: here }, patch, [])
    :door => (Link { from: here, to: there }, tall, [theirs.low])
    :vent => (Link { from: :sea, to: here }, outside, [own.low])
    :duct => (Link { from: here, to: there }, own, [theirs.low])
    :pump => (Link { from: here, to: :sea }, own, [])
  }

  device: Device = if @kind == :pump {
    :pump(Pump { intake: own.low, rate: area })
  } else {
    :hole(Hole { mouth, far_ends, area, discharge: 0.6 })
  }

  Opening { name: "{@kind.name} of {@cell}", kind: @kind, link, device }
}

fn Fitting.spot(self, cell: Int) -> Cuboid {
  box = cell_box(cell)
  Cuboid.at(box.low + box.size() * point(0.5, 0.25, F64(@reach) / 10))
}
