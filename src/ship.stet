// A ship as the simulation sees her, once her file has been read and checked.
import ./balance { Attitude, Flank, Load, Pool, Position }
import ./geometry { Bulk, Solid, point }
import ./ledger { Millilitres }
import ./opening { Opening }

pub data Ship {
  name: Text,
  hull: Solid,
  weight: Bulk,  // as the volume of sea water that weighs the same
  compartments: List<Compartment>,
  openings: List<Opening>,
  offset: Offset = Offset {},
}

// How far to one side of `weight` her centre of gravity is taken to be.
pub data Offset { flank: Flank = :starboard, millimetres: F64 = 0.0 }

pub data Compartment {
  name: Text,
  space: Solid,
  permeability: F64,
  capacity: Millilitres,
  ballast: Millilitres = 0,  // the water that it holds when a run starts
}

pub const millilitres_per_m3 = 1e6

pub fn cubic_metres(amount: Int) -> F64 { F64(amount) / millilitres_per_m3 }

// No ship is loaded exactly as drawn. One that was could stay balanced on a knife's edge, where the
// least lean would send more water to the low side. So her centre of gravity is moved to one side
// by her offset, and this many metres forward. That's uneven so that no file is likely to undo it.
const forward_nudge = 7.3e-6

pub fn Ship.off_centre(self, flank: Flank, millimetres: F64) -> Ship {
  Ship { ..self, offset: Offset { flank, millimetres } }
}

pub fn Ship.weight_as_loaded(self) -> Bulk {
  misloading = point(forward_nudge, -@offset.flank.sign * @offset.millimetres / 1000, 0.0)
  Bulk.at(@weight.centre() + misloading, @weight.volume)
}

// The water in each compartment when a run starts.
pub fn Ship.ballast(self) -> List<Millilitres> {
  @compartments.map(compartment => compartment.ballast)
}

// Where the ship floats with this much water in each compartment, if she's let go at `start`.
pub fn Ship.float(self, water: [Millilitres], start: Attitude) -> Position {
  require water.size == @compartments.size

  @load(water.map(held => cubic_metres(held))).balance(start)
}

// The ship with this many cubic metres in each compartment.
pub fn Ship.load(self, volumes: [F64]) -> Load {
  var pools = List<Pool>()
  for at, compartment in @compartments {
    if volumes[at] <= 0.0 { continue }
    pools.push(Pool {
      space: compartment.space,
      permeability: compartment.permeability,
      volume: volumes[at],
    })
  }

  // A file can undo the offset exactly, and even then she has to be tried on that side.
  Load { hull: @hull, weight: @weight_as_loaded(), pools, lolls_to: @offset.flank }
}

// The depth of the keel amidships: the middle of the hull's length and breadth, at its lowest z.
pub fn Ship.draft(self, position: Position) -> F64 {
  (x, y, z) = (
    @hull.heights(point(1.0, 0.0, 0.0)),
    @hull.heights(point(0.0, 1.0, 0.0)),
    @hull.heights(point(0.0, 0.0, 1.0)),
  )

  position.depth_of(point((x.low + x.high) / 2, (y.low + y.high) / 2, z.low))
}
