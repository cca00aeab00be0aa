// A ship as the simulation sees her, once her file has been read and checked.
import ./balance { Attitude, Load, Pool, Position }
import ./geometry { Bulk, Solid, point }
import ./ledger { Millilitres }
import ./opening { Opening }

pub data Ship {
  name: Text,
  hull: Solid,
  weight: Bulk,  // as the volume of sea water that weighs the same
  compartments: List<Compartment>,
  openings: List<Opening>,
}

pub data Compartment { name: Text, space: Solid, permeability: F64, capacity: Millilitres }

pub const millilitres_per_m3 = 1e6

pub fn cubic_metres(amount: Int) -> F64 { F64(amount) / millilitres_per_m3 }

// No ship is loaded exactly as drawn. One that was could stay balanced on a knife's edge, where the
// least lean would send more water to the low side. So her centre of gravity is moved this many
// metres, forward and to starboard. The numbers are uneven so that no file is likely to undo them.
const misloading = point(7.3e-6, -9.7e-6, 0.0)

pub fn Ship.weight_as_loaded(self) -> Bulk {
  Bulk.at(@weight.centre() + misloading, @weight.volume)
}

// Where the ship floats with this much water in each compartment, if she's let go at `start`.
pub fn Ship.float(self, water: [Millilitres], start: Attitude) -> Position {
  require water.size == @compartments.size

  var pools = List<Pool>()
  for at, compartment in @compartments {
    if water[at] == 0 { continue }
    pools.push(Pool {
      space: compartment.space,
      permeability: compartment.permeability,
      volume: cubic_metres(water[at]),
    })
  }

  Load { hull: @hull, weight: @weight_as_loaded(), pools }.balance(start)
}

// The depth of the keel amidships: the middle of the hull's length and breadth, at its lowest z.
pub fn Ship.draft(self, position: Position) -> F64 {
  (x, y, z) = (
    @hull.heights(point(1.0, 0.0, 0.0)),
    @hull.heights(point(0.0, 1.0, 0.0)),
    @hull.heights(point(0.0, 0.0, 1.0)),
  )

  position.depth_of(point((x.low + x.high) / 2, (y.low + y.high) / 2, z.low))
}
