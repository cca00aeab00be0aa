// Finds the depth, heel and trim at which a ship floats with the water that she has in her.
import ./geometry { Bulk, Point, Solid, point }
import ./roots { Sample }

// Angles are in radians. Heel is positive with the starboard side down, and trim with the bow down.
pub data Attitude { heel: F64 = 0.0, trim: F64 = 0.0 }

// The direction of the sky in the ship's axes. A point's height is its dot product with this.
pub fn Attitude.up(self) -> Point {
  point(-@trim.sin(), @trim.cos() * @heel.sin(), @trim.cos() * @heel.cos())
}

// The two level directions, in the ship's axes.
fn Attitude.to_starboard(self) -> Point { point(0.0, -@heel.cos(), @heel.sin()) }

fn Attitude.ahead(self) -> Point {
  point(@trim.cos(), @trim.sin() * @heel.sin(), @trim.sin() * @heel.cos())
}

pub data Position { attitude: Attitude, sea_level: F64 }

// How far the sea is above a point of the ship. It's negative for a point in the air.
pub fn Position.depth_of(self, place: Point) -> F64 { @sea_level - place.dot(@attitude.up()) }

// Water in a compartment, which runs to the low side. It takes up `permeability` of the space that
// it covers, and the rest is structure and cargo.
pub data Pool { space: read Solid, permeability: F64, volume: F64 }

// A side of the ship, with the sign of a heel that puts it down. The reports call it a side, but in
// the code a Side belongs to an opening.
pub table Flank | sign: F64 {
  starboard     | 1.0
  port          | -1.0
}

pub table Flank.opposite(self) -> Flank {
  :starboard => :port
  :port      => :starboard
}

// `weight` is the volume of sea water that weighs as much as the dry ship, at her centre of
// gravity. She goes over to `lolls_to` if she is unstable with nothing to choose between the sides.
pub data Load { hull: read Solid, weight: Bulk, pools: List<Pool>, lolls_to: Flank = :starboard }

pub type Loss = sinks | capsizes | plunges

const capsizing_heel = 90.0.to_radians()
const plunging_trim = 60.0.to_radians()

// Returns the first stable balance that the ship comes to when she is let go at `start`. Fails with
// a Loss if there's none.
pub fn Load.balance(self, start: Attitude) -> Position {
  if @displacement() >= @hull.volume() { fail Loss.sinks }

  var trim = start.trim
  heel = settle(start.heel, @lolls_to.sign, capsizing_heel, :capsizes, angle => {
    trim = @free_trim(Attitude { heel: angle, trim })
    @heeling_lever(Attitude { heel: angle, trim })
  })

  attitude = Attitude { heel, trim: @free_trim(Attitude { heel, trim }) }
  Position { attitude, sea_level: @hull.level_of(attitude.up(), @displacement()) }
}

// How far she is from floating at a position, in metres: the levers that would take off some heel
// and some trim, and how much too deep she lies. In a stable balance each grows with its own cause.
pub fn Load.misfit(self, position: Position) -> Point {
  Position { attitude, sea_level } = position
  imbalance = @imbalance(attitude.up())
  point(
    -imbalance.dot(attitude.to_starboard()),
    -imbalance.dot(attitude.ahead()),
    sea_level - @hull.level_of(attitude.up(), @displacement()),
  )
}

fn Load.displacement(self) -> F64 { @weight.volume + @pools.sum(pool => pool.volume) }

// The trim at which the ship settles if her heel is held.
fn Load.free_trim(self, start: Attitude) -> F64 {
  settle(start.trim, 1.0, plunging_trim, :plunges, trim => {
    @trimming_lever(Attitude { ..start, trim })
  })
}

// How far the centre of gravity is to starboard of the centre of buoyancy, measured level.
fn Load.heeling_lever(self, attitude: Attitude) -> F64 {
  @imbalance(attitude.up()).dot(attitude.to_starboard())
}

// How far the centre of gravity is ahead of the centre of buoyancy, measured level.
fn Load.trimming_lever(self, attitude: Attitude) -> F64 {
  @imbalance(attitude.up()).dot(attitude.ahead())
}

// From the centre of buoyancy to the centre of gravity, when the ship displaces her own weight.
fn Load.imbalance(self, up: Point) -> Point {
  var weight = copy @weight
  for pool in @pools {
    level = pool.space.level_of(up, pool.volume / pool.permeability)
    weight += pool.space.below(up, level) * pool.permeability
  }

  weight.centre() - @hull.below(up, @hull.level_of(up, weight.volume)).centre()
}

const negligible_lever = 1e-9  // metres
const first_stride = 0.01.to_radians()
const longest_stride = 0.25.to_radians()

// Follows an angle the way that its lever turns it, until the lever turns it back.
//
// Newton's method would be quicker, but it's just as happy with a balance that's unstable, such as
// a top-heavy ship standing upright. Here even a ship with no lever is nudged, the way of
// `nudge`, which is 1 or -1, and stays put only if she resists.
fn settle(start: F64, nudge: F64, limit: F64, loss: Loss, lever: fn(F64) -> F64 fails Loss) -> F64 {
  var here = Sample { x: start, y: lever(start) }, stride = first_stride
  direction = if here.y * nudge < -negligible_lever { -nudge } else { nudge }
  loop {
    angle = here.x + direction * stride
    if angle.abs() >= limit { fail loss }
    next = Sample { x: angle, y: lever(angle) }
    if next.y * direction < 0.0 { return roots.between(here, next, negligible_lever, lever) }
    here = next
    stride = min(stride * 2, longest_stride)
  }
}
