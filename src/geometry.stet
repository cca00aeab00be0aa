// Boxes in the ship's own axes, and the part of them that lies under a water surface.
// Lengths are in metres: x runs forward, y to port and z up.
import vectors { Axis, Vec3 }
import ./roots { Sample }

pub type Point = Vec3<F64>

pub fn point(x: F64, y: F64, z: F64) -> Point { Vec3 { x, y, z } }

const axes: [Axis; 3] = [0, 1, 2]

// A range of heights, or of positions along one axis.
pub data Span { low: F64, high: F64 }

pub fn Span.length(self) -> F64 { @high - @low }

// A box that is square to the ship's axes. It may be flat, as a door is, or a single point.
pub data Cuboid { low: Point, high: Point }

pub fn Cuboid.at(place: Point) -> Cuboid { Cuboid { low: place, high: place } }

pub fn Cuboid.size(self) -> Point { @high - @low }

pub fn Cuboid.volume(self) -> F64 {
  size = @size()
  size.x * size.y * size.z
}

// The heights of the lowest and highest corners, where `up` is the unit vector that points at the
// sky.
pub fn Cuboid.heights(self, up: Point) -> Span {
  (a, b) = (@low * up, @high * up)
  (least, most) = (a.min(b), a.max(b))
  Span { low: least.x + least.y + least.z, high: most.x + most.y + most.z }
}

// Whether `other` has some of this box's volume in it, or some of its area if this one is flat.
pub fn Cuboid.overlaps(self, other: Cuboid) -> Bool {
  axes.all(axis => {
    (own, theirs) = (@along(axis), other.along(axis))
    if own.low == own.high { return theirs.low <= own.low <= theirs.high }
    own.low < theirs.high and theirs.low < own.high
  })
}

// Whether two boxes meet over some area, and not just at an edge or a corner.
fn Cuboid.shares_face(self, other: Cuboid) -> Bool {
  common = Cuboid { low: @low.max(other.low), high: @high.min(other.high) }
  lengths = axes.map(axis => common.along(axis).length())
  lengths.count(length => length > 0.0) == 2 and lengths.any(length => length == 0.0)
}

fn Cuboid.along(self, axis: Axis) -> Span {
  Span { low: @low.component(axis), high: @high.component(axis) }
}

// The pieces that are left when `other` is cut away. It only compares, so nothing is rounded.
fn Cuboid.without(self, other: Cuboid) -> List<Cuboid> {
  if not @overlaps(other) { return [self] }
  var pieces = List<Cuboid>(), rest = copy self
  for axis in axes {
    (own, cut) = (@along(axis), other.along(axis))
    if own.low < cut.low {
      pieces.push(Cuboid { ..rest, high: moved(rest.high, axis, cut.low) })
      rest.low = moved(rest.low, axis, cut.low)
    }

    if cut.high < own.high {
      pieces.push(Cuboid { ..rest, low: moved(rest.low, axis, cut.high) })
      rest.high = moved(rest.high, axis, cut.high)
    }
  }

  pieces
}

fn moved(place: Point, axis: Axis, to: F64) -> Point {
  match axis {
    0 => point(to, place.y, place.z)
    1 => point(place.x, to, place.z)
    2 => point(place.x, place.y, to)
  }
}

// A volume and its first moment, which is the volume times its centre. Those of parts add up.
pub data Bulk { volume: F64, moment: Point }

pub Bulk is vector

pub fn Bulk.zero() -> Bulk { Bulk { volume: 0.0, moment: Vec3.zero() } }

pub fn Bulk.at(centre: Point, volume: F64) -> Bulk { Bulk { volume, moment: centre * volume } }

pub fn Bulk.centre(self) -> Point { @moment / @volume }

// The part of the box whose height along `up` is below `level`.
pub fn Cuboid.below(self, up: Point, level: F64) -> Bulk {
  heights = @heights(up)
  if level <= heights.low { return Bulk.zero() }
  if level >= heights.high { return Bulk.at((@low + @high) / 2, @volume()) }

  // Seen from its lowest corner and scaled, the box is a unit cube that rises along every edge.
  corner = point(
    if up.x < 0.0 { @high.x } else { @low.x },
    if up.y < 0.0 { @high.y } else { @low.y },
    if up.z < 0.0 { @high.z } else { @low.z },
  )

  edges = @low + @high - corner * 2
  part = cube_below((@size() * up).abs(), level - heights.low)
  Bulk { volume: part.volume, moment: corner * part.volume + edges * part.moment } * @volume()
}

// Two-point Gauss quadrature samples this far from the middle of an interval of length 1.
const gauss_offset = 0.5 / 3.0.sqrt()

// The part of the unit cube where rise · p <= depth.
//
// The usual formula, a signed sum over the corners, divides by each rise and so loses all its
// digits for a ship that is nearly upright. This adds up slices across x instead. Between the
// places where the surface passes a corner, a slice's moments are cubics in x, so two samples are
// exact.
fn cube_below(rise: Point, depth: F64) -> Bulk {
  if rise.x + rise.y < depth < rise.z { return wall_sided_below(rise, depth) }
  if rise.x == 0.0 { return slice_below(0.5, rise, depth) }
  var total = Bulk.zero(), start = 0.0
  for corner in [rise.y + rise.z, max(rise.y, rise.z), min(rise.y, rise.z), 0.0] {
    end = min((depth - corner) / rise.x, 1.0)
    if end <= start { continue }
    width = end - start
    for offset in [0.5 - gauss_offset, 0.5 + gauss_offset] {
      x = start + width * offset
      total += slice_below(x, rise, depth - rise.x * x) * (width / 2)
    }

    start = end
  }

  total
}

// The same, if the surface covers the whole floor and reaches none of the ceiling.
fn wall_sided_below(rise: Point, depth: F64) -> Bulk {
  (along, across) = (rise.x / rise.z, rise.y / rise.z)
  mean = depth / rise.z - (along + across) / 2
  mean_square = mean * mean + (along * along + across * across) / 12
  Bulk { volume: mean, moment: point(mean - along / 6, mean - across / 6, mean_square) / 2 }
}

// The area and moment of the part of the unit square at x where rise.y * y + rise.z * z <= depth.
fn slice_below(x: F64, rise: Point, depth: F64) -> Bulk {
  whole = Bulk.at(point(x, 0.5, 0.5), 1.0)
  dry_depth = rise.y + rise.z - depth
  if depth <= 0.0 { return Bulk.zero() }
  if dry_depth <= 0.0 { return whole }
  if depth < min(rise.y, rise.z) {
    (y, z) = (depth / rise.y, depth / rise.z)
    return Bulk.at(point(x, y / 3, z / 3), y * z / 2)
  }

  if dry_depth < min(rise.y, rise.z) {
    (y, z) = (dry_depth / rise.y, dry_depth / rise.z)
    return whole - Bulk.at(point(x, 1.0 - y / 3, 1.0 - z / 3), y * z / 2)
  }

  // What's left is a trapezium, whose parallel sides run along the steeper axis.
  steep = max(rise.y, rise.z)
  (near, far) = (depth / steep, (depth - min(rise.y, rise.z)) / steep)
  area = (near + far) / 2
  along = (near * near + near * far + far * far) / 6
  across = (near + 2 * far) / 6
  moment = if rise.z >= rise.y {
    point(x * area, across, along)
  } else {
    point(x * area, along, across)
  }

  Bulk { volume: area, moment }
}

// A hull or a compartment: one or more boxes that don't overlap.
pub data Solid { boxes: List<Cuboid> }

pub fn Solid.volume(self) -> F64 { @boxes.sum(box => box.volume()) }

pub fn Solid.heights(self, up: Point) -> Span {
  var span = Span { low: F64.infinity(), high: -F64.infinity() }
  for box in @boxes {
    heights = box.heights(up)
    span = Span { low: min(span.low, heights.low), high: max(span.high, heights.high) }
  }

  span
}

pub fn Solid.below(self, up: Point, level: F64) -> Bulk {
  var total = Bulk.zero()
  for box in @boxes { total += box.below(up, level) }
  total
}

// The level with this volume under it. That's the solid's bottom for none, and its top for all or
// more.
pub fn Solid.level_of(self, up: Point, volume: F64) -> F64 {
  heights = @heights(up)
  spare = @volume() - volume
  if volume <= 0.0 { return heights.low }
  if spare <= 0.0 { return heights.high }

  var low = Sample { x: heights.low, y: -volume }, high = Sample { x: heights.high, y: spare }
  guess = @wall_sided_level(up, volume)
  if low.x < guess < high.x {
    tried = Sample { x: guess, y: @below(up, guess).volume - volume }
    if tried.y < 0.0 { low = tried } else { high = tried }
  }

  roots.between(low, high, volume * 1e-13, level => @below(up, level).volume - volume)
}

// The level with this volume under it, if that covers every floor and reaches no ceiling. It
// usually does, and then there's nothing to search for.
fn Solid.wall_sided_level(self, up: Point, volume: F64) -> F64 {
  var floors = Bulk.zero()
  for box in @boxes {
    size = box.size()
    floors += Bulk.at(box.low + point(size.x, size.y, 0.0) / 2, size.x * size.y)
  }

  floors.centre().dot(up) + volume / floors.volume * up.z
}

// Whether every point of `part`, which may be flat, is inside the solid or on its surface.
pub fn Solid.covers(self, part: Cuboid) -> Bool {
  var uncovered: List<Cuboid> = [part]
  for box in @boxes { uncovered = uncovered.flat_map(piece => piece.without(box)) }
  uncovered.is_empty()
}

// Whether any area of a flat `patch` has the solid on both sides, as it does at a joint of two
// boxes.
pub fn Solid.buries(self, patch: Cuboid) -> Bool {
  across = axes.first_where(axis => patch.along(axis).length() == 0.0) else panic("a patch is flat")
  wall = patch.along(across).low
  touching = @boxes.filter(box => patch.overlaps(box))
  touching.any(behind => {
    part = Cuboid { low: patch.low.max(behind.low), high: patch.high.min(behind.high) }
    behind.along(across).low < wall
      and touching.any(ahead => ahead.along(across).high > wall and part.overlaps(ahead))
  })
}

// Whether water in the upright solid would be one pool at every level. As it rises to each floor,
// the boxes that start there have to join the pool, directly or through one another.
pub fn Solid.holds_one_pool(self) -> Bool {
  var pool = List<Cuboid>()
  rising = @boxes.sorted_by(box => box.low.z)
  for layer in rising.chunks_by(box => box.low.z) {
    var apart = copy layer, at = 0
    if pool.is_empty() { pool.push(apart.remove(0)) }
    while at < pool.size {
      wet = copy pool[at]
      pool += apart.filter(box => box.shares_face(wet))
      apart.retain(box => not box.shares_face(wet))
      at += 1
    }

    if not apart.is_empty() { return false }
  }

  true
}

// The point on the floor of each box that is nearest to `place`.
pub fn Solid.nearest_floors(self, place: Point) -> List<Point> {
  @boxes.map(box => moved(place.max(box.low).min(box.high), 2, box.low.z))
}
