const box = Cuboid { low: point(-2.0, 1.0, 0.0), high: point(8.0, 5.0, 3.0) }

// Includes slopes that are zero and nearly zero, where a formula that divides by them breaks down.
table Slope  | value: F64 {
  steep_down | -3.0
  down       | -0.4
  tiny_down  | -1e-13
  flat       | 0.0
  tiny_up    | 1e-9
  gentle     | 0.05
  even       | 1.0
}

type Percent = Int where 0 <= it <= 100

// Stands a thin column on each cell of a grid, and fills it exactly up to the surface.
fn by_columns(up: Point, level: F64) -> Bulk {
  cells = 200
  var total = Bulk.zero()
  for i in 0..cells {
    for j in 0..cells {
      x = -2.0 + 10.0 * (F64(i) + 0.5) / F64(cells)
      y = 1.0 + 4.0 * (F64(j) + 0.5) / F64(cells)
      surface = ((level - up.x * x - up.y * y) / up.z).clamp(0.0, 3.0)
      (bottom, top) = if up.z > 0.0 { (0.0, surface) } else { (surface, 3.0) }
      total += Bulk.at(point(x, y, (bottom + top) / 2), (top - bottom) * 40.0 / F64(cells * cells))
    }
  }

  total
}

test "the part under a surface matches a sum of columns" (
  x: Slope,
  y: Slope,
  is_inverted: Bool,
  filled: Percent,
) {
  up = point(x.value, y.value, if is_inverted { -1.0 } else { 1.0 }).normalize_or_zero()
  heights = box.heights(up)
  level = heights.low + heights.length() * F64(filled) / 100
  error = box.below(up, level) - by_columns(up, level)
  expect error.volume.abs() < 0.01
  expect error.moment.length() < 0.08
}

test "the parts above and below a surface make up the box" (
  x: Slope,
  y: Slope,
  z: Slope,
  filled: Percent,
) {
  up = point(x.value, y.value, z.value).normalize() else return
  heights = box.heights(up)
  level = heights.low + heights.length() * F64(filled) / 100
  both = box.below(up, level) + box.below(-up, -level)
  expect (both.volume - 120.0).abs() < 1e-10
  expect (both.centre() - point(3.0, 3.0, 1.5)).length() < 1e-10
}

test "a corner under water is a tetrahedron" {
  part = box.below(point(1.0, 1.0, 1.0), 1.0)
  expect (part.volume - 8.0 / 6).abs() < 1e-12
  expect (part.centre() - point(-1.5, 1.5, 0.5)).length() < 1e-12
}

test "a solid adds up its boxes" {
  solid = Solid { boxes: [box, Cuboid { low: point(0.0, 1.0, 3.0), high: point(1.0, 2.0, 7.0) }] }
  up = point(0.0, 0.0, 1.0)
  expect solid.volume() == 124.0
  expect solid.heights(up) == Span { low: 0.0, high: 7.0 }
  expect solid.below(up, 5.0).volume == 122.0
}

test "a level has the volume that was asked for under it" (y: Slope, z: Slope, filled: Percent) {
  solid = Solid { boxes: [box, Cuboid { low: point(0.0, 1.0, 9.0), high: point(1.0, 2.0, 13.0) }] }
  up = point(0.01, y.value, z.value).normalize_or_zero()
  volume = 1.24 * F64(filled)
  expect (solid.below(up, solid.level_of(up, volume)).volume - volume).abs() < 1e-9
}

type Grid = Int where 0 <= it <= 3

fn on_grid(a: [Grid; 3], b: [Grid; 3]) -> Cuboid {
  (p, q) = (point(F64(a[0]), F64(a[1]), F64(a[2])), point(F64(b[0]), F64(b[1]), F64(b[2])))
  Cuboid { low: p.min(q), high: p.max(q) }
}

fn Cuboid.has(self, place: Point) -> Bool { place.max(@low).min(@high) == place }

test "a solid covers a box exactly if it has all of its points" (
  corners: [([Grid; 3], [Grid; 3])],
  a: [Grid; 3],
  b: [Grid; 3],
) {
  solid = Solid { boxes: corners.map(((p, q)) => on_grid(p, q)) }
  part = on_grid(a, b)
  var has_all = true
  for i in 0..343 {
    place = point(F64(i % 7), F64(i / 7 % 7), F64(i / 49)) / 2
    if part.has(place) and not solid.boxes.any(cover => cover.has(place)) { has_all = false }
  }

  expect solid.covers(part) == has_all
}

test "boxes that only touch don't overlap, and together cover what neither does alone" {
  (left, right) = (on_grid([0, 0, 0], [1, 3, 3]), on_grid([1, 0, 0], [3, 3, 2]))
  expect not left.overlaps(right)
  expect Solid { boxes: [left, right] }.covers(on_grid([0, 1, 1], [2, 2, 2]))
  expect not Solid { boxes: [left, right] }.covers(on_grid([0, 1, 1], [2, 2, 3]))
}

test "a patch is buried only where the solid is on both sides of the same part of it" {
  (behind, patch) = (on_grid([0, 0, 0], [1, 2, 3]), on_grid([1, 0, 0], [1, 3, 3]))
  expect Solid { boxes: [behind, on_grid([1, 1, 0], [2, 3, 3])] }.buries(patch)
  expect not Solid { boxes: [behind, on_grid([1, 2, 0], [2, 3, 3])] }.buries(patch)
}

test "a floor at -0 is level with one at 0" {
  low = Cuboid { low: point(0.0, 0.0, -0.0), high: point(1.0, 1.0, 1.0) }
  far = Cuboid { low: point(2.0, 0.0, -0.0), high: point(3.0, 1.0, 1.0) }
  expect Solid { boxes: [low, on_grid([1, 0, 0], [2, 1, 1]), far] }.holds_one_pool()
}
