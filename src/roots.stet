// Finds where a continuous function of one number crosses zero.

// A function's value y at x.
pub data Sample { x: F64, y: F64 }

// Returns an x between the two samples where |f(x)| <= tolerance, or else as near to the crossing
// as floats can get.
//
// This is Chandrupatla's method, which interpolates where f looks smooth and bisects elsewhere. The
// curves here have kinks, wherever a corner or a sill meets the water.
pub fn between<E>(first: Sample, second: Sample, tolerance: F64, f: fn(F64) -> F64 fails E) -> F64 {
  if first.y.abs() <= tolerance { return first.x }
  if second.y.abs() <= tolerance { return second.x }
  if (first.y < 0.0) == (second.y < 0.0) { panic("the samples are on the same side of zero") }

  var newest = first, opposite = second, share = first.y / (first.y - second.y)
  loop {
    width = opposite.x - newest.x
    margin = 2 * F64.epsilon() * max(1.0, max(newest.x.abs(), opposite.x.abs())) / width.abs()
    if not (margin < 0.5) {
      return if newest.y.abs() < opposite.y.abs() { newest.x } else { opposite.x }
    }

    x = newest.x + width * share.clamp(margin, 1.0 - margin)
    sample = Sample { x, y: f(x) }
    if sample.y.abs() <= tolerance { return x }

    var dropped = copy newest
    if (sample.y < 0.0) != (newest.y < 0.0) { swap(edit dropped, edit opposite) }
    newest = sample
    share = next_share(newest, opposite, dropped)
  }
}

// How far from a toward b to sample next. The crossing is between them, and c is beyond a.
fn next_share(a: Sample, b: Sample, c: Sample) -> F64 {
  run = (a.x - b.x) / (c.x - b.x)
  rise = (a.y - b.y) / (c.y - b.y)
  is_smooth = rise * rise < run and (1.0 - rise) * (1.0 - rise) < 1.0 - run
  if not is_smooth { return 0.5 }
  a.y / (b.y - a.y) * c.y / (b.y - c.y)
    + (c.x - a.x) / (b.x - a.x) * a.y / (c.y - a.y) * b.y / (c.y - b.y)
}

test "a smooth crossing takes few samples" {
  var samples = 0
  root = between(Sample { x: 0.0, y: -2.0 }, Sample { x: 2.0, y: 2.0 }, 1e-12, x => {
    samples += 1
    x * x - 2.0
  })

  expect (root - 2.0.sqrt()).abs() < 1e-12
  expect samples <= 8
}

test "a crossing is found beside a flat stretch, or at a jump" {
  (left, right) = (Sample { x: -50.0, y: -1.0 }, Sample { x: 4.0, y: 999.0 })
  expect (between(left, right, 1e-9, x => max(x - 3.0, 0.0) * 1000 - 1.0) - 3.001).abs() < 1e-11
  expect (between(right, left, 0.0, x => if x < 3.0 { -1.0 } else { 999.0 }) - 3.0).abs() < 1e-14
}
