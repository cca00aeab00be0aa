// Checks the whole simulation against a plain model of one barge's cross-section. It shares no code
// or methods with the program, or with any_ship_model.tests.
//
// The model is the sample barge with her gash and her duct, which can't trim. It cuts
// cross-sections as polygons, bisects for every level and for the heel, and takes short steps of
// forward Euler.
import ./balance { Flank }
import ./flooding { flood }
import ./samples/drawing { Duct }
import ./samples/long_barges { barge, duct, gash }
import ./settings { Settings }

data Section { left: F64, right: F64 }  // in y, from the keel to the deck at 12 m

const hull = Section { left: -10.0, right: 10.0 }
const starboard = Section { left: -10.0, right: -6.0 }
const port = Section { left: 6.0, right: 10.0 }

fn height(y: F64, z: F64, heel: F64) -> F64 { y * heel.sin() + z * heel.cos() }

// The area under a level, and its moment about the keel toward the low side.
fn Section.under(self, heel: F64, level: F64) -> (F64, F64) {
  (sin, cos) = (heel.sin(), heel.cos())
  corners = [(@left, 0.0), (@right, 0.0), (@right, 12.0), (@left, 12.0)].map(
    ((y, z)) => (y * cos - z * sin, y * sin + z * cos - level)
  )

  // With heights taken from the surface, the cut adds nothing to the integrals around the edge.
  var area = 0.0, moment = 0.0
  for at, corner in corners {
    var a = corner, b = corners[(at + 1) % 4]
    if a.1 >= 0.0 and b.1 >= 0.0 { continue }
    if a.1 > 0.0 { a = (a.0 + (b.0 - a.0) * a.1 / (a.1 - b.1), 0.0) }
    if b.1 > 0.0 { b = (a.0 + (b.0 - a.0) * a.1 / (a.1 - b.1), 0.0) }
    area -= (b.0 - a.0) * (a.1 + b.1) / 2
    moment += (b.0 - a.0) * (a.0 * (2 * a.1 + b.1) + b.0 * (a.1 + 2 * b.1)) / 6
  }

  (area, moment)
}

fn bisect(from: F64, to: F64, is_too_low: fn(F64) -> Bool) -> F64 {
  var low = from, high = to
  for _ in 0..22 {
    middle = (low + high) / 2
    if is_too_low(middle) { low = middle } else { high = middle }
  }

  (low + high) / 2
}

fn Section.level(self, heel: F64, area: F64) -> F64 {
  bisect(-10.0, 20.0, level => @under(heel, level).0 < area)
}

fn Section.moment(self, heel: F64, length: F64, volume: F64) -> F64 {
  length * @under(heel, @level(heel, volume / length)).1
}

// The y of her centre of gravity, and the cubic metres in the two tanks.
data Model { gravity_y: F64, near: F64 = 0.0, far: F64 = 0.0, heel: F64 = 0.0 }

fn flow(area: F64, at: F64, from: F64, to: F64) -> F64 {
  head = max(from, at) - max(to, at)
  0.6 * area * (2 * 9.81 * head.abs()).sqrt().copysign(head)
}

fn Model.step(edit self, seconds: F64, duct_area: F64) {
  sea = hull.level(@heel, (10_000.0 + @near + @far) / 100)
  (near, far) = (starboard.level(@heel, @near / 20), port.level(@heel, @far / 20))
  for strip in 0..20 {
    @near += seconds * flow(0.2, height(-10.0, 1.025 + F64(strip) * 0.05, @heel), sea, near)
  }

  crossing = seconds * flow(duct_area, height(6.0, 0.5, @heel), near, far)
  @near -= crossing
  @far += crossing
  @heel = bisect(-0.1, 0.4, heel => {
    weights = 10_000.0 * (7 * heel.sin() - @gravity_y * heel.cos())
      + starboard.moment(heel, 20.0, @near)
      + port.moment(heel, 20.0, @far)
    weights > hull.moment(heel, 100.0, 10_000.0 + @near + @far)
  })
}

test "the lean follows the plain model's, from the breach to past its peak" {
  duct_area = each(0.3, 2.0)
  (flank, gravity_y) = each((Flank.starboard, -0.001), (Flank.port, 0.001))
  ship = barge.plus(gash).plus(Duct { ..duct, area: duct_area }).ship().off_centre(flank, 1.0)
  var model = Model { gravity_y }
  for stage in 1..=6 {
    for _ in 0..100 { model.step(0.15, duct_area) }
    run = flood(ship, Settings { until: 15s * stage })
    expect run.last().position.attitude.heel.to_degrees().is_near(model.heel.to_degrees(), 0.05)
  }
}
