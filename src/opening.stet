// The ways through which water can move, and how fast it does.
import ./geometry { Cuboid, Point, Span }
import ./ledger { Link }

pub type Kind = breach | door | vent | duct | pump

pub data Opening {
  name: Text,
  kind: Kind,
  link: Link,
  device: Device,
  opens_at: Duration = 0s,
  closes_at: Duration? = none,
} where device is :hole(_) or link.to == :sea  // A pump discharges overboard.

pub type Device = hole(Hole) | pump(Pump)

// Water has to get over the mouth, and if there's a pipe behind it, over the lowest of its far
// ends. `area` is in square metres, and `discharge` is the share of the ideal flow that friction
// leaves.
pub data Hole { mouth: Cuboid, far_ends: List<Point> = [], area: F64, discharge: F64 }

// `rate` is in cubic metres a second.
pub data Pump { intake: Point, rate: Rate }

pub type Rate = F64 where 0.0 <= it <= 1e6

// A duct is left out by giving it no area, so such a hole is never open.
pub fn Opening.is_open(self, time: Duration) -> Bool {
  if @device is :hole(hole) and not (hole.area > 0.0) { return false }
  time >= @opens_at and not (@closes_at is some(closing) and time >= closing)
}

// Whether this many millilitres may go through an opening between two times. Any water at all needs
// it to be open throughout, and to be a hole that has an area or a pump that is running overboard.
pub spec fn allows(item: Opening, amount: Int, start: Duration, end: Duration) -> Bool {
  if amount == 0 { return true }
  if start < item.opens_at { return false }
  if item.closes_at is some(closing) and (start >= closing or end > closing) { return false }
  match item.device {
    :hole(hole) => hole.area > 0.0
    :pump(_) => amount > 0 and item.link.to == :sea
  }
}

// A device as it lies at one attitude of the ship, when only its heights matter.
pub type Channel = hole(Outline, effective_area: F64) | pump(intake: F64, rate: Rate)

// A tilted rectangle comes to a point at its lowest and highest corners, and has its full width
// only from `taper` metres above the one to as far below the other.
pub data Outline { heights: Span, taper: F64 = 0.0 }

// The share of its full width that a hole has at this height.
fn Outline.width(self, height: F64) -> F64 {
  if @taper == 0.0 { return 1.0 }
  (min(height - @heights.low, @heights.high - height) / @taper).clamp(0.0, 1.0)
}

// The area of the part under a height, and of the whole, if its full width is 1.
fn Outline.area_below(self, height: F64) -> F64 {
  (below, above) = (height - @heights.low, @heights.high - height)
  if below <= 0.0 { return 0.0 }
  if above <= 0.0 { return @area() }
  if below < @taper { return below * below / (2 * @taper) }
  if above < @taper { return @area() - above * above / (2 * @taper) }
  below - @taper / 2
}

fn Outline.area(self) -> F64 { @heights.length() - @taper }

// Adds up `f` over the bands between two heights, in each of which the width changes steadily.
fn Outline.sum_bands(self, from: F64, to: F64, f: fn(Span) -> F64) -> F64 {
  var total = 0.0, low = max(from, @heights.low)
  for corner in [@heights.low + @taper, @heights.high - @taper, @heights.high] {
    high = min(corner, to)
    if high <= low { continue }
    total += f(Span { low, high })
    low = high
  }

  total
}

// A level hatch or a pipe's end is given this height in metres, so that one formula serves them
// all.
const least_height = 0.001

pub fn Device.channel(self, up: Point) -> Channel {
  match self {
    :pump(pump) => :pump(pump.intake.dot(up), pump.rate)
    :hole(hole) => {
      mouth = hole.mouth.heights(up)
      low = max(mouth.low, hole.far_ends.map(end => end.dot(up)).min() else mouth.low)
      heights = Span { low, high: max(mouth.high, low + least_height) }
      :hole(Outline { heights, taper: taper_of(hole.mouth, up) }, hole.area * hole.discharge)
    }
  }
}

// The height gained along the less steep edge of a flat patch, unless that's too little to matter.
fn taper_of(patch: Cuboid, up: Point) -> F64 {
  rises = (patch.size() * up).abs()
  lesser = rises.x + rises.y + rises.z - rises.max_abs_component()
  if lesser < least_height { 0.0 } else { lesser }
}

// The height that water has to pass before any flows.
pub fn Channel.sill(self) -> F64 {
  match self {
    :hole(outline, _) => outline.heights.low
    :pump(intake, _) => intake
  }
}

// A pump draws air, and slows in proportion, when there's less than this over its intake.
const suction_depth = 0.05

// The flow in cubic metres a second, which is negative if it runs backward. A head is the height to
// which the water on that side would rise in an open pipe.
pub fn Channel.flow(self, from_head: F64, to_head: F64) -> F64 {
  match self {
    :pump(intake, rate) => rate * ((from_head - intake) / suction_depth).clamp(0.0, 1.0)
    :hole(outline, area) if from_head >= to_head => area * mean_speed(outline, from_head, to_head)
    :hole(outline, area) => -area * mean_speed(outline, to_head, from_head)
  }
}

// How fast the flow rises with the head on the `from` side, and falls with the one on the `to`
// side.
// Finite differences won't do: the solver needs a drowned hole's two slopes to be exactly equal.
pub fn Channel.slopes(self, from_head: F64, to_head: F64) -> (F64, F64) {
  match self {
    :pump(intake, rate) if 0.0 <= from_head - intake < suction_depth => (rate / suction_depth, 0.0)
    :pump(_, _) => (0.0, 0.0)
    :hole(outline, area) => {
      (upper, lower) = speed_slopes(outline, max(from_head, to_head), min(from_head, to_head))
      if from_head >= to_head { (area * upper, area * lower) } else { (area * lower, area * upper) }
    }
  }
}

const gravity = 9.81

// Torricelli's law, averaged over the area of a hole. The part below the lower head is driven by
// the difference of the heads, the part between them spills as a weir does, and the rest is dry.
fn mean_speed(hole: Outline, upper: F64, lower: F64) -> F64 {
  if upper <= hole.heights.low { return 0.0 }
  drowned = hole.area_below(lower) * eased_root(upper - lower)
  spilling = hole.sum_bands(lower, upper, band => spill(hole, band, upper))
  (2 * gravity).sqrt() * (drowned + spilling) / hole.area()
}

// Three-point Gauss quadrature on an interval of length 1: each sample's place and weight.
const gauss: [(F64, F64); 3] = [
  (0.5 - 0.15.sqrt(), 5.0 / 18),
  (0.5, 8.0 / 18),
  (0.5 + 0.15.sqrt(), 5.0 / 18),
]

// The integral over a band of its width times the root of its depth. It's a quartic in that root,
// so three samples are exact. A closed formula would lose most of its digits on a thin band.
fn spill(hole: Outline, band: Span, surface: F64) -> F64 {
  (top, bottom) = ((surface - band.high + easing).sqrt(), (surface - band.low + easing).sqrt())
  var total = 0.0
  for (place, weight) in gauss {
    root = top + (bottom - top) * place
    depth = root * root - easing
    total += weight * hole.width(surface - depth) * 2 * depth
  }

  total * (bottom - top)
}

fn speed_slopes(hole: Outline, upper: F64, lower: F64) -> (F64, F64) {
  drowned = hole.area_below(lower) * eased_root_slope(upper - lower)
  spilling = hole.sum_bands(lower, upper, band => {
    (deep, shallow) = (upper - band.low, upper - band.high)
    (bottom, top) = (hole.width(band.low), hole.width(band.high))
    mean_root = (eased_root_integral(deep) - eased_root_integral(shallow)) / band.length()
    bottom * eased_root(deep) - top * eased_root(shallow) + (top - bottom) * mean_root
  })

  scale = (2 * gravity).sqrt() / hole.area()
  (scale * (drowned + spilling), scale * drowned)
}

// A square root is infinitely steep at zero, which is just where levels come to rest. This one
// turns into a straight line below about a tenth of a millimetre of head.
const easing = 1e-4

fn eased_root(head: F64) -> F64 { head / (head + easing).sqrt() }

fn eased_root_slope(head: F64) -> F64 {
  (head / 2 + easing) / ((head + easing) * (head + easing).sqrt())
}

fn eased_root_integral(head: F64) -> F64 { (head - 2 * easing) * (head + easing).sqrt() * 2 / 3 }
