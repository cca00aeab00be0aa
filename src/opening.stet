// The ways through which water can move, and how fast it does.
import ./geometry { Cuboid, Point, Span }
import ./ledger { Link }

pub type Kind = breach | door | vent | duct | pump

pub data Opening {
  name: Text,
  kind: Kind,
  link: Link,
  device: Device,
  opens_at: Duration = 0s,
  closes_at: Duration? = none,
} where device is :hole(_) or link.to == :sea  // A pump discharges overboard.

pub type Device = hole(Hole) | pump(Pump)

// Water has to get over both ends, which are one and the same for a breach or a door. `area` is in
// square metres, and `discharge` is the share of the ideal flow that friction leaves.
pub data Hole { ends: (Cuboid, Cuboid), area: F64, discharge: F64 }

// `rate` is in cubic metres a second.
pub data Pump { intake: Point, rate: Rate }

pub type Rate = F64 where 0.0 <= it <= 1e6

// A duct is left out by giving it no area, so such a hole is never open.
pub fn Opening.is_open(self, time: Duration) -> Bool {
  if @device is :hole(hole) and not (hole.area > 0.0) { return false }
  time >= @opens_at and not (@closes_at is some(closing) and time >= closing)
}

// Whether this many millilitres may go through an opening between two times. Any water at all needs
// it to be open throughout, and to be a hole that has an area or a pump that is running overboard.
pub spec fn allows(item: Opening, amount: Int, start: Duration, end: Duration) -> Bool {
  if amount == 0 { return true }
  if start < item.opens_at { return false }
  if item.closes_at is some(closing) and (start >= closing or end > closing) { return false }
  match item.device {
    :hole(hole) => hole.area > 0.0
    :pump(_) => amount > 0 and item.link.to == :sea
  }
}

// A device as it lies at one attitude of the ship, when only its heights matter.
pub type Channel = hole(heights: Span, effective_area: F64) | pump(intake: F64, rate: Rate)

// A level hatch or a pipe's end is given this height in metres, so that one formula serves them
// all.
const least_height = 0.001

pub fn Device.channel(self, up: Point) -> Channel {
  match self {
    :pump(pump) => :pump(pump.intake.dot(up), pump.rate)
    :hole(hole) => {
      (a, b) = (hole.ends.0.heights(up), hole.ends.1.heights(up))
      low = max(a.low, b.low)
      :hole(
        Span { low, high: max(max(a.high, b.high), low + least_height) },
        hole.area * hole.discharge,
      )
    }
  }
}

// The height that water has to pass before any flows.
pub fn Channel.sill(self) -> F64 {
  match self {
    :hole(heights, _) => heights.low
    :pump(intake, _) => intake
  }
}

// A pump draws air, and slows in proportion, when there's less than this over its intake.
const suction_depth = 0.05

// The flow in cubic metres a second, which is negative if it runs backward. A head is the height to
// which the water on that side would rise in an open pipe.
pub fn Channel.flow(self, from_head: F64, to_head: F64) -> F64 {
  match self {
    :pump(intake, rate) => rate * ((from_head - intake) / suction_depth).clamp(0.0, 1.0)
    :hole(heights, area) if from_head >= to_head => area * mean_speed(heights, from_head, to_head)
    :hole(heights, area) => -area * mean_speed(heights, to_head, from_head)
  }
}

// How fast the flow rises with the head on the `from` side, and falls with the one on the `to`
// side.
// Finite differences won't do: the solver needs a drowned hole's two slopes to be exactly equal.
pub fn Channel.slopes(self, from_head: F64, to_head: F64) -> (F64, F64) {
  match self {
    :pump(intake, rate) if 0.0 <= from_head - intake < suction_depth => (rate / suction_depth, 0.0)
    :pump(_, _) => (0.0, 0.0)
    :hole(heights, area) => {
      (upper, lower) = speed_slopes(heights, max(from_head, to_head), min(from_head, to_head))
      if from_head >= to_head { (area * upper, area * lower) } else { (area * lower, area * upper) }
    }
  }
}

const gravity = 9.81

// Torricelli's law, averaged over the height of a hole. The part below the lower head is driven by
// the difference of the heads, the part between them spills as a weir does, and the rest is dry.
fn mean_speed(hole: Span, upper: F64, lower: F64) -> F64 {
  drowned_to = lower.clamp(hole.low, hole.high)
  wet_to = upper.clamp(hole.low, hole.high)
  var total = (drowned_to - hole.low) * eased_root(upper - lower)
  if wet_to > drowned_to {
    total += eased_root_integral(upper - drowned_to) - eased_root_integral(upper - wet_to)
  }

  (2 * gravity).sqrt() * total / hole.length()
}

fn speed_slopes(hole: Span, upper: F64, lower: F64) -> (F64, F64) {
  drowned_to = lower.clamp(hole.low, hole.high)
  wet_to = upper.clamp(hole.low, hole.high)
  drowned = (drowned_to - hole.low) * eased_root_slope(upper - lower)
  spilling = if wet_to > drowned_to {
    eased_root(upper - drowned_to) - eased_root(upper - wet_to)
  } else {
    0.0
  }

  scale = (2 * gravity).sqrt() / hole.length()
  (scale * (drowned + spilling), scale * drowned)
}

// A square root is infinitely steep at zero, which is just where levels come to rest. This one
// turns into a straight line below about a tenth of a millimetre of head.
const easing = 1e-4

fn eased_root(head: F64) -> F64 { head / (head + easing).sqrt() }

fn eased_root_slope(head: F64) -> F64 {
  (head / 2 + easing) / ((head + easing) * (head + easing).sqrt())
}

fn eased_root_integral(head: F64) -> F64 { (head - 2 * easing) * (head + easing).sqrt() * 2 / 3 }
