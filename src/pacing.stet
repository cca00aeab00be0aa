// Chooses the length of each step of a run.
import ./method { Method, shortest_step }
import ./run { Frame, least_turn }
import ./settings { Settings }
import ./ship { Ship }
import ./stepping { closes_within, try_step }

// `stride` is the longest step that the last ones suggest. `is_held_back` is what `holds_back` last
// found.
pub type Pace { settings: Settings, method: Method, stride: Stride, is_held_back: Bool }

type Stride = Duration where it >= shortest_step

pub fn Pace.new(settings: Settings, method: Method) -> Pace {
  Pace { settings, method, stride: shortest_step, is_held_back: false }
}

// The length of the step to try at this time.
pub fn Pace.next_step(self, ship: Ship, time: Duration) -> Duration {
  min(@stride, @longest_step(ship, time))
}

// A step of this length was too long.
pub fn Pace.shorten(edit self, step: Duration) { @stride = max(step / 4, shortest_step) }

const steps_between_checks = 16  // of `holds_back`, since a check costs as much as two steps
const held_back_divisor = 16     // how many times shorter than usual the steps then are

// A step with this strain was taken, from the last of `frames` to `next`.
pub fn Pace.adapt(edit self, ship: Ship, frames: [Frame], next: Frame, strain: F64) {
  claim @settings == old @settings

  now = frames[frames.size - 1]
  step = next.time - now.time
  has_overshot = strain > 0.0 and frames.size > 1 and reverses(frames[frames.size - 2], now, next)
  var stride = if has_overshot { step / 2 } else { stride_after(step, strain) }

  if frames.size % steps_between_checks == 0 { @is_held_back = @holds_back(ship, next) }
  if @is_held_back {
    stride = min(stride, @usual_step(next.time) / held_back_divisor)
  }

  @stride = max(stride, shortest_step)
}

// Steps may lengthen as the run goes on, so that a day costs little more than an hour.
fn Pace.usual_step(self, time: Duration) -> Duration {
  max(250ms, time / 200) * @method.times_longer / @method.refinement(@settings)
}

// No step runs past the moment that a door closes or a pump starts.
fn Pace.longest_step(self, ship: Ship, time: Duration) -> Duration {
  require time < @settings.until

  claim 0s < result
  claim time + result <= @settings.until
  claim every item in ship.openings { not closes_within(item, time, time + result) }

  var step = min(@usual_step(time), @settings.until - time)
  for item in ship.openings {
    if item.opens_at > time { step = min(step, item.opens_at - time) }
    if item.closes_at is some(closing) and closing > time { step = min(step, closing - time) }
  }

  step
}

// Aims a little under the limits, so that few steps have to be taken again.
fn stride_after(step: Duration, strain: F64) -> Duration {
  growth = (0.8 / strain).clamp(0.5, 2.0)
  Duration.from_float_seconds(step.float_seconds() * growth) else panic("a step is short")
}

// Whether the water went back the way that it had just come. Where taking water lifts the opening
// that admits it, a long step overshoots if the ship is held still in it.
fn reverses(first: Frame, second: Frame, third: Frame) -> Bool {
  var agreement = 0.0
  for at, account in second.water.accounts {
    agreement += F64(account.held - first.water.accounts[at].held)
      * F64(third.water.accounts[at].held - account.held)
  }

  agreement < 0.0
}

// Whether steps of the usual length would slow her down. Where she leans only because her water is
// following her lean, it catches up early in each step, and then waits for her to be rebalanced. So
// half a step takes her well over half as far as a whole one.
fn Pace.holds_back(self, ship: Ship, now: Frame) -> Bool {
  // A rough run has to be quick, and is there to show how much the length of the steps matters.
  if @method.is_rough() { return false }

  if now.time >= @settings.until { return false }
  step = @longest_step(ship, now.time)
  if step / 2 <= shortest_step { return false }

  :taken(whole, _) = try_step(ship, now, step, @settings, @method) else return false
  if whole.turn_since(now) < least_turn { return false }
  :taken(half, _) = try_step(ship, now, step / 2, @settings, @method) else return false
  half.turn_since(now) > 0.6 * whole.turn_since(now)
}
