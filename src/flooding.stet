// Floods a ship step by step: water moves, usually with the ship held still, and then she is
// rebalanced.
import ./balance { Attitude, Loss, Position }
import ./coupling
import ./first_floods
import ./hydraulics
import ./ledger { Ledger, Link, Side }
import ./opening { Opening }
import ./rounding
import ./run { Frame, Run }
import ./ship { Ship, cubic_metres }

// `refinement` divides every limit on the size of a step. If the steps are coupled, the ship isn't
// held still in them.
pub data Settings {
  until: Duration = 24h,
  refinement: Refinement = 1,
  is_coupled: Bool = false,
  is_rough: Bool = false,  // for a quick look, with steps that are several times too long
}

fn Settings.coarseness(self) -> Int {
  if @is_rough { 4 } else { 1 }
}

pub type Refinement = Int where 1 <= it <= 100

pub type Problem = lost_intact(Loss) | unsolved(Duration)

const shortest_step = 1ms

// Whether a ledger has just this ship's compartments and openings.
spec fn is_for(ship: Ship, water: Ledger) -> Bool {
  water.accounts.size == ship.compartments.size
    and water.meters.size == ship.openings.size
    and (every at, account in water.accounts { account.capacity == ship.compartments[at].capacity })
    and every at, meter in water.meters { meter.link == ship.openings[at].link }
}

// Whether each frame's ledger is this ship's, and carries on from the one before.
spec fn is_history(ship: Ship, frames: [Frame]) -> Bool {
  (every frame in frames { is_for(ship, frame.water) })
    and every at in 1..frames.size { ledger.continues(frames[at - 1].water, frames[at].water) }
}

// Whether time moves on from one frame to the next, and water went only where it was able to.
spec fn is_step(ship: Ship, before: Frame, after: Frame) -> Bool {
  before.time < after.time and every at, item in ship.openings {
    opening.allows(item, ledger.passed(before.water, after.water, at), before.time, after.time)
  }
}

// Whether she was let go where she was and found her balance with the new water, unless none moved.
spec fn is_rebalanced(ship: Ship, before: Frame, after: Frame) -> Bool {
  water = after.water.held()
  if water == before.water.held() { return identical(after.position, before.position) }
  water.size == ship.compartments.size
    and ship.float(water, before.position.attitude) returns position
    and identical(after.position, position)
}

pub fn flood(ship: Ship, settings: Settings) -> Run {
  // So the Ledger's rules hold at every step, of the volumes and the openings that the ship lists.
  claim if succeeds { is_history(ship, result.frames) }

  // Each compartment starts with its ballast and no other water.
  claim if succeeds {
    every at, account in result.frames[0].water.accounts {
      account.held == ship.compartments[at].ballast
        and result.frames[0].water.ballast[at] == account.held
        and account.first_opening is none
    }
  }

  // The opening that a compartment names let water into it, in the step in which it was named.
  claim if succeeds {
    every at in 1..result.frames.size {
      ledger.names_inflows(result.frames[at - 1].water, result.frames[at].water)
    }
  }

  // No water goes through a shut door or a duct with no area, and a pump only takes it overboard.
  claim if succeeds {
    every at in 1..result.frames.size { is_step(ship, result.frames[at - 1], result.frames[at]) }
  }

  // She is balanced at the start, and again after every step.
  claim if succeeds {
    ship.float(result.frames[0].water.held(), Attitude {}) returns position
      and identical(result.frames[0].position, position)
  }

  claim if succeeds {
    every at in 1..result.frames.size {
      is_rebalanced(ship, result.frames[at - 1], result.frames[at])
    }
  }

  // A run starts at 0, and stops early only if the ship is lost.
  claim if succeeds { result.frames[0].time == 0s }
  claim if succeeds and result.loss is none {
    result.frames[result.frames.size - 1].time == max(settings.until, 0s)
  }

  start = Ledger(
    ship.compartments.map(compartment => compartment.capacity),
    ship.ballast(),
    ship.openings.map(item => item.link),
  )
  intact = ship.float(start.held(), Attitude {}) catch loss { fail Problem.lost_intact(loss) }

  var frames: List<Frame> = [Frame(0s, intact, start, List.filled(ship.openings.size, 0.0))]
  var used = settings, stride = shortest_step, is_held_back = false
  loop {
    // The prover can find this by itself, but only by its longer search.
    invariant frames.size > 0 and is_history(ship, frames)

    // Long steps can keep her rocking for ever, and coupled ones don't. She starts again, so that
    // none of that rocking is in the report.
    if not used.is_coupled and is_rocking(frames, used) {
      frames.truncate(1)
      (used.is_coupled, stride, is_held_back) = (true, shortest_step, false)
    }

    now = frames[frames.size - 1]
    if now.time >= used.until { return Run { frames, loss: none } }
    step = min(stride, longest_step(ship, now.time, used))
    match take try_step(ship, now, step, used) {
      :too_long => stride = max(step / 4, shortest_step)
      :lost(loss) => return Run { frames, loss }
      :taken(next, strain) => {
        has_overshot =
          strain > 0.0 and frames.size > 1 and reverses(frames[frames.size - 2], now, next)
        stride = if has_overshot { max(step / 2, shortest_step) } else { next_stride(step, strain) }
        if frames.size % steps_between_checks == 0 { is_held_back = holds_back(ship, next, used) }

        if is_held_back { stride = min(stride, closer_step(next.time, used)) }
        frames.push(next)
      }
    }
  }
}

spec fn closes_within(item: Opening, start: Duration, end: Duration) -> Bool {
  item.closes_at is some(closing) and start < closing < end
}

// Steps may lengthen as the run goes on, so that a day costs little more than an hour.
fn usual_step(time: Duration, settings: Settings) -> Duration {
  max(250ms, time / 200) * settings.coarseness() / settings.refinement
}

// No step runs past the moment that a door closes or a pump starts.
fn longest_step(ship: Ship, time: Duration, settings: Settings) -> Duration {
  require time < settings.until

  claim 0s < result
  claim time + result <= settings.until
  claim every item in ship.openings { not closes_within(item, time, time + result) }

  var step = min(usual_step(time, settings), settings.until - time)
  for item in ship.openings {
    if item.opens_at > time { step = min(step, item.opens_at - time) }
    if item.closes_at is some(closing) and closing > time { step = min(step, closing - time) }
  }

  step
}

// Aims a little under the limits, so that few steps have to be taken again.
fn next_stride(step: Duration, strain: F64) -> Duration {
  growth = (0.8 / strain).clamp(0.5, 2.0)
  stride = Duration.from_float_seconds(step.float_seconds() * growth) else panic("a step is short")
  max(stride, shortest_step)
}

// Whether the water went back the way that it had just come. Where taking water lifts the opening
// that admits it, a long step overshoots if the ship is held still in it.
fn reverses(first: Frame, second: Frame, third: Frame) -> Bool {
  var agreement = 0.0
  for at, account in second.water.accounts {
    agreement += F64(account.held - first.water.accounts[at].held)
      * F64(third.water.accounts[at].held - account.held)
  }

  agreement < 0.0
}

// Whether she has been going to and fro in the last tenth of the run so far. At the end, one swing
// is enough to spoil her rest. Rocking also makes a long run slow, so it's looked for now and then
// on the way, when it takes several swings to tell it from a peak of the lean.
fn is_rocking(frames: [Frame], settings: Settings) -> Bool {
  now = frames[frames.size - 1].time
  has_ended = now >= settings.until and not settings.is_rough
  if not has_ended and (now < 1h or frames.size % 256 != 0) { return false }

  first = frames.partition_point(frame => frame.time < now - now / 10)
  var travelled = 0.0, furthest = 0.0
  for at in first + 1..frames.size {
    travelled += turn(frames[at - 1], frames[at])
    furthest = max(furthest, turn(frames[first], frames[at]))
  }

  furthest > least_turn and travelled > furthest * if has_ended { 1.5 } else { 4.0 }
}

// Whether steps of the usual length would slow her down. Where she leans only because her water is
// following her lean, it catches up early in each step, and then waits for her to be rebalanced. So
// half a step takes her well over half as far as a whole one.
fn holds_back(ship: Ship, now: Frame, settings: Settings) -> Bool {
  if settings.is_rough or now.time >= settings.until { return false }
  step = longest_step(ship, now.time, settings)
  if step / 2 <= shortest_step { return false }

  :taken(whole, _) = try_step(ship, now, step, settings) else return false
  if turn(now, whole) < least_turn { return false }
  :taken(half, _) = try_step(ship, now, step / 2, settings) else return false
  turn(now, half) > 0.6 * turn(now, whole)
}

const steps_between_checks = 16  // since a check costs as much as two steps
const least_turn = 1e-7          // radians, below which it's mostly rounding

// The step while she's being held back.
fn closer_step(time: Duration, settings: Settings) -> Duration {
  max(usual_step(time, settings) / 16, shortest_step)
}

// The angle through which she has tilted, in any direction.
fn turn(before: Frame, after: Frame) -> F64 {
  (after.position.attitude.up() - before.position.attitude.up()).length()
}

type Attempt = taken(Frame, strain: F64) | too_long | lost(Loss)

// A step that moves no more millilitres than this is never shortened. What it changed would be
// mostly rounding.
const trickle = 100

fn try_step(ship: Ship, now: Frame, step: Duration, settings: Settings) -> Attempt {
  proved require 0s < step and now.time < now.time + step
  proved require every item in ship.openings { not closes_within(item, now.time, now.time + step) }

  claim if succeeds and result is :taken(next, _) { next.time == now.time + step }
  claim if succeeds and result is :taken(next, _) { is_step(ship, now, next) }
  claim if succeeds and result is :taken(next, _) { is_rebalanced(ship, now, next) }
  claim if succeeds and result is :taken(next, _) { ledger.continues(now.water, next.water) }
  claim if succeeds and result is :taken(next, _) { ledger.names_inflows(now.water, next.water) }

  can_shorten = step > shortest_step
  flows = flows_in(ship, now, step, settings) else {
    if can_shorten { return :too_long }
    fail Problem.unsolved(now.time)
  }

  amounts = rounding.amounts(now.owed, flows) else fail Problem.unsolved(now.time)

  // A sudden flood is shortened, to find just when it happened and which opening came first.
  is_sudden = first_floods.among(now.water, amounts).any(at => amounts[at].abs() > trickle)
  if can_shorten and is_sudden { return :too_long }

  kept = first_floods.confirmed(ship, now, step, amounts)
  var water = now.water
  water.pass_all(kept)

  // A flood that was left out never happened, so nothing is owed for it.
  var owed = rounding.still_owed(rounding.due(now.owed, flows), now.water, water)
  for at, amount in amounts {
    if kept[at] != amount { owed[at] = 0.0 }
  }

  change = largest_change(now.water, water)
  if change == 0 {
    return :taken(Frame(now.time + step, now.position, water, owed), 0.0)
  }

  position = ship.float(water.held(), now.position.attitude) catch loss {
    return if can_shorten and change > trickle { :too_long } else { :lost(loss) }
  }

  next = Frame(now.time + step, position, water, owed)
  fineness = F64(settings.refinement) / F64(settings.coarseness())
  load = if change > trickle { strain(now, next) * fineness } else { 0.0 }
  if can_shorten and load > 1.0 { :too_long } else { :taken(next, load) }
}

// The cubic metres that go through each opening in a step, or none if they weren't found.
fn flows_in(ship: Ship, now: Frame, step: Duration, settings: Settings) -> List<F64>? {
  require step >= 0s

  claim if result is some(found) { hydraulics.are_possible(found, ship, now.time) }

  if not settings.is_coupled {
    held_still = try hydraulics.flows(ship, now.volumes(), now.position, now.time, step)
    if not stirs_ballast(ship, now.water, held_still) { return held_still }
  }

  coupled = coupling.Step {
    ship,
    water: now.water,
    owed: now.owed,
    start: now.position,
    time: now.time,
    length: step,
  }

  if coupled.flows() is some(found) { return found }

  // If even the shortest step has no balance nearby, she is about to lurch to another or be lost.
  if step > shortest_step { return none }
  hydraulics.flows(ship, now.volumes(), now.position, now.time, step)
}

// Whether water goes through a hole of a ballasted tank that has admitted none yet. Such a step has
// to be coupled. Water that is a step behind the ship catches up whenever the steps shorten, and if
// that took it back into the tank, the hole would be named for good.
fn stirs_ballast(ship: Ship, water: Ledger, flows: [F64]) -> Bool {
  for at, item in ship.openings {
    if flows[at] == 0.0 or item.device is :pump(_) { continue }
    for side in [item.link.from, item.link.to] {
      if first_floods.has_only_ballast(water, side) { return true }
    }
  }

  false
}

fn largest_change(before: Ledger, after: Ledger) -> Int {
  require before.accounts.size == after.accounts.size

  claim (result == 0) == (after.held() == before.held())

  var largest = 0
  for at, account in after.accounts {
    largest = max(largest, (account.held - before.accounts[at].held).abs())
  }

  largest
}

// The most that one step may change, so that no peak of the lean falls between two frames.
const max_heel_change = 0.025.to_radians()
const max_trim_change = 0.02.to_radians()
const max_fill_change = 0.005  // of a compartment's capacity

// The size of a step's largest change, where 1 is its limit.
fn strain(before: Frame, after: Frame) -> F64 {
  (was, now) = (before.position.attitude, after.position.attitude)
  heeling = (now.heel - was.heel).abs() / max_heel_change
  trimming = (now.trim - was.trim).abs() / max_trim_change
  max(max(heeling, trimming), after.water.largest_fill_change(before.water) / max_fill_change)
}
