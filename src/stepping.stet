// Takes one step: water moves, and then the ship is rebalanced.
import ./balance { Loss }
import ./first_floods
import ./ledger { Ledger }
import ./method { Method, shortest_step }
import ./opening { Opening }
import ./rounding
import ./run { Frame, Problem }
import ./settings { Settings }
import ./ship { Ship }

// Whether time moves on from one frame to the next, and water went only where it was able to.
pub spec fn is_step(ship: Ship, before: Frame, after: Frame) -> Bool {
  before.time < after.time and every at, item in ship.openings {
    opening.allows(item, ledger.passed(before.water, after.water, at), before.time, after.time)
  }
}

// Whether she was let go where she was and found her balance with the new water, unless none moved.
pub spec fn is_rebalanced(ship: Ship, before: Frame, after: Frame) -> Bool {
  water = after.water.held()
  if water == before.water.held() { return identical(after.position, before.position) }
  water.size == ship.compartments.size
    and ship.float(water, before.position.attitude) returns position
    and identical(after.position, position)
}

pub spec fn closes_within(item: Opening, start: Duration, end: Duration) -> Bool {
  item.closes_at is some(closing) and start < closing < end
}

// `strain` is the size of the step's largest change, where 1 is its limit.
pub type Attempt = taken(Frame, strain: F64) | too_long | lost(Loss)

// A step that moves no more millilitres than this is never shortened. What it changed would be
// mostly rounding.
const trickle = 100

pub fn try_step(
  ship: Ship,
  now: Frame,
  step: Duration,
  settings: Settings,
  method: Method,
) -> Attempt {
  proved require 0s < step and now.time < now.time + step
  proved require every item in ship.openings { not closes_within(item, now.time, now.time + step) }

  claim if succeeds and result is :taken(next, _) { next.time == now.time + step }
  claim if succeeds and result is :taken(next, _) { is_step(ship, now, next) }
  claim if succeeds and result is :taken(next, _) { is_rebalanced(ship, now, next) }
  claim if succeeds and result is :taken(next, _) { ledger.continues(now.water, next.water) }
  claim if succeeds and result is :taken(next, _) { ledger.names_inflows(now.water, next.water) }

  can_shorten = step > shortest_step
  flows = method.flows(ship, now, step) else {
    if can_shorten { return :too_long }
    fail Problem.unsolved(now.time)
  }

  amounts = rounding.amounts(now.owed, flows.volumes) else fail Problem.unsolved(now.time)

  // A sudden flood is shortened, to find just when it happened and which opening came first.
  is_sudden = first_floods.among(now.water, amounts).any(at => amounts[at].abs() > trickle)
  if can_shorten and is_sudden { return :too_long }

  kept = first_floods.confirmed(ship, now, step, amounts)
  var water = now.water
  water.pass_all(kept)

  // A flood that was left out never happened, so nothing is owed for it.
  var owed = rounding.still_owed(rounding.due(now.owed, flows.volumes), now.water, water)
  for at, amount in amounts {
    if kept[at] != amount { owed[at] = 0.0 }
  }

  change = largest_change(now.water, water)
  if change == 0 {
    return :taken(Frame(now.time + step, now.position, water, owed, flows.is_coupled), 0.0)
  }

  position = ship.float(water.held(), now.position.attitude) catch loss {
    return if can_shorten and change > trickle { :too_long } else { :lost(loss) }
  }

  next = Frame(now.time + step, position, water, owed, flows.is_coupled)
  fineness = F64(method.refinement(settings)) / F64(method.times_longer)
  load = if change > trickle { strain(now, next) * fineness } else { 0.0 }
  if can_shorten and load > 1.0 { :too_long } else { :taken(next, load) }
}

fn largest_change(before: Ledger, after: Ledger) -> Int {
  require before.accounts.size == after.accounts.size

  claim (result == 0) == (after.held() == before.held())

  var largest = 0
  for at, account in after.accounts {
    largest = max(largest, (account.held - before.accounts[at].held).abs())
  }

  largest
}

// The most that one step may change, so that no peak of the lean falls between two frames.
const max_heel_change = 0.025.to_radians()
const max_trim_change = 0.02.to_radians()
const max_fill_change = 0.005  // of a compartment's capacity

fn strain(before: Frame, after: Frame) -> F64 {
  (was, now) = (before.position.attitude, after.position.attitude)
  heeling = (now.heel - was.heel).abs() / max_heel_change
  trimming = (now.trim - was.trim).abs() / max_trim_change
  max(max(heeling, trimming), after.water.largest_fill_change(before.water) / max_fill_change)
}
