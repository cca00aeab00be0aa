// Floods a ship step by step: water moves, usually with the ship held still, and then she is
// rebalanced.
import ./balance { Attitude }
import ./ledger { Ledger }
import ./method { Method, shortest_step }
import ./run { Frame, Problem, Run }
import ./settings { Settings }
import ./ship { Ship }
import ./stepping { closes_within, is_rebalanced, is_step, try_step }

// Whether a ledger has just this ship's compartments and openings.
spec fn is_for(ship: Ship, water: Ledger) -> Bool {
  water.accounts.size == ship.compartments.size
    and water.meters.size == ship.openings.size
    and (every at, account in water.accounts { account.capacity == ship.compartments[at].capacity })
    and every at, meter in water.meters { meter.link == ship.openings[at].link }
}

// Whether each frame's ledger is this ship's, and carries on from the one before.
spec fn is_history(ship: Ship, frames: [Frame]) -> Bool {
  (every frame in frames { is_for(ship, frame.water) })
    and every at in 1..frames.size { ledger.continues(frames[at - 1].water, frames[at].water) }
}

pub fn flood(ship: Ship, settings: Settings, method: Method = :usual) -> Run {
  // So the Ledger's rules hold at every step, of the volumes and the openings that the ship lists.
  claim if succeeds { is_history(ship, result.frames) }

  // Each compartment starts with its ballast and no other water.
  claim if succeeds {
    every at, account in result.frames[0].water.accounts {
      account.held == ship.compartments[at].ballast
        and result.frames[0].water.ballast[at] == account.held
        and account.first_opening is none
    }
  }

  // The opening that a compartment names let water into it, in the step in which it was named.
  claim if succeeds {
    every at in 1..result.frames.size {
      ledger.names_inflows(result.frames[at - 1].water, result.frames[at].water)
    }
  }

  // No water goes through a shut door or a duct with no area, and a pump only takes it overboard.
  claim if succeeds {
    every at in 1..result.frames.size { is_step(ship, result.frames[at - 1], result.frames[at]) }
  }

  // She is balanced at the start, and again after every step.
  claim if succeeds {
    ship.float(result.frames[0].water.held(), Attitude {}) returns position
      and identical(result.frames[0].position, position)
  }

  claim if succeeds {
    every at in 1..result.frames.size {
      is_rebalanced(ship, result.frames[at - 1], result.frames[at])
    }
  }

  // A run starts at 0, and stops early only if the ship is lost.
  claim if succeeds { result.frames[0].time == 0s }
  claim if succeeds and result.loss is none {
    result.frames[result.frames.size - 1].time == max(settings.until, 0s)
  }

  start = Ledger(
    ship.compartments.map(compartment => compartment.capacity),
    ship.ballast(),
    ship.openings.map(item => item.link),
  )
  intact = ship.float(start.held(), Attitude {}) catch loss { fail Problem.lost_intact(loss) }

  var frames: List<Frame> = [Frame(0s, intact, start, List.filled(ship.openings.size, 0.0))]
  var used = method, stride = shortest_step, is_held_back = false
  loop {
    // The prover can find this by itself, but only by its longer search.
    invariant frames.size > 0 and is_history(ship, frames)

    // Long steps can keep her rocking for ever, and coupled ones don't. She starts again, so that
    // none of that rocking is in the report.
    if not used.is_coupled and is_rocking(frames, settings, used) {
      frames.truncate(1)
      (used, stride, is_held_back) = (used.all_coupled(), shortest_step, false)
    }

    now = frames[frames.size - 1]
    if now.time >= settings.until { return Run { frames, loss: none } }
    step = min(stride, longest_step(ship, now.time, settings, used))
    match take try_step(ship, now, step, settings, used) {
      :too_long => stride = max(step / 4, shortest_step)
      :lost(loss) => return Run { frames, loss }
      :taken(next, strain) => {
        has_overshot =
          strain > 0.0 and frames.size > 1 and reverses(frames[frames.size - 2], now, next)
        stride = if has_overshot { max(step / 2, shortest_step) } else { next_stride(step, strain) }
        if frames.size % steps_between_checks == 0 {
          is_held_back = holds_back(ship, next, settings, used)
        }

        if is_held_back { stride = min(stride, closer_step(next.time, settings, used)) }
        frames.push(next)
      }
    }
  }
}

// Steps may lengthen as the run goes on, so that a day costs little more than an hour.
fn usual_step(time: Duration, settings: Settings, method: Method) -> Duration {
  max(250ms, time / 200) * method.times_longer / method.refinement(settings)
}

// No step runs past the moment that a door closes or a pump starts.
fn longest_step(ship: Ship, time: Duration, settings: Settings, method: Method) -> Duration {
  require time < settings.until

  claim 0s < result
  claim time + result <= settings.until
  claim every item in ship.openings { not closes_within(item, time, time + result) }

  var step = min(usual_step(time, settings, method), settings.until - time)
  for item in ship.openings {
    if item.opens_at > time { step = min(step, item.opens_at - time) }
    if item.closes_at is some(closing) and closing > time { step = min(step, closing - time) }
  }

  step
}

// Aims a little under the limits, so that few steps have to be taken again.
fn next_stride(step: Duration, strain: F64) -> Duration {
  growth = (0.8 / strain).clamp(0.5, 2.0)
  stride = Duration.from_float_seconds(step.float_seconds() * growth) else panic("a step is short")
  max(stride, shortest_step)
}

// Whether the water went back the way that it had just come. Where taking water lifts the opening
// that admits it, a long step overshoots if the ship is held still in it.
fn reverses(first: Frame, second: Frame, third: Frame) -> Bool {
  var agreement = 0.0
  for at, account in second.water.accounts {
    agreement += F64(account.held - first.water.accounts[at].held)
      * F64(third.water.accounts[at].held - account.held)
  }

  agreement < 0.0
}

// Whether she has been going to and fro in the last tenth of the run so far. At the end, one swing
// is enough to spoil her rest. Rocking also makes a long run slow, so it's looked for now and then
// on the way, when it takes several swings to tell it from a peak of the lean.
fn is_rocking(frames: [Frame], settings: Settings, method: Method) -> Bool {
  now = frames[frames.size - 1].time
  has_ended = now >= settings.until and not method.is_rough()
  if not has_ended and (now < 1h or frames.size % 256 != 0) { return false }

  first = frames.partition_point(frame => frame.time < now - now / 10)
  var travelled = 0.0, furthest = 0.0
  for at in first + 1..frames.size {
    travelled += turn(frames[at - 1], frames[at])
    furthest = max(furthest, turn(frames[first], frames[at]))
  }

  furthest > least_turn and travelled > furthest * if has_ended { 1.5 } else { 4.0 }
}

// Whether steps of the usual length would slow her down. Where she leans only because her water is
// following her lean, it catches up early in each step, and then waits for her to be rebalanced. So
// half a step takes her well over half as far as a whole one.
fn holds_back(ship: Ship, now: Frame, settings: Settings, method: Method) -> Bool {
  if method.is_rough() or now.time >= settings.until { return false }
  step = longest_step(ship, now.time, settings, method)
  if step / 2 <= shortest_step { return false }

  :taken(whole, _) = try_step(ship, now, step, settings, method) else return false
  if turn(now, whole) < least_turn { return false }
  :taken(half, _) = try_step(ship, now, step / 2, settings, method) else return false
  turn(now, half) > 0.6 * turn(now, whole)
}

const steps_between_checks = 16  // since a check costs as much as two steps
const least_turn = 1e-7          // radians, below which it's mostly rounding

// The step while she's being held back.
fn closer_step(time: Duration, settings: Settings, method: Method) -> Duration {
  max(usual_step(time, settings, method) / 16, shortest_step)
}

// The angle through which she has tilted, in any direction.
fn turn(before: Frame, after: Frame) -> F64 {
  (after.position.attitude.up() - before.position.attitude.up()).length()
}
