// Floods a ship step by step, and says what is proved of every run.
//
// None of that depends on the rules of thumb in pacing.stet and rocking.stet, which only choose the
// steps. stepping.stet takes each one.
import ./balance { Attitude }
import ./ledger { Ledger }
import ./method { Method }
import ./pacing { Pace }
import ./rocking
import ./run { Frame, Problem, Run }
import ./settings { Settings }
import ./ship { Ship }
import ./stepping { is_rebalanced, is_step, try_step }

// Whether a ledger has just this ship's compartments and openings.
spec fn is_for(ship: Ship, water: Ledger) -> Bool {
  water.accounts.size == ship.compartments.size
    and water.meters.size == ship.openings.size
    and (every at, account in water.accounts { account.capacity == ship.compartments[at].capacity })
    and every at, meter in water.meters { meter.link == ship.openings[at].link }
}

// Whether each frame's ledger is this ship's, and carries on from the one before.
spec fn is_history(ship: Ship, frames: [Frame]) -> Bool {
  (every frame in frames { is_for(ship, frame.water) })
    and every at in 1..frames.size { ledger.continues(frames[at - 1].water, frames[at].water) }
}

pub fn flood(ship: Ship, settings: Settings, method: Method = :usual) -> Run {
  // It's one whole run, so all that `follow` claims is true of it.
  claim if succeeds {
    follow(ship, settings, method) returns first and identical(some(result), first)
      or follow(ship, settings, method.all_coupled()) returns again
        and identical(some(result), again)
  }

  if follow(ship, settings, method) is some(run) { return run }

  // She starts again, so that none of her rocking is in the report.
  follow(ship, settings, method.all_coupled()) else panic("coupled steps are kept to the end")
}

// Takes steps until the time is up or she is lost. Returns none if they keep her rocking.
fn follow(ship: Ship, settings: Settings, method: Method) -> Run? {
  // So the Ledger's rules hold at every step, of the volumes and the openings that the ship lists.
  claim if succeeds and result is some(run) { is_history(ship, run.frames) }

  // Each compartment starts with its ballast and no other water.
  claim if succeeds and result is some(run) {
    every at, account in run.frames[0].water.accounts {
      account.held == ship.compartments[at].ballast
        and run.frames[0].water.ballast[at] == account.held
        and account.first_opening is none
    }
  }

  // The opening that a compartment names let water into it, in the step in which it was named.
  claim if succeeds and result is some(run) {
    every at in 1..run.frames.size {
      ledger.names_inflows(run.frames[at - 1].water, run.frames[at].water)
    }
  }

  // No water goes through a shut door or a duct with no area, and a pump only takes it overboard.
  claim if succeeds and result is some(run) {
    every at in 1..run.frames.size { is_step(ship, run.frames[at - 1], run.frames[at]) }
  }

  // She is balanced at the start, and again after every step.
  claim if succeeds and result is some(run) {
    ship.float(run.frames[0].water.held(), Attitude {}) returns position
      and identical(run.frames[0].position, position)
  }

  claim if succeeds and result is some(run) {
    every at in 1..run.frames.size { is_rebalanced(ship, run.frames[at - 1], run.frames[at]) }
  }

  // A run starts at 0, and stops early only if the ship is lost.
  claim if succeeds and result is some(run) { run.frames[0].time == 0s }
  claim if succeeds and result is some(run) and run.loss is none {
    run.frames[run.frames.size - 1].time == max(settings.until, 0s)
  }

  // Coupled steps are never given up.
  claim if succeeds and method.is_coupled { result is not none }

  var frames: List<Frame> = [intact(ship)], pace = Pace(settings, method)
  loop {
    // The prover can find this by itself, but only by its longer search.
    invariant frames.size > 0 and is_history(ship, frames)

    if rocking.spoils(frames, settings, method) { return none }

    now = frames[frames.size - 1]
    if now.time >= settings.until { return Run { frames, loss: none } }
    step = pace.next_step(ship, now.time)
    match take try_step(ship, now, step, settings, method) {
      :too_long => pace.shorten(step)
      :lost(loss) => return Run { frames, loss }
      :taken(next, strain) => {
        pace.adapt(ship, frames, next, strain)
        frames.push(next)
      }
    }
  }
}

// The first frame of a run: the ship in balance, with her ballast and no other water.
pub fn intact(ship: Ship) -> Frame {
  water = Ledger(
    ship.compartments.map(compartment => compartment.capacity),
    ship.ballast(),
    ship.openings.map(item => item.link),
  )

  position = ship.float(water.held(), Attitude {}) catch loss { fail Problem.lost_intact(loss) }
  Frame(0s, position, water, List.filled(ship.openings.size, 0.0), is_coupled: false)
}
