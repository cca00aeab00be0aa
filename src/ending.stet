// Says how a run ended: at rest, still changing, or with the ship lost.
import ./balance { Loss }
import ./run { Frame, Run }
import ./ship { Ship, cubic_metres }

// `since` is the index of the frame after which nothing changes that would show.
pub type Ending = at_rest(since: Size) | unfinished | lost(Loss)

pub fn of(ship: Ship, run: Run) -> Ending {
  claim (result is :lost(_)) == (run.loss is not none)

  // She isn't called at rest while a pump is still to start or a door to close.
  spec end = run.frames[run.frames.size - 1]
  claim if result is :at_rest(_) {
    every item in ship.openings {
      item.opens_at < end.time and not (item.closes_at is some(time) and time >= end.time)
    }
  }

  // From the frame that it names, her heel is within a hundredth of a degree of where it ends.
  claim if result is :at_rest(since) {
    since < run.frames.size
      and every frame in run.frames[since..] { (frame.heel - end.heel).abs() <= 1 }
  }

  if run.loss is some(loss) { return :lost(loss) }
  last = run.last()
  is_waiting = ship.openings.any(
    item => item.opens_at >= last.time or item.closes_at is some(time) and time >= last.time
  )
  if is_waiting or is_drifting(run) { return :unfinished }

  unsettled = run.frames[..run.frames.size - 1].find_last_where(
    frame => (frame.heel - last.heel).abs() > 1
      or last.water.largest_fill_change(frame.water) > unseen_fill
  )
  :at_rest(if unsettled is some(at) { at + 1 } else { 0 })
}

const unseen_fill = 0.001  // of a compartment's capacity

// Whether another day at the pace of the run's last tenth would make a change that shows. It goes
// by the pace, and counts parts of a millilitre, so that a slow leak doesn't pass for rest in a
// short run.
fn is_drifting(run: Run) -> Bool {
  last = run.last()
  earlier = run.frames.last_where(frame => frame.time <= last.time - last.time / 10)
    else panic("a run starts at 0")
  days = (last.time - earlier.time).float_seconds() / 24h.float_seconds()
  (was, now) = (earlier.volumes(), last.volumes())
  for at, account in last.water.accounts {
    if (now[at] - was[at]).abs() > unseen_fill * cubic_metres(account.capacity) * days {
      return true
    }
  }

  false
}
