// Floods a ship, and makes sure that the steps didn't decide her worst lean.
//
// While she is unstable her lean feeds on itself, and so does the error of each step. That can add
// up to more than a degree, and no one step shows it. So she is followed to her worst lean again.
import ./flooding
import ./method { Method }
import ./run { Run }
import ./settings { Settings }
import ./ship { Ship }

pub fn checked_run(ship: Ship, settings: Settings) -> Run {
  // Whichever steps are taken, it's one whole run of this ship.
  claim if succeeds {
    flooding.flood(ship, settings) returns usual and identical(result, usual)
      or flooding.flood(ship, settings, :careful) returns closer and identical(result, closer)
  }

  run = flooding.flood(ship, settings)
  if is_trusted(ship, run, settings) { run } else { flooding.flood(ship, settings, :careful) }
}

// In degrees. Rough steps have about four times the error of the usual ones, and careful steps
// hardly any. So a lean that is within either of these is right to 0.1°.
const rough_agreement = 0.1
const careful_agreement = 0.075

fn is_trusted(ship: Ship, run: Run, settings: Settings) -> Bool {
  if run.loss is not none { return true }
  peak = last_peak(run) else return true
  check = Settings { ..settings, until: min(peak + peak / 8, settings.until) }
  lean = worst_lean(run, check.until)

  // Careful steps are slow, and most ships don't need them. But a small lean may be only the start
  // of one that the steps have held back, so that has to agree to a tenth of itself.
  agrees(ship, check, :rough, lean, min(rough_agreement, lean / 10))
    or agrees(ship, check, :careful, lean, careful_agreement)
}

const near_worst = 200  // hundredths of a degree

// The last time at which her lean was growing, and near enough to the worst that it may really be
// the worst.
fn last_peak(run: Run) -> Duration? {
  worst = run.worst().lean()
  for at in reverse 1..run.frames.size {
    lean = run.frames[at].lean()
    if lean > run.frames[at - 1].lean() and lean >= worst - near_worst {
      return run.frames[at].time
    }
  }

  none
}

// Whether she stays afloat with these steps, and her worst lean is that near to `lean`.
fn agrees(ship: Ship, settings: Settings, method: Method, lean: F64, within: F64) -> Bool {
  other = flooding.flood(ship, settings, method)
  other.loss is none and (worst_lean(other, settings.until) - lean).abs() <= within
}

// In degrees, and not rounded.
fn worst_lean(run: Run, until: Duration) -> F64 {
  var worst = 0.0
  for frame in run.frames {
    if frame.time <= until {
      worst = max(worst, frame.position.attitude.heel.abs().to_degrees())
    }
  }

  worst
}
