// Floods a ship in each case that is asked for, with the size that is shown and each size that is
// compared.
import cores
import ./cases { Case }
import ./ducts { Sizing, Trial }
import ./flanks { OffCentre }
import ./run { Centidegrees }
import ./settings { Settings }
import ./ship { Ship }
import ./stops
import ./timeline

// A report is on all of a file's cases, or on one: that of --case, or a ship with none as she's
// drawn.
pub type Scope = one_case | all_cases

// What the options ask for, which is the same in every case. A ship with no ducts has no `sizings`.
pub data Plan {
  scope: Scope,
  drawn: Sizing,
  shown: Sizing,
  sizings: List<Sizing>,
  off_centre: OffCentre,
  settings: Settings,
  limit: Centidegrees,
}

// What came of one case. `tried` has a trial for each of the plan's `sizings`.
pub data Finding { case: Text, timeline: Text, shown: Trial, tried: List<Trial> }

// Whether there's a trial for each of the plan's sizes, in their order.
pub spec fn has_each_size(tried: [Trial], plan: Plan) -> Bool {
  tried.size == plan.sizings.size
    and every at, trial in tried { identical(trial.sizing, plan.sizings[at]) }
}

pub proof fn keeps_order(tried: [Trial], plan: Plan) {
  require has_each_size(tried, plan), ducts.is_ascending(plan.sizings)

  claim ducts.is_in_order(tried)
}

// Whether a trial is of the ship that this case makes of her, and so owes nothing to any other
// case.
spec fn is_in_case(trial: Trial, ship: Ship, case: Case, plan: Plan) -> Bool {
  ducts.is_trial_of(trial, case.applied_to(ship), plan.off_centre, plan.settings)
}

pub fn findings(ship: Ship, listed: [Case], plan: Plan) -> List<Finding> {
  claim if succeeds { result.size == listed.size }
  claim if succeeds {
    every at, finding in result {
      finding.case == listed[at].name
        and finding.shown.sizing == plan.shown
        and has_each_size(finding.tried, plan)
    }
  }

  claim if succeeds {
    every at, finding in result {
      is_in_case(finding.shown, ship, listed[at], plan)
        and every trial in finding.tried { is_in_case(trial, ship, listed[at], plan) }
    }
  }

  // The size that is shown is run just once, whether or not it's among those that are compared.
  var sizings = copy plan.sizings
  sizings.push_unique(plan.shown)
  shown = sizings.find(plan.shown) else panic("it was just added")

  // If several runs can't be made, the first is the one that is reported. A report on one case is
  // mainly its timeline, so there the size that is shown comes first.
  var order = List.filled_by(sizings.size, size => size)
  if plan.scope == :one_case { order.sort_by(size => size != shown) }

  done = try_all(ship, listed, sizings, order, plan)
  List.filled_by(listed.size, at => Finding {
    case: listed[at].name,
    timeline: done[at][shown].timeline else panic("this size is shown"),
    shown: done[at][shown].trial,
    tried: done[at][..plan.sizings.size].map(one => copy one.trial),
  })
}

// A list for each case, with an item for each size. Each item is a job of its own, so that all the
// cores have work. A case's jobs are started in this `order` of its sizes.
fn try_all(
  ship: Ship,
  listed: [Case],
  sizings: [Sizing],
  order: [Int],
  plan: Plan,
) -> List<List<Tried>> {
  require order.size == sizings.size

  claim if succeeds { result.size == listed.size }
  claim if succeeds {
    every at, row in result {
      row.size == sizings.size and every size, one in row {
        identical(one.trial.sizing, sizings[size]) and is_in_case(one.trial, ship, listed[at], plan)
      }
    }
  }

  count = sizings.size
  jobs = List.filled_by(listed.size * count, job => (job / count, order[job % count]))
  done = cores.map(jobs, ((at, size)) => try_size(ship, listed[at], sizings[size], plan))

  List.filled_by(listed.size, at => List.filled_by(count, size => {
    turn = order.find(size) else panic("each size has a turn")
    copy done[job_of(at, turn, count)]
  }))
}

fn job_of(case: Size, turn: Size, count: Size) -> Int {
  require turn < count

  claim result / count == case and result % count == turn

  case * count + turn
}

// Only the worst case's timeline is printed. But each is written while its runs are at hand, since
// keeping them all would take too much memory, and running the worst again too much time.
data Tried { trial: Trial, timeline: Text? }

fn try_size(ship: Ship, case: Case, sizing: Sizing, plan: Plan) -> Tried {
  claim if succeeds {
    identical(result.trial.sizing, sizing) and is_in_case(result.trial, ship, case, plan)
  }

  fitted = sizing.fitted_to(case.applied_to(ship))
  runs = flanks.both_runs(fitted, plan.off_centre, plan.settings) catch problem {
    fail stops.in_run(case, problem)
  }

  trial = Trial.of(sizing, fitted, runs)
  if sizing != plan.shown { return Tried { trial, timeline: none } }
  Tried { trial, timeline: timeline.report(fitted, runs, plan.off_centre, plan.limit) }
}

// The case that is worst at the size that is shown.
pub fn worst(found: [Finding]) -> read Finding {
  found[ducts.worst_case(found.map(finding => copy finding.shown))]
}

// Each case's trial of one of the plan's `sizings`.
pub fn by_case(found: [Finding], size: Size) -> List<Trial> {
  claim result.size == found.size
  claim every at, finding in found { identical(result[at], finding.tried[size]) }

  found.map(finding => copy finding.tried[size])
}
