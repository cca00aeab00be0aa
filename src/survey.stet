// Floods a ship in every case, for the size that is shown and for each size that is compared.
import cores
import ./cases { Case, CaseProblem }
import ./ducts { Sizing, Trial }
import ./flooding { Centidegrees, Settings }
import ./ship { Ship }
import ./sides { OffCentre }
import ./timeline

// What the options ask for, which is the same in every case. A ship with no ducts has no `sizings`.
pub data Plan {
  drawn: Sizing,
  shown: Sizing,
  sizings: List<Sizing>,
  off_centre: OffCentre,
  settings: Settings,
  limit: Centidegrees,
}

// What came of one case. `tried` has a trial for each of the plan's `sizings`.
pub data Finding { case: Text, timeline: Text, shown: Trial, tried: List<Trial> }

// Whether there's a trial for each of the plan's sizes, in their order.
pub spec fn has_each_size(tried: [Trial], plan: Plan) -> Bool {
  tried.size == plan.sizings.size
    and every at, trial in tried { identical(trial.sizing, plan.sizings[at]) }
}

// Whether a trial is of the ship that this case makes of her, and so owes nothing to any other
// case.
spec fn is_in_case(trial: Trial, ship: Ship, case: Case, plan: Plan) -> Bool {
  ducts.is_trial_of(trial, case.applied_to(ship), plan.off_centre, plan.settings)
}

pub fn findings(ship: Ship, listed: [Case], plan: Plan) -> List<Finding> {
  claim if succeeds { result.size == listed.size }
  claim if succeeds {
    every at, finding in result {
      finding.case == listed[at].name
        and identical(finding.shown.sizing, plan.shown)
        and has_each_size(finding.tried, plan)
    }
  }

  claim if succeeds {
    every at, finding in result {
      is_in_case(finding.shown, ship, listed[at], plan)
        and every trial in finding.tried { is_in_case(trial, ship, listed[at], plan) }
    }
  }

  // Only the worst case's timeline is printed. Each is written while its runs are at hand, since
  // keeping them all would take too much memory, and running the worst again too much time.
  shown = cores.map(listed, case => show(ship, case, plan))

  var found = List<Finding>()
  for at, case in listed {
    (timeline_text, trial) = shown[at]
    tried = try_sizes(ship, case, plan)
    found.push(Finding { case: case.name, timeline: timeline_text, shown: trial, tried })
  }

  found
}

fn show(ship: Ship, case: Case, plan: Plan) -> (Text, Trial) {
  claim if succeeds {
    identical(result.1.sizing, plan.shown) and is_in_case(result.1, ship, case, plan)
  }

  fitted = plan.shown.fitted_to(case.applied_to(ship))
  runs = sides.flood(fitted, plan.off_centre, plan.settings) catch problem {
    fail CaseProblem { name: case.name, problem }
  }

  (timeline.report(fitted, runs, plan.off_centre, plan.limit), Trial.of(plan.shown, fitted, runs))
}

fn try_sizes(ship: Ship, case: Case, plan: Plan) -> List<Trial> {
  claim if succeeds { has_each_size(result, plan) }
  claim if succeeds {
    every trial in result { is_in_case(trial, ship, case, plan) }
  }

  ducts.trials(case.applied_to(ship), plan.sizings, plan.off_centre, plan.settings) catch problem {
    fail CaseProblem { name: case.name, problem }
  }
}

// The case that is worst at the size that is shown.
pub fn worst(found: [Finding]) -> read Finding {
  found[ducts.worst_case(found.map(finding => copy finding.shown))]
}

// Each case's trial of one of the plan's `sizings`.
pub fn by_case(found: [Finding], size: Size) -> List<Trial> {
  claim result.size == found.size
  claim every at, finding in found { identical(result[at], finding.tried[size]) }

  found.map(finding => copy finding.tried[size])
}
