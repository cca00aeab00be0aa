// The sizes of a ship's cross-flooding ducts, what comes of each, and which are best.
import ./ending { Ending }
import ./flanks { OffCentre, Runs, Severity, Wreck }
import ./opening { Hole, Opening }
import ./run { Centidegrees, Run }
import ./settings { Settings }
import ./ship { Ship }

// The areas in square metres of the ducts that are being sized. They're given by name, since a
// damage that leaves an opening out changes the places of the rest. An area of 0 leaves a duct out.
pub data Sizing { ducts: List<Text>, areas: List<F64> } where ducts.size == areas.size

// `places` says where the ducts are among this ship's openings.
pub fn Sizing.as_drawn(ship: Ship, places: [Size]) -> Sizing {
  areas = places.map(at => {
    :hole(hole) = ship.openings[at].device else panic("a duct is a hole")
    hole.area
  })

  Sizing { ducts: places.map(at => copy ship.openings[at].name), areas }
}

pub fn Sizing.all_at(self, area: F64) -> Sizing {
  Sizing { ducts: @ducts, areas: @areas.map(_ => area) }
}

// One size is smaller than another if its ducts have less area in all.
pub fn Sizing.total_area(self) -> F64 { @areas.sum() }

spec fn is_smaller(one: Sizing, other: Sizing) -> Bool { one.total_area() < other.total_area() }

pub spec fn is_ascending(sizings: [Sizing]) -> Bool {
  every later, sizing in sizings {
    every earlier in 0..later { not is_smaller(sizing, sizings[earlier]) }
  }
}

pub fn Sizing.fitted_to(self, take ship: Ship) -> Ship {
  // Each of the ducts gets its area, and nothing else about the ship changes.
  claim identical(result, Ship { ..old ship, openings: result.openings })
  claim result.openings.size == (old ship).openings.size
  claim every at, was in (old ship).openings { identical(result.openings[at], @applied_to(was)) }

  for edit item in ship.openings {
    index = @ducts.find(item.name) else continue
    if edit item.device is :hole(hole) { hole.area = @areas[index] }
  }

  ship
}

// The opening, with the area that's given for it if there is one.
spec fn Sizing.applied_to(self, item: Opening) -> Opening {
  index = @ducts.find(item.name) else return item
  :hole(hole) = item.device else return item
  Opening { ..item, device: :hole(Hole { ..hole, area: @areas[index] }) }
}

pub type Area = F64 where 0.0 <= it <= 1e4, "must be from 0 to 10000 square metres"

// The sizes to compare, from the smallest: no duct, the drawn size, and those that were asked for.
// If none was, it adds some on each side of the drawn size.
pub fn candidates(drawn: Sizing, asked: [Area]) -> List<Sizing> {
  claim is_ascending(result)
  claim every sizing in result { sizing.ducts == drawn.ducts }
  claim every area in asked {
    any sizing in result { sizing == drawn.all_at(area) }
  }

  factors: List<F64> = if asked.is_empty() { [0.0, 0.25, 0.5, 1.0, 2.0, 4.0] } else { [0.0, 1.0] }
  var sizings =
    factors.map(factor => Sizing { ..drawn, areas: drawn.areas.map(area => area * factor) })
  for area in asked { sizings.push_unique(drawn.all_at(area)) }
  sizings.sorted_by(sizing => sizing.total_area())
}

// What came of one size's two runs, or of its runs in every case.
pub type Trial {
  pub readonly sizing: Sizing,
  pub readonly worst_lean: Centidegrees,
  pub readonly worst_time: Duration,
  pub readonly final_lean: Centidegrees,
  pub readonly ending: Ending,
  wreck: Wreck?,  // of the worse run, which may have leaned less than the other
}
  claim (@wreck is not none) == (@ending is :lost(_))

// That of its worse run.
fn Trial.severity(self) -> Severity {
  if @wreck is some(wreck) { :lost(wreck) } else { :afloat(@worst_lean) }
}

// Whether a trial tells the truth about its runs. Its worst lean is the greatest of both entire
// runs, to either side, and happened when it says. Its final lean is the greater of theirs.
spec fn sums_up(trial: Trial, runs: Runs) -> Bool {
  runs.stays_within(trial.worst_lean)
    and (has_worst_lean(trial, runs.starboard) or has_worst_lean(trial, runs.port))
    and runs.ends_within(trial.final_lean)
    and not runs.ends_within(trial.final_lean - 1)
    and (trial.ending is :lost(_)) == not runs.is_afloat()
}

spec fn has_worst_lean(trial: Trial, run: Run) -> Bool {
  any frame in run.frames {
    frame.heel.abs() == trial.worst_lean and frame.time == trial.worst_time
  }
}

spec fn is_entire(run: Run, settings: Settings) -> Bool {
  run.loss is not none or run.frames[run.frames.size - 1].time >= settings.until
}

// Whether a trial sums up both runs of this ship with its size. Each lasted the whole time or lost
// her.
pub spec fn is_trial_of(
  trial: Trial,
  ship: Ship,
  off_centre: OffCentre,
  settings: Settings,
) -> Bool {
  flanks.both_runs(trial.sizing.fitted_to(ship), off_centre, settings) returns runs
    and sums_up(trial, runs)
    and trial.ending == runs.ending(trial.sizing.fitted_to(ship))
    and is_entire(runs.starboard, settings)
    and is_entire(runs.port, settings)
}

// Sums up the runs of a ship that has this size fitted.
pub fn Trial.of(sizing: Sizing, fitted: Ship, runs: Runs) -> Trial {
  claim identical(result.sizing, sizing)
  claim sums_up(result, runs) and result.ending == runs.ending(fitted)
  claim result.severity() == Severity.of(runs.worse())

  worst = runs.worst()
  Trial {
    sizing,
    worst_lean: worst.lean(),
    worst_time: worst.time,
    final_lean: max(runs.starboard.last().lean(), runs.port.last().lean()),
    ending: runs.ending(fitted),
    wreck: Wreck.of(runs.worse()),
  }
}

// The index of the worst of one size's trials, which has one for each case. A tie goes to the
// first.
pub fn worst_case(by_case: [Trial]) -> Size {
  require by_case.size > 0

  claim result < by_case.size
  claim every at, other in by_case {
    not other.severity().is_worse_than(by_case[result].severity())
      and (at >= result or by_case[result].severity().is_worse_than(other.severity()))
  }

  // It loses her if any does, and otherwise none leans further.
  claim by_case[result].ending is :lost(_) or every other in by_case {
    other.ending is not :lost(_) and other.worst_lean <= by_case[result].worst_lean
  }

  var worst: Size = 0
  for at, trial in by_case {
    if trial.severity().is_worse_than(by_case[worst].severity()) { worst = at }
  }

  worst
}

// Whether a trial tells the truth about those of every case.
pub spec fn covers(whole: Trial, by_case: [Trial]) -> Bool {
  (any trial in by_case { trial.worst_lean == whole.worst_lean })
    and (whole.ending is :lost(_)) == (any trial in by_case { trial.ending is :lost(_) })
    and (whole.ending is :at_rest(_)) == (every trial in by_case { trial.ending is :at_rest(_) })
    and (whole.ending is :lost(_)
      or every trial in by_case { trial.worst_lean <= whole.worst_lean })
    and (every trial in by_case { trial.final_lean <= whole.final_lean })
    and any trial in by_case { trial.final_lean == whole.final_lean }
}

// The worst case's trial, except that she is at rest only if she is in every case, and that the
// final lean is the greatest of them all.
pub fn over_all(by_case: [Trial]) -> Trial {
  require by_case.size > 0

  claim covers(result, by_case)
  claim identical(result, Trial {
    ..by_case[worst_case(by_case)],
    final_lean: result.final_lean,
    ending: result.ending,
  })

  worst = by_case[worst_case(by_case)]
  final_lean = by_case.map(trial => trial.final_lean).max() else panic("there's a case")
  if worst.ending is :at_rest(_) and by_case.any(trial => trial.ending == :unfinished) {
    return Trial { ..worst, final_lean, ending: :unfinished }
  }

  Trial { ..worst, final_lean }
}

pub spec fn is_in_order(tried: [Trial]) -> Bool { is_ascending(tried.map(trial => trial.sizing)) }

// The index of the trial with the least worst lean, of those in which the ship came to rest afloat.
// A tie goes to the first, which is the smallest.
pub fn best(tried: [Trial]) -> Size? {
  proved require is_in_order(tried)

  claim (result is none) == every trial in tried { trial.ending is not :at_rest(_) }
  claim if result is some(chosen) { chosen < tried.size and tried[chosen].ending is :at_rest(_) }
  claim if result is some(chosen) {
    every at, other in tried {
      other.ending is not :at_rest(_)
        or tried[chosen].worst_lean < other.worst_lean
        or (tried[chosen].worst_lean == other.worst_lean and chosen <= at)
    }
  }

  // No smaller size brings her to rest with as little lean.
  claim if result is some(chosen) {
    every other in tried {
      if is_smaller(other.sizing, tried[chosen].sizing) {
        other.ending is not :at_rest(_) or other.worst_lean > tried[chosen].worst_lean
      }
    }
  }

  var chosen: Size? = none
  for at, trial in tried {
    if trial.ending is not :at_rest(_) { continue }
    if chosen is some(leader) and tried[leader].worst_lean <= trial.worst_lean { continue }
    chosen = at
  }

  chosen
}

// The index of the first trial in which the ship came to rest afloat and never leaned past the
// limit.
pub fn first_safe(tried: [Trial], limit: Centidegrees) -> Size? {
  proved require is_in_order(tried)

  claim if result is some(chosen) {
    chosen < tried.size
      and tried[chosen].ending is :at_rest(_)
      and tried[chosen].worst_lean <= limit
  }

  claim every at, trial in tried {
    if trial.ending is :at_rest(_) and trial.worst_lean <= limit {
      result is some(chosen) and chosen <= at
    }
  }

  // No smaller size would have done.
  claim if result is some(chosen) {
    every other in tried {
      if is_smaller(other.sizing, tried[chosen].sizing) {
        other.ending is not :at_rest(_) or other.worst_lean > limit
      }
    }
  }

  tried.find_where(trial => trial.ending is :at_rest(_) and trial.worst_lean <= limit)
}
