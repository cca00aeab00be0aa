// The command: reads a ship's file, floods her, and prints the report.
import cli
import io
import system
import ./accuracy
import ./cases { CaseProblem }
import ./comparison
import ./ducts { Area, Sizing }
import ./flanks { OffCentre }
import ./run { Problem, centidegrees }
import ./settings { Refinement, Settings }
import ./ship { Ship }
import ./ship_file { Invalid, ShipFile }
import ./survey { Plan }
import ./timeline
import ./wording

// Floods a damaged ship step by step, prints a timeline, and compares sizes of duct.
data Options {
  file: cli.File,
  case: Text?,                  // run this case alone
  sizes: List<Area>,            // a duct area to compare
  ducts: List<Text>,            // a duct to resize, in place of all of them
  show: Area?,                  // print the timeline for this duct area, in place of the drawn one
  limit: Limit = 15.0,          // the lean that counts as dangerous
  off_centre: OffCentre = 1.0,  // how far to each side her centre of gravity is tried
  until: Until = 24h,           // how long to follow her
  refine: Refinement = 1,       // take steps N times shorter, to check a result
}

Options is cli.Cli {
  file as "SHIP",
  case as "--case NAME",
  sizes as "--size M2",
  ducts as "--duct NAME",
  show as "--show M2",
  limit as "--limit DEGREES",
  off_centre as "--off-centre MM",
  until as "--until TIME",
  refine as "--refine N"
}

type Limit = F64 where 0.01 <= it <= 90.0, "must be from 0.01 to 90 degrees"
type Until = Duration where 1s <= it <= 8760h, "must be from 1s to a year, which is 8760h"

// The places of the ducts to resize among the ship's openings.
fn chosen_ducts(ship: Ship, options: Options) -> List<Size> {
  var chosen = List<Size>()
  for at, item in ship.openings {
    if item.kind == :duct and (options.ducts.is_empty() or options.ducts.has(item.name)) {
      chosen.push(at)
    }
  }

  for name in options.ducts {
    if not chosen.any(at => ship.openings[at].name == name) {
      fail Invalid { reason: "the ship has no duct named \"{name}\"" }
    }
  }

  if chosen.is_empty() and (options.show is not none or not options.sizes.is_empty()) {
    fail Invalid { reason: "the ship has no duct to resize" }
  }

  chosen
}

fn plan_for(ship: Ship, options: Options) -> Plan {
  drawn = Sizing.as_drawn(ship, chosen_ducts(ship, options))
  Plan {
    drawn,
    shown: if options.show is some(area) { drawn.all_at(area) } else { drawn },
    sizings: if drawn.ducts.is_empty() { [] } else { ducts.candidates(drawn, options.sizes) },
    off_centre: options.off_centre,
    settings: Settings { until: options.until, refinement: options.refine },
    limit: centidegrees(options.limit.to_radians()),
  }
}

fn heading(title: Str, plan: Plan) -> Text {
  if plan.shown == plan.drawn { "{title}\n" } else { "{title}, {comparison.caption(plan.shown)}\n" }
}

fn report(ship: Ship, title: Str, options: Options) -> Text {
  // The comparison is given all the trials of this ship. Every run is as far off centre as was
  // asked, and covers the whole of --until.
  claim before comparison.report(_, rows, _) {
    last ducts.trials returned made and identical(made, rows)
  }

  claim before ducts.trials(tried, _, millimetres, used) {
    identical(tried, ship) and millimetres == options.off_centre and used.until == options.until
  }

  claim before accuracy.checked_run(_, used) { used.until == options.until }
  claim before flanks.both_runs(_, millimetres, _) { millimetres == options.off_centre }

  plan = plan_for(ship, options)
  fitted = plan.shown.fitted_to(ship)
  runs = flanks.both_runs(fitted, plan.off_centre, plan.settings)
  text = heading(title, plan) + timeline.report(fitted, runs, plan.off_centre, plan.limit)
  if plan.sizings.is_empty() { return text }

  tried = ducts.trials(ship, plan.sizings, plan.off_centre, plan.settings)
  text + "\n" + comparison.report(plan.drawn, tried, plan.limit)
}

fn report_on_all(file: ShipFile, options: Options) -> Text {
  // The comparison is given the findings of all the file's cases, with the options that were asked
  // for.
  claim before comparison.report_on_cases(_, given) {
    last survey.findings returned made and identical(made, given)
  }

  claim before survey.findings(ship, listed, used) {
    identical(ship, file.ship)
      and identical(listed, file.cases)
      and used.off_centre == options.off_centre
      and used.settings.until == options.until
  }

  plan = plan_for(file.ship, options)
  found = survey.findings(file.ship, file.cases, plan)
  worst = survey.worst(found)
  heading("{file.ship.name}, worst case \"{worst.case}\"", plan)
    + worst.timeline
    + "\n"
    + comparison.report_on_cases(plan, found)
}

fn report_on_case(file: ShipFile, name: Str, options: Options) -> Text {
  case = file.cases.first_where(listed => listed.name == name)
    else fail Invalid { reason: "the ship has no case named \"{name}\"" }

  title = "{file.ship.name}, case \"{name}\""
  text = report(case.applied_to(file.ship), title, options) catch Problem(problem) {
    fail CaseProblem { name, problem }
  }

  if file.cases.size == 1 { return text }
  text + "\nThis is one case of {file.cases.size}, and another may be worse.\n"
}

// This is a mistake in the file, so it's looked for before any case is run, even with --case.
fn refuse_if_lost_intact(file: ShipFile, off_centre: OffCentre) {
  for case in file.cases {
    loss = flanks.intact_loss(case.applied_to(copy file.ship), off_centre) else continue
    problem = Problem.lost_intact(loss)
    loading = case.loading else fail problem
    reason = if loading.ballast.is_empty() {
      describe(problem)
    } else {
      "the ship {wording.loss(loss)} with her ballast aboard, before any damage"
    }

    fail Invalid { reason: "in loading \"{loading.name}\", {reason}" }
  }
}

fn report_on_file(file: ShipFile, options: Options) -> Text {
  refuse_if_lost_intact(file, options.off_centre)
  if options.case is some(name) { return report_on_case(file, name, options) }
  if not file.cases.is_empty() { return report_on_all(file, options) }
  report(file.ship, file.ship.name, options)
}

fn describe(problem: Problem) -> Text {
  match problem {
    :lost_intact(loss) => "the ship {wording.loss(loss)} even with no water in her"
    :unsolved(time) => "the flows at {wording.clock(time)} couldn't be worked out"
  }
}

table exit_code_for(problem: Problem) -> u8 {
  :lost_intact(_) => 2
  :unsolved(_)    => 1
}

fn complain(exit_code: u8, message: Str) -> u8 {
  io.report(exit_code, "flood: {system.unquoted_line(message)}")
}

fn main() -> u8 {
  options = cli.read<Options>("flood") catch e { return cli.report(e) }
  source = io.read(options.file.path()) catch e { return complain(2, "{e}") }
  text = report_on_file(ship_file.parse(source), options) catch e {
    return match e {
      Invalid(invalid) => complain(2, invalid.reason)
      Problem(problem) => complain(exit_code_for(problem), describe(problem))
      CaseProblem { name, problem } =>
        complain(exit_code_for(problem), "in case \"{name}\", {describe(problem)}")
    }
  }

  io.with_stdout(add => add(text)) catch e { return complain(3, "the output is incomplete: {e}") }
  0
}
