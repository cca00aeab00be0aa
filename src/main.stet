// The command: reads a ship's file, floods her, and prints the report.
import cli
import io
import system
import ./accuracy
import ./cases { Case }
import ./comparison
import ./ducts { Area, Sizing }
import ./flanks { OffCentre }
import ./run { Problem, centidegrees }
import ./settings { Refinement, Settings }
import ./ship { Ship }
import ./ship_file { Invalid, ShipFile }
import ./stops { Stop }
import ./survey { Plan }

// Floods a damaged ship step by step, prints a timeline, and compares sizes of duct.
data Options {
  file: cli.File,
  case: Text?,                  // run this case alone
  sizes: List<Area>,            // a duct area to compare
  ducts: List<Text>,            // a duct to resize, in place of all of them
  show: Area?,                  // print the timeline for this duct area, in place of the drawn one
  limit: Limit = 15.0,          // the lean that counts as dangerous
  off_centre: OffCentre = 1.0,  // how far to each side her centre of gravity is tried
  until: Until = 24h,           // how long to follow her
  refine: Refinement = 1,       // take steps N times shorter, to check a result
}

Options is cli.Cli {
  file as "SHIP",
  case as "--case NAME",
  sizes as "--size M2",
  ducts as "--duct NAME",
  show as "--show M2",
  limit as "--limit DEGREES",
  off_centre as "--off-centre MM",
  until as "--until TIME",
  refine as "--refine N"
}

type Limit = F64 where 0.01 <= it <= 90.0, "must be from 0.01 to 90 degrees"
type Until = Duration where 1s <= it <= 8760h, "must be from 1s to a year, which is 8760h"

// The places of the ducts to resize among the ship's openings.
fn chosen_ducts(ship: Ship, options: Options) -> List<Size> {
  var chosen = List<Size>()
  for at, item in ship.openings {
    if item.kind == :duct and (options.ducts.is_empty() or options.ducts.has(item.name)) {
      chosen.push(at)
    }
  }

  for name in options.ducts {
    if not chosen.any(at => ship.openings[at].name == name) {
      fail Invalid { reason: "the ship has no duct named \"{name}\"" }
    }
  }

  if chosen.is_empty() and (options.show is not none or not options.sizes.is_empty()) {
    fail Invalid { reason: "the ship has no duct to resize" }
  }

  chosen
}

// This is a mistake in the file, so it's looked for before anything is run, and in every case even
// with --case.
fn refuse_if_lost_intact(file: ShipFile, options: Options) {
  // In a file with no cases, an option that doesn't fit her is named first.
  if file.cases.is_empty() {
    _ = (chosen_cases(file, options), chosen_ducts(file.ship, options))
  }

  for case in every_case(file) {
    flanks.balance_intact(case.applied_to(copy file.ship), options.off_centre) catch problem {
      fail stops.before_damage(case, problem)
    }
  }
}

fn every_case(file: ShipFile) -> List<Case> {
  if file.cases.is_empty() { [cases.as_drawn] } else { file.cases }
}

// The cases to run.
fn chosen_cases(file: ShipFile, options: Options) -> List<Case> {
  claim if succeeds { is_as_asked(result, file, options) }

  name = options.case else return every_case(file)
  case = file.cases.first_where(listed => listed.name == name)
    else fail Invalid { reason: "the ship has no case named \"{name}\"" }
  [case]
}

// Whether these are just the case that --case names, or else all that the file has. If it has none,
// she is run as drawn.
spec fn is_as_asked(listed: [Case], file: ShipFile, options: Options) -> Bool {
  if options.case is some(name) {
    listed.size == 1
      and listed[0].name == name
      and any case in file.cases { identical(case, listed[0]) }
  } else if file.cases.is_empty() {
    listed.size == 1 and listed[0].damage is none and listed[0].loading is none
  } else {
    identical(listed, file.cases[..])
  }
}

fn plan_for(file: ShipFile, options: Options) -> Plan {
  drawn = Sizing.as_drawn(file.ship, chosen_ducts(file.ship, options))
  Plan {
    scope: if options.case is none and not file.cases.is_empty() { :all_cases } else { :one_case },
    drawn,
    shown: if options.show is some(area) { drawn.all_at(area) } else { drawn },
    sizings: if drawn.ducts.is_empty() { [] } else { ducts.candidates(drawn, options.sizes) },
    off_centre: options.off_centre,
    settings: Settings { until: options.until, refinement: options.refine },
    limit: centidegrees(options.limit.to_radians()),
  }
}

fn heading(file: ShipFile, shown_case: Str, plan: Plan) -> Text {
  var title = copy file.ship.name
  if plan.scope == :all_cases {
    title += ", worst case \"{shown_case}\""
  } else if not file.cases.is_empty() {
    title += ", case \"{shown_case}\""
  }

  if plan.shown != plan.drawn { title += ", {comparison.caption(plan.shown)}" }
  title + "\n"
}

fn report(file: ShipFile, options: Options) -> Text {
  // The comparison is given the findings of all the cases that were asked for.
  claim before comparison.sections(_, given) {
    last survey.findings returned made and identical(made, given)
  }

  claim before survey.findings(ship, listed, used) {
    identical(ship, file.ship)
      and is_as_asked(listed, file, options)
      and used.off_centre == options.off_centre
      and used.settings.until == options.until
  }

  // Every run is as far off centre as was asked, and covers the whole of --until.
  claim before flanks.both_runs(_, millimetres, _) { millimetres == options.off_centre }
  claim before accuracy.checked_run(_, used) { used.until == options.until }

  refuse_if_lost_intact(file, options)
  listed = chosen_cases(file, options)
  plan = plan_for(file, options)
  found = survey.findings(file.ship, listed, plan)
  worst = survey.worst(found)
  var sections: List<Text> = [heading(file, worst.case, plan) + worst.timeline]
  sections += comparison.sections(plan, found)
  if listed.size < file.cases.size {
    sections.push("This is one case of {file.cases.size}, and another may be worse.\n")
  }

  sections.join("\n")
}

table exit_code_for(problem: Problem) -> u8 {
  :lost_intact(_) => 2
  :unsolved(_)    => 1
}

fn complain(exit_code: u8, message: Str) -> u8 {
  io.report(exit_code, "flood: {system.unquoted_line(message)}")
}

fn main() -> u8 {
  options = cli.read<Options>("flood") catch e { return cli.report(e) }
  source = io.read(options.file.path()) catch e { return complain(2, "{e}") }
  text = report(ship_file.parse(source), options) catch e {
    return match e {
      Invalid(invalid) => complain(2, invalid.reason)
      Stop(stop) => complain(exit_code_for(stop.problem), stop.message())
    }
  }

  io.with_stdout(add => add(text)) catch e { return complain(3, "the output is incomplete: {e}") }
  0
}
