// The command: reads a ship's file, floods her, and prints the report.
import cli
import io
import system
import ./flooding { Centidegrees, Problem, Settings }
import ./ship { Ship }
import ./ship_file { Invalid }
import ./timeline
import ./wording

// Floods a damaged ship step by step, and prints a timeline of her lean.
data Options {
  file: cli.File,
  limit: Limit = 15.0,     // the lean that counts as dangerous
  until: Until = 24h,      // how long to follow her
  refine: Refinement = 1,  // take steps N times shorter, to check a result
}

Options is cli.Cli {
  file as "SHIP", limit as "--limit DEGREES", until as "--until TIME", refine as "--refine N"
}

type Limit = F64 where 0.01 <= it <= 90.0, "must be from 0.01 to 90 degrees"
type Until = Duration where 1s <= it <= 8760h, "must be from 1s to a year, which is 8760h"
type Refinement = Int where 1 <= it <= 100

fn report(ship: Ship, options: Options) -> Text {
  settings = Settings { until: options.until, refinement: options.refine }
  limit = flooding.centidegrees(options.limit.to_radians())
  "{ship.name}\n\n" + timeline.report(ship, flooding.flood(ship, settings), limit)
}

fn complain(exit_code: u8, message: Str) -> u8 {
  io.report(exit_code, "flood: {system.unquoted_line(message)}")
}

fn main() -> u8 {
  options = cli.read<Options>("flood") catch e { return cli.report(e) }
  source = io.read(options.file.path()) catch e { return complain(2, "{e}") }
  text = report(ship_file.parse(source), options) catch e {
    return match e {
      Invalid(invalid) => complain(2, invalid.reason)
      Problem(:lost_intact(loss)) =>
        complain(2, "the ship {wording.loss(loss)} even with no water in her")
      Problem(:unsolved(time)) =>
        complain(1, "the flows at {wording.clock(time)} couldn't be worked out")
    }
  }

  io.with_stdout(add => add(text)) catch e { return complain(3, "the output is incomplete: {e}") }
  0
}
