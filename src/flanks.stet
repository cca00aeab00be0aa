// Floods a ship twice, with her weight off centre to each flank, and finds the worse run.
import ./accuracy
import ./balance { Flank }
import ./ending { Ending }
import ./flooding
import ./run { Centidegrees, Frame, Run }
import ./settings { Settings }
import ./ship { Ship }
import ./wording { tenths }

pub type OffCentre = F64 where 0.01 <= it <= 1000.0, "must be from 0.01 to 1000 millimetres"

// Only `both_runs` gives these out, so no report can be made from one side alone.
pub type Runs { pub readonly starboard: Run, pub readonly port: Run }

pub fn both_runs(ship: Ship, off_centre: OffCentre, settings: Settings) -> Runs {
  claim if succeeds {
    run_toward(:starboard, ship, off_centre, settings) returns run
      and identical(result.starboard, run)
  }

  claim if succeeds {
    run_toward(:port, ship, off_centre, settings) returns run and identical(result.port, run)
  }

  Runs {
    starboard: run_toward(:starboard, ship, off_centre, settings),
    port: run_toward(:port, ship, off_centre, settings),
  }
}

// Fails as `both_runs` would, if she has no balance to start from on either flank.
pub fn balance_intact(ship: Ship, off_centre: OffCentre) {
  for flank in Flank.all { _ = flooding.intact(ship.off_centre(flank, off_centre)) }
}

// A file can undo the offset exactly. If nothing then makes her lean, she may be on a knife's edge,
// so she is run again a hair further over.
fn run_toward(flank: Flank, ship: Ship, off_centre: OffCentre, settings: Settings) -> Run {
  claim if succeeds {
    accuracy.checked_run(ship.off_centre(flank, off_centre), settings) returns exact
      and if stays_centred(exact) {
        accuracy.checked_run(ship.off_centre(flank, off_centre + hair), settings) returns further
          and identical(result, further)
      } else {
        identical(result, exact)
      }
  }

  run = accuracy.checked_run(ship.off_centre(flank, off_centre), settings)
  if not stays_centred(run) { return run }
  accuracy.checked_run(ship.off_centre(flank, off_centre + hair), settings)
}

const hair = 0.01  // millimetres

// An intact ship's heel is exactly 0 only if she has no lever at all.
fn stays_centred(run: Run) -> Bool {
  run.frames[0].position.attitude.heel == 0.0 and run.worst().heel == 0 and run.loss is none
}

pub spec fn Runs.is_afloat(self) -> Bool { @starboard.loss is none and @port.loss is none }

// Whether she never leaned more than this, either way, in any step of either run.
pub spec fn Runs.stays_within(self, lean: Int) -> Bool {
  (every frame in @starboard.frames { -lean <= frame.heel <= lean })
    and every frame in @port.frames { -lean <= frame.heel <= lean }
}

// Whether neither run ended with more lean than this, either way.
pub spec fn Runs.ends_within(self, lean: Int) -> Bool {
  -lean <= @starboard.last().heel <= lean and -lean <= @port.last().heel <= lean
}

// What runs and cases are ranked by. Times and leans count only as they're printed.
pub type Severity = afloat(worst_lean: Centidegrees) | lost(Wreck)

// When a run lost her, in tenths of a second, and the most that she had leaned in it.
pub data Wreck { tenths: Int, lean: Centidegrees }

pub fn Wreck.of(run: Run) -> Wreck? {
  run.loss.map(_ => Wreck { tenths: tenths(run.last().time), lean: run.worst().lean() })
}

pub fn Severity.of(run: Run) -> Severity {
  if Wreck.of(run) is some(wreck) { :lost(wreck) } else { :afloat(run.worst().lean()) }
}

pub fn Severity.is_worse_than(self, other: Severity) -> Bool {
  match (self, other) {
    (:afloat(lean), :afloat(other_lean)) => lean > other_lean
    (:afloat(_), :lost(_)) => false
    (:lost(_), :afloat(_)) => true
    (:lost(own), :lost(theirs)) =>
      own.tenths < theirs.tenths or own.tenths == theirs.tenths and own.lean > theirs.lean
  }
}

pub fn Runs.worse_flank(self) -> Flank {
  if Severity.of(@port).is_worse_than(Severity.of(@starboard)) { :port } else { :starboard }
}

// The run that is reported.
pub fn Runs.worse(self) -> read Run {
  claim (result.loss is none) == @is_afloat()

  @toward(@worse_flank())
}

// The run that isn't reported.
pub fn Runs.other(self) -> read Run { @toward(@worse_flank().opposite()) }

fn Runs.toward(self, flank: Flank) -> read Run {
  if flank == :port { @port } else { @starboard }
}

// The frame with the greatest lean of both runs. If she stays afloat, it's in the worse one.
pub fn Runs.worst(self) -> read Frame {
  claim @stays_within(result.heel.abs())
  claim if @is_afloat() { identical(result, @worse().worst()) }

  (starboard, port) = (@starboard.worst(), @port.worst())
  if port.lean() > starboard.lean() { port } else { starboard }
}

// How the worse run ended, except that she is at rest only if she is in both.
pub fn Runs.ending(self, ship: Ship) -> Ending {
  claim (result is :lost(_)) == not @is_afloat()
  claim (result is :at_rest(_))
    == (ending.of(ship, @starboard) is :at_rest(_) and ending.of(ship, @port) is :at_rest(_))
  claim result == :unfinished or result == ending.of(ship, @worse())

  (worse, other) = (ending.of(ship, @worse()), ending.of(ship, @other()))
  if worse is :at_rest(_) and other == :unfinished { :unfinished } else { worse }
}
