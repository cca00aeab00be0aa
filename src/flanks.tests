import ./balance { Loss }
import ./samples/drawing { Tenths, ballasted }
import ./samples/long_barges { barge, gash, lolling_barge }
import ./samples/short_barges { unstable_barge }

// A run of the dry barge, who leans 0.0264° for each millimetre, made to end as it's told.
fn run_of(millimetres: F64, until: Duration, loss: Loss? = none) -> Run {
  Run { ..flooding.flood(barge.ship().off_centre(:port, millimetres), Settings { until }), loss }
}

fn expect_worse(worse: Run, better: Run) {
  expect Runs { starboard: worse, port: better }.worse_flank() == :starboard
  expect Runs { starboard: better, port: worse }.worse_flank() == :port
}

fn expect_tie(one: Run, other: Run) {
  expect Runs { starboard: one, port: other }.worse_flank() == :starboard
  expect Runs { starboard: other, port: one }.worse_flank() == :starboard
}

test "lost is worse than afloat, however little she leaned" {
  expect_worse(run_of(1.0, 2s, :sinks), run_of(100.0, 2s))
}

test "of two losses the sooner is worse, to a tenth of a second, and then the greater lean" {
  expect_worse(run_of(1.0, 1049ms, :sinks), run_of(100.0, 1050ms, :capsizes))
  expect_worse(run_of(100.0, 1049ms, :sinks), run_of(1.0, 950ms, :sinks))
  expect_tie(run_of(1.0, 1049ms, :sinks), run_of(1.0, 950ms, :sinks))
}

test "afloat, the greater lean is worse, to a hundredth of a degree" {
  expect_worse(run_of(1.0, 1s), run_of(0.9, 1s))
  expect_tie(run_of(1.0, 1s), run_of(1.3, 1s))
}

test "the worst lean is the greatest of both runs, even if the other lost her sooner" {
  runs = Runs { starboard: run_of(1.0, 1s, :sinks), port: run_of(100.0, 2s) }
  expect runs.worst().heel == -263 and runs.ending(barge.ship()) == :lost(:sinks)
}

test "a file that undoes the offset exactly doesn't keep her from lolling to that side" {
  ship = lolling_barge.gravity_to_port(each(-0.001, 0.001)).ship()
  runs = both_runs(ship, 1.0, Settings { until: 1s })
  expect runs.starboard.frames[0].heel > 1400 and runs.port.frames[0].heel < -1400
}

test "the offset is exact if her damage makes her lean, even where the file undoes it" {
  ship = barge.plus(gash).gravity_to_port(0.001).ship()
  expect both_runs(ship, 1.0, Settings { until: 1s }).starboard.frames[0].position.attitude.heel
    == 0.0
}

test "a ship that is tender or unstable for a time leans as far as with far shorter steps, to 0.1°" (
  top_heaviness: Tenths,
  duct_size: Tenths,
  narrower: Tenths,
  has_ballast: Bool,
  is_barely_off_centre: Bool,
) {
  set_time_limit(120s)

  var drawn = unstable_barge.gravity_height(4.3 + F64(top_heaviness) * 0.02)
  drawn.ducts[0].area = 2.5 - F64(duct_size) * 0.2

  // Her port breach may be a little narrower, which starts her off at once.
  drawn.breaches[1] = drawn.breaches[1].across([4.5, 5.5 - F64(narrower * narrower) / 1000])
  amount: Size = if has_ballast { 75 } else { 0 }
  ship = ballasted(drawn.ship(), [amount, amount])
  off_centre: OffCentre = if is_barely_off_centre { 0.01 } else { 1.0 }

  run = both_runs(ship, off_centre, Settings { until: 150s }).starboard
  fine = flooding.flood(ship.off_centre(:starboard, off_centre), Settings {
    until: 150s,
    refinement: 50,
  })

  expect run.loss == fine.loss
  expect (run.worst().lean() - fine.worst().lean()).abs() <= 10
}
