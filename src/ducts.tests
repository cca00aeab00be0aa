import ./cases
import ./samples/drawing { Duct }
import ./samples/long_barges { barge, duct, ducted_barge, pump }
import ./survey { Plan }

fn trial(worst_lean: Centidegrees, final_lean: Centidegrees, end: Ending = :at_rest(0)) -> Trial {
  sizing = Sizing { ducts: [], areas: [] }
  wreck: Wreck? = if end is :lost(_) { Wreck { tenths: 600, lean: worst_lean } } else { none }
  Trial { sizing, worst_lean, worst_time: 1m, final_lean, ending: end, wreck }
}

test "ending up level doesn't make up for a worse lean on the way" {
  expect best([trial(1600, 0), trial(900, 700), trial(900, 0)]) == 1
}

test "a ship that sinks upright doesn't win" {
  tried = [trial(0, 0, :lost(:sinks)), trial(2000, 0)]
  expect best(tried) == 1 and first_safe(tried, 1500) is none
  expect best(tried[..1]) is none and best([]) is none
}

test "a run that was cut short doesn't win" {
  tried = [trial(100, 100, :unfinished), trial(2000, 0)]
  expect best(tried) == 1 and best(tried[..1]) is none
}

test "a run that was cut short isn't called safe" {
  expect first_safe([trial(100, 100, :unfinished), trial(1501, 0), trial(1500, 0)], 1500) == 2
}

test "the sizes are in order, and always include no duct and the drawn one" {
  drawn = Sizing { ducts: ["fore", "aft"], areas: [1.0, 2.0] }
  expect candidates(drawn, []).map(sizing => sizing.areas[1]) == [0.0, 0.5, 1.0, 2.0, 4.0, 8.0]
  expect candidates(drawn, [5.0, 0.0, 1.0, 5.0]).map(sizing => copy sizing.areas)
    == [[0.0, 0.0], [1.0, 1.0], [1.0, 2.0], [5.0, 5.0]]
}

test "with several ducts, the smaller size is the one with less area in all" {
  drawn = Sizing { ducts: ["fore", "aft"], areas: [0.1, 3.0] }
  expect candidates(drawn, [2.0, 1.0]).map(sizing => copy sizing.areas)
    == [[0.0, 0.0], [1.0, 1.0], [0.1, 3.0], [2.0, 2.0]]
}

// The trials of her only duct, as drawn, with no duct and at these areas.
fn trials(ship: Ship, asked: [Area], off_centre: OffCentre) -> List<Trial> {
  drawn = Sizing.as_drawn(ship, [1])
  plan = Plan {
    scope: :one_case,
    drawn,
    shown: drawn,
    sizings: candidates(drawn, asked),
    off_centre,
    settings: Settings {},
    limit: 1500,
  }

  survey.findings(ship, [cases.as_drawn], plan)[0].tried
}

test "every duct levels the barge in the end, but a wider one leans her less on the way" {
  ship = ducted_barge.ship()
  tried = trials(ship, [], 0.01)
  expect tried.map(each => each.final_lean) == [tried[0].worst_lean, 0, 0, 0, 0, 0]
  for at in 1..tried.size { expect 0 < tried[at].worst_lean < tried[at - 1].worst_lean }
  expect best(tried) == 5
}

test "a duct that levels the ship can also sink her" {
  ship = ducted_barge.weighing(23_100).gravity_height(2).ship()
  tried = trials(ship, [50.0], 1.0)
  expect tried[2].ending == :lost(:sinks)
  expect best(tried) == 0
}

test "a size fits its duct wherever that is among the openings" {
  sizing = Sizing.as_drawn(ducted_barge.ship(), [1]).all_at(3.0)
  expect sizing.fitted_to(barge.plus(duct).plus(pump).ship())
    == barge.plus(Duct { ..duct, area: 3 }).plus(pump).ship()
}

fn lost(tenths: Int, worst_lean: Centidegrees) -> Trial {
  Trial { ..trial(worst_lean, 0, :lost(:sinks)), wreck: Wreck { tenths, lean: worst_lean } }
}

test "cases are ranked as sides are, and a tie goes to the earlier" {
  expect worst_case([trial(4000, 0), lost(900, 10), trial(5000, 0)]) == 1
  expect worst_case([lost(901, 4000), lost(900, 10), lost(902, 5000)]) == 1
  expect worst_case([lost(900, 10), lost(900, 11), lost(900, 11)]) == 1
  expect worst_case([trial(10, 0, :unfinished), trial(11, 0), trial(11, 5, :unfinished)]) == 1
}

test "of two cases lost in the same tenth, only the leans of their worse runs count" {
  expect worst_case([Trial { ..lost(900, 10), worst_lean: 4000 }, lost(900, 11)]) == 1
}

test "a size has its worst case's figures, but every case's final lean and rest" {
  expect over_all([trial(10, 2), trial(500, 3)]) == trial(500, 3)
  expect over_all([trial(10, 9), trial(500, 3)]) == trial(500, 9)
  expect over_all([trial(10, 9, :unfinished), trial(500, 3)]) == trial(500, 9, :unfinished)
  expect over_all([trial(10, 9, :unfinished), lost(900, 3)])
    == Trial { ..lost(900, 3), final_lean: 9 }
}
