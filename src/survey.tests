import ./samples/drawing { loading }
import ./samples/long_barges { barge }
import ./stops { Stop }

test "a run that can't be made names the first case that it happens in" {
  file = barge
    .plus(loading("light"))
    .plus(loading("ore").carrying(20_000, at: [50, 0, 1]))
    .plus(loading("lead").carrying(30_000, at: [50, 0, 1]))
    .parsed()

  drawn = Sizing.as_drawn(file.ship, [])
  plan = Plan {
    scope: :all_cases,
    drawn,
    shown: drawn,
    sizings: [],
    off_centre: 1.0,
    settings: Settings { until: 1s },
    limit: 1500,
  }

  expect findings(file.ship, file.cases, plan) fails Stop {
    place: :case("ore"),
    problem: :lost_intact(:sinks),
  }
}
