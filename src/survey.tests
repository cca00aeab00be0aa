import ./samples
import ./ship_file
import ./stops { Stop }

// No file is known whose flows can't be worked out, so the problem here is a ship that sinks dry.
test "a run that can't be made names the first case that it happens in" {
  file = ship_file.parse(samples.barge_file(`
    , "loadings": [{"name": "light", "weights": []},
                   {"name": "ore", "weights": [{"name": "ore", "tonnes": 20000, "at": [50, 0, 1]}]},
                   {"name": "lead", "weights": [{"name": "lead", "tonnes": 30000, "at": [50, 0, 1]}]}]
    `))

  drawn = Sizing.as_drawn(file.ship, [])
  plan = Plan {
    scope: :all_cases,
    drawn,
    shown: drawn,
    sizings: [],
    off_centre: 1.0,
    settings: Settings { until: 1s },
    limit: 1500,
  }

  expect findings(file.ship, file.cases, plan) fails Stop {
    place: :case("ore"),
    problem: :lost_intact(:sinks),
  }
}
