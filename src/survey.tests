import ./samples/drawing { loading }
import ./samples/long_barges { barge }
import ./samples/unsolvable { huge_hull, with_ring }
import ./stops { Stop }

// Shows the drawn size, and compares none.
fn plan_of(drawn: Sizing) -> Plan {
  Plan {
    scope: :all_cases,
    drawn,
    shown: drawn,
    sizings: [],
    off_centre: 1.0,
    settings: Settings { until: 1s },
    limit: 1500,
  }
}

test "a run that can't be made names the first case that it happens in" {
  file = barge
    .plus(loading("light"))
    .plus(loading("ore").carrying(20_000, at: [50, 0, 1]))
    .plus(loading("lead").carrying(30_000, at: [50, 0, 1]))
    .parsed()

  plan = plan_of(Sizing.as_drawn(file.ship, []))
  expect findings(file.ship, file.cases, plan) fails Stop {
    culprit: :case("ore"),
    problem: :lost_intact(:sinks),
  }
}

test "of several sizes that can't be run, one case reports the shown one, and all cases the smallest" {
  // With the duct she fails at once, and without it only when the second ring is holed.
  var ship = with_ring(with_ring(huge_hull, "aft", 100), "fore", 170).ship()
  ship.openings[1].opens_at = 500ms
  drawn = Sizing.as_drawn(ship, [2])
  (scope, time) = each((Scope.one_case, 0s), (Scope.all_cases, 500ms))
  plan = Plan { ..plan_of(drawn), scope, sizings: [drawn.all_at(0.0), drawn] }
  _ = findings(ship, [cases.as_drawn], plan) catch stop {
    expect stop.problem is :unsolved(failed_at) and time <= failed_at < time + 50ms
    return
  }

  panic("every size was run")
}
