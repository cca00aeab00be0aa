import ./geometry { point }
import ./samples/drawing { Drawing }
import ./samples/long_barges { door, fitted_barge }

test "the cases are in the damages' order, each through all the loadings" {
  damages = [Damage { name: "gash" }, Damage { name: "dent" }]
  loadings = [Loading { name: "light", weights: [] }, Loading { name: "laden", weights: [] }]
  both = of(damages, loadings)
  expect both.map(case => copy case.name)
    == ["gash / light", "gash / laden", "dent / light", "dent / laden"]
  expect both[2].damage == damages[1] and both[2].loading == loadings[0]

  expect of(damages, [])[1] == Case { name: "dent", damage: damages[1] }
  expect of([], loadings)[1] == Case { name: "laden", loading: loadings[1] }
  expect of([], []).is_empty()
}

fn damaged(damage: Damage) -> Ship {
  Case { name: "case", damage }.applied_to(fitted_barge.ship())
}

test "a damage has only its own breaches, and not its failed pumps" {
  expect damaged(Damage { name: "all", breaches: ["gash"] }) == fitted_barge.ship()
  expect damaged(Damage { name: "no hole" }) == Drawing { ..fitted_barge, breaches: [] }.ship()
  expect damaged(Damage { name: "no pump", breaches: ["gash"], failed_pumps: ["bilge"] })
    == Drawing { ..fitted_barge, pumps: [] }.ship()
}

test "a door that is stuck open never closes" {
  expect damaged(Damage { name: "jammed", breaches: ["gash"], stuck_open: ["hold door"] })
    == Drawing { ..fitted_barge, doors: [door.never_closing()] }.ship()
}

test "a loading is carried on top of her own weights, and leaves her openings as drawn" {
  loading = Loading { name: "laden", weights: [Bulk.at(point(50.0, 3.0, 1.0), 5000.0)] }
  ship = Case { name: "laden", loading }.applied_to(fitted_barge.ship())
  expect ship.weight.volume.is_near(15_000.0, 1e-6)
  expect (ship.weight.centre() - point(50.0, 1.0, 5.0)).length() < 1e-9
  expect ship.openings == fitted_barge.ship().openings
}
