import ./geometry { point }
import ./samples { barge }

test "the cases are in the damages' order, each through all the loadings" {
  damages = [Damage { name: "gash" }, Damage { name: "dent" }]
  loadings = [Loading { name: "light", weights: [] }, Loading { name: "laden", weights: [] }]
  both = of(damages, loadings)
  expect both.map(case => copy case.name)
    == ["gash / light", "gash / laden", "dent / light", "dent / laden"]
  expect both[2].damage == damages[1] and both[2].loading == loadings[0]

  expect of(damages, [])[1] == Case { name: "dent", damage: damages[1] }
  expect of([], loadings)[1] == Case { name: "laden", loading: loadings[1] }
  expect of([], []).is_empty()
}

const fittings = samples.gash + samples.door + samples.vent + samples.duct + samples.pump

fn damaged(damage: Damage) -> Ship { Case { name: "case", damage }.applied_to(barge(fittings)) }

test "a damage has only its own breaches, and not its failed pumps" {
  expect damaged(Damage { name: "all", breaches: ["gash"] }) == barge(fittings)
  expect damaged(Damage { name: "no hole" }) == barge(fittings.replace(samples.gash, ""))
  expect damaged(Damage { name: "no pump", breaches: ["gash"], failed_pumps: ["bilge"] })
    == barge(fittings.replace(samples.pump, ""))
}

test "a door that is stuck open never closes" {
  expect damaged(Damage { name: "jammed", breaches: ["gash"], stuck_open: ["hold door"] })
    == barge(fittings.replace(`"closes_at": 60,`, ""))
}

test "a loading is carried on top of her own weights, and leaves her openings as drawn" {
  loading = Loading { name: "laden", weights: [Bulk.at(point(50.0, 3.0, 1.0), 5000.0)] }
  ship = Case { name: "laden", loading }.applied_to(barge(fittings))
  expect ship.weight.volume.is_near(15_000.0, 1e-6)
  expect (ship.weight.centre() - point(50.0, 1.0, 5.0)).length() < 1e-9
  expect ship.openings == barge(fittings).openings
}
