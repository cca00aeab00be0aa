// What the command refuses, and what it says.
import server/scenarios { CommandResult, run_command }
import ../flanks
import ../main { refusal, save, with_ship }
import ../samples/drawing { Breach, Damage, Drawing, box, loading }
import ../samples/long_barges { barge, fitted_barge, four_cases, gash, low_gash, one_tank_barge }
import ../samples/short_barges { pressed_up, tank_barge, top_heavy_tank_barge, two_duct_barge }
import ../samples/unsolvable { huge_hull, with_ring }
import ../settings { Settings }
import ../ship_file
import ../timeline

const overweight_barge = barge.weighing(25_000)

// Options

test "what can't be flooded is refused" with scenarios {
  with_ship(overweight_barge, () => {
    expect run_command("ship.json") == refusal("the ship sinks even with no water in her")
    expect run_command("other.json") == refusal(`"other.json": no such file or folder`)
    expect run_command(
      "ship.json "
        + each("--limit 0", "--limit nan", "--off-centre nan", "--until 0s", "--refine 0")
    ).exit_code == 2
  })
}

test "--off-centre is refused outside its range" with scenarios {
  with_ship(barge, () => {
    result = run_command("ship.json --off-centre " + each("0", "0.009", "1000.1", "-1"))
    expect result.exit_code == 2 and result.stdout == ""
    expect result.stderr.contains("must be from 0.01 to 1000 millimetres")
  })
}

test "a size is refused for a ship with no duct" with scenarios {
  with_ship(barge.plus(gash), () => {
    expect run_command("ship.json " + each("--size 1", "--show 1"))
      == refusal("the ship has no duct to resize")
  })
}

test "--case is refused for a name that isn't a case" with scenarios {
  with_ship(each(four_cases, barge.plus(gash)), () => {
    expect run_command("ship.json --case gash") == refusal(`the ship has no case named "gash"`)
  })
}

test "of two mistakes, an option's is named first only in a file with no cases" with scenarios {
  (option, reason) = each(
    ("--duct aft", `the ship has no duct named "aft"`),
    ("--case deep", `the ship has no case named "deep"`),
  )
  with_ship(overweight_barge, () => {
    expect run_command("ship.json {option}") == refusal(reason)
    save("ship.json", overweight_barge.plus(Damage { name: "none" }))
    expect run_command("ship.json {option}") == refusal("the ship sinks even with no water in her")
  })
}

// Mistakes in the file

test "a mistake in the file is named" with scenarios {
  with_ship(barge.with_room("port", tank => tank.across([5, 10])), () => {
    expect run_command("ship.json") == refusal(`compartment "port" overlaps "hold"`)
  })
}

test "a damaged file is refused or flooded, and never panics or hangs" (
  position: u16,
  new_byte: u8?,
) {
  var file = fitted_barge.file().into_bytes()
  index = Int(position) % file.size
  if new_byte is some(byte) { file[index] = byte } else { file.truncate(index) }
  ship = ship_file.parse(file).ship catch _ { return }
  runs = flanks.both_runs(ship, 1.0, Settings { until: 20s }) catch :lost_intact(_) { return }
  expect timeline.report(ship, runs, 1.0, 1500).contains("lean")
}

test "two wings are refused as one compartment, even if they're joined under the deck"
    with scenarios {
  var drawn = one_tank_barge.plus(Breach { ..low_gash, into: "wings" })
  if each(false, true) {
    drawn.compartments[0].boxes.push(box([40, 60], [-6, 6], [11, 12]))
  }

  with_ship(drawn, () => {
    expect run_command("ship.json") == refusal(
      `compartment "wings" would hold separate pools, so enter them as separate compartments`
    )
  })
}

test "a breach that no damage lists is refused" with scenarios {
  with_ship(Drawing { ..four_cases, damages: [four_cases.damages[0]] }, () => {
    expect run_command("ship.json") == refusal(`breach "dent" isn't in any damage`)
  })
}

test "ballast is refused in an unknown compartment, twice in one, or beyond what one holds"
    with scenarios {
  trimmed = loading("trimmed")
  (listed, reason) = each(
    (trimmed.with_ballast("forepeak", 10), `"forepeak", which isn't a compartment`),
    (trimmed.with_ballast("centre", 10).with_ballast("centre", 5), `"centre" twice`),
    (
      trimmed.with_ballast("centre", 360.1),
      `"centre", whose m3 must be from 0.001 to the 360 that it holds`,
    ),
  )

  with_ship(tank_barge.plus(listed), () => {
    expect run_command("ship.json") == refusal(`loading "trimmed" has ballast in ` + reason)
  })
}

// A ship that is lost before any damage

test "a ship that is lost dry is refused, and no size is tried" with scenarios {
  with_ship(two_duct_barge.gravity_height(7), () => {
    expect run_command("ship.json") == refusal("the ship capsizes even with no water in her")
  })
}

test "a ship that is lost dry on either side is refused" with scenarios {
  with_ship(barge.gravity_to_port(each(-0.5, 0.5)).gravity_height(9), () => {
    expect run_command("ship.json --until 1s").exit_code == 0
    expect run_command("ship.json --off-centre 600")
      == refusal("the ship capsizes even with no water in her")
  })
}

test "a loading is refused if she is lost dry on either side" with scenarios {
  drawn = barge.gravity_to_port(each(-0.5, 0.5)).gravity_height(9)
  with_ship(drawn.plus(loading("light")), () => {
    expect run_command("ship.json --case light --until 1s").exit_code == 0
    expect run_command("ship.json --off-centre 600")
      == refusal(`in loading "light", the ship capsizes even with no water in her`)
  })
}

test "a loading in which she is lost dry is refused, whichever case is asked for" with scenarios {
  loadings = [loading("light"), loading("top heavy").carrying(6000, at: [50, 0, 40])]
  with_ship(Drawing { ..four_cases, damages: [], loadings }, () => {
    expect run_command(each("ship.json", "ship.json --case light"))
      == refusal(`in loading "top heavy", the ship capsizes even with no water in her`)
  })
}

test "a ship that can't float by her own weights is refused, unless every loading weighs her down low"
    with scenarios {
  drawn = barge.gravity_height(11).plus(Damage { name: "none" })
  with_ship(drawn, () => {
    expect run_command("ship.json") == refusal("the ship capsizes even with no water in her")
    save("ship.json", drawn.plus(loading("lead keel").carrying(5000, at: [50, 0, 0])))
    expect run_command(`ship.json --case "none / lead keel" --until 1s`).exit_code == 0
  })
}

test "a loading that loses her with its ballast aboard is refused, whichever case is asked for"
    with scenarios {
  slack = loading("slack").with_ballast("centre", 20)
  with_ship(top_heavy_tank_barge.plus(pressed_up).plus(slack), () => {
    expect run_command(each("ship.json", `ship.json --case "pressed up"`))
      == refusal(`in loading "slack", the ship capsizes with her ballast aboard, before any damage`)
  })
}

test "a ship that needs her ballast is refused only in a loading that has none" with scenarios {
  with_ship(top_heavy_tank_barge.plus(pressed_up), () => {
    expect run_command("ship.json").exit_code == 0
    save("ship.json", top_heavy_tank_barge.plus(pressed_up).plus(loading("empty")))
    expect run_command("ship.json")
      == refusal(`in loading "empty", the ship capsizes even with no water in her`)
  })
}

test "a ship that floats dry is refused if her ballast sinks her" with scenarios {
  with_ship(tank_barge.weighing(2200).gravity_height(1).plus(pressed_up), () => {
    expect run_command("ship.json") == refusal(
      `in loading "pressed up", the ship sinks with her ballast aboard, before any damage`
    )
  })
}

// A run that can't be made

test "flows that can't be worked out end it with 1, and name the case if the file has any"
    with scenarios {
  drawn = with_ring(huge_hull, "aft", 100)
  reason = "the flows at 0:00:00.0 couldn't be worked out"
  with_ship(drawn, () => {
    expect run_command("ship.json --until 1s") == CommandResult { ..refusal(reason), exit_code: 1 }
    save("ship.json", drawn.plus(loading("light")))
    expect run_command("ship.json --until 1s" + each("", " --case light"))
      == CommandResult { ..refusal(`in case "light", ` + reason), exit_code: 1 }
  })
}
