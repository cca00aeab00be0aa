// The report on all of a file's cases.
import server/scenarios { CommandResult, run_command }
import ../main { cells_after, save, with_ship, with_text }
import ../samples/drawing {
  Breach, Damage, Door, Drawing, Loading, Pump, Tenths, box, loading, room,
}
import ../samples/long_barges {
  aft_duct, barge, door, duct, ducted_barge, four_cases, gash, hold, light_barge, low_barge,
  low_gash, pump, sinking_barge,
}
import ../samples/ships { ferry_cases_file }

test "the worst case is shown, then all the cases, and then the sizes over them all"
    with scenarios {
  expected = """
    Barge, worst case "gash / laden"
    Shown with her centre of gravity 1 mm to starboard.

          time        heel   trim  draft m  water m³  lean          event
     0:00:00.0  1.03° port  level     5.00       0.0  ##            intact
                                                                    breach "gash" is under water
     0:00:00.0  1.03° port  level     5.00       0.0  ##            starboard floods through breach "gash"
     0:00:00.0  1.03° port  level     5.00       0.0  ##            port floods through duct "cross"
     0:00:01.6  0.34° port  level     5.02      34.5  #
     0:00:03.2  0.35° stbd  level     5.04      71.0  #
     0:00:05.0  1.05° stbd  level     5.05     108.9  ##
     0:00:06.9  1.75° stbd  level     5.07     148.2  ###
     0:00:09.0  2.45° stbd  level     5.09     189.2  ####
     0:00:11.3  3.15° stbd  level     5.11     231.9  ######
     0:00:13.9  3.85° stbd  level     5.13     276.7  #######
     0:00:16.9  4.54° stbd  level     5.15     324.2  ########
     0:00:20.4  5.24° stbd  level     5.17     375.0  #########
     0:00:24.9  5.93° stbd  level     5.19     431.2  ##########
     0:00:31.7  6.62° stbd  level     5.21     498.8  ###########
     0:00:40.5  6.95° stbd  level     5.24     557.9  ############  WORST LEAN
     0:01:00.4  6.26° stbd  level     5.28     615.5  ###########
     0:01:13.8  5.56° stbd  level     5.29     638.1  #########
     0:01:27.5  4.87° stbd  level     5.31     660.1  ########
     0:01:42.1  4.17° stbd  level     5.33     682.3  #######
     0:01:57.7  3.47° stbd  level     5.34     704.6  ######
     0:02:14.3  2.77° stbd  level     5.36     726.9  #####
     0:02:32.3  2.08° stbd  level     5.37     749.2  ####
     0:02:52.1  1.38° stbd  level     5.38     771.6  ###
     0:03:14.4  0.68° stbd  level     5.40     794.1  ##
     0:03:40.3  0.02° port  level     5.41     816.5  #
     0:04:12.7  0.71° port  level     5.42     839.0  ##
     0:05:01.5  1.40° port  level     5.43     861.1  ###
     0:05:48.2  1.66° port  level     5.43     869.3  ###           at rest
    24:00:00.0  1.67° port  level     5.43     869.6  ###           end of the run

    compartment  holds m³  most m³  final m³  flooded at  first through
    starboard       960.0    495.1     416.2   0:00:00.0  breach "gash"
    port            960.0    453.4     453.4   0:00:00.0  duct "cross"

    Worst lean: 6.95° stbd at 0:00:40.5, within the limit of 10.00°.
    Final lean: 1.67° port, at rest from 0:05:48.2.
    With her centre of gravity to port, her final lean is 1.75° port.

    All cases, with "cross" at 0.5 m²

    case          worst lean         at  final lean  outcome           smallest that serves
    gash / light       3.95°  0:00:34.5       0.02°  within the limit  no duct
    gash / laden       6.95°  0:00:40.5       1.75°  within the limit  no duct
    dent / light       1.86°  0:01:23.3       0.02°  within the limit  no duct
    dent / laden       5.64°  0:01:45.0       1.75°  within the limit  0.5 m²

    Sizes of "cross", judged by the worst lean of every case

    area m²      worst lean         at  final lean  outcome           worst case
    no duct          11.43°  0:03:03.0      11.43°  OVER the limit    dent / laden
    0.5 (drawn)       6.95°  0:00:40.5       1.75°  within the limit  gash / laden
    1                 5.05°  0:00:34.3       1.75°  within the limit  gash / laden
    2                 2.63°  0:00:29.7       1.75°  within the limit  dent / laden

    Least worst lean: 2.63°, with 2 m².
    Smallest that stays within 10.00°: 0.5 m².

    """

  with_ship(four_cases, () => {
    expect run_command("ship.json --size 1 --size 2 --limit 10")
      == CommandResult { stdout: expected }
  })
}

test "the ferry needs a wider duct if the gash reaches her store" with scenarios {
  set_time_limit(120s)
  expected = """
    Ferry, worst case "wing and store"
    Shown with her centre of gravity 1 mm to starboard. The other side is no worse.

         time         heel       trim  draft m  water m³  lean              event
    0:00:00.0   0.04° stbd  0.06° aft     4.50       0.0  #                 intact
                                                                            breach "collision" is under water
                                                                            breach "store side" is under water
    0:00:00.0   0.04° stbd  0.06° aft     4.50       0.1  #                 starboard wing floods through breach "collision"
                                                                            store floods through breach "store side"
    0:00:02.6   4.60° stbd  0.05° aft     4.57     146.3  ##
    0:00:03.4   6.00° stbd  0.04° aft     4.58     195.4  ###               port wing floods through duct "cross duct"
    0:00:06.8  10.55° stbd  0.02° aft     4.64     382.6  ####
    0:00:09.4  13.13° stbd      level     4.67     511.1  #####             engine room floods through door "wing access"
    0:00:11.9  15.02° stbd  0.02° fwd     4.69     620.7  #####!            lean is over the limit of 15.00°
    0:00:12.9  15.66° stbd  0.02° fwd     4.70     661.8  #####!            vent "car deck starboard" is under water
    0:00:12.9  15.66° stbd  0.02° fwd     4.70     661.9  #####!            car deck floods through vent "car deck starboard"
    0:00:26.9  18.69° stbd  0.10° fwd     4.82    1018.8  #####!!
    0:00:48.7  18.45° stbd  0.15° fwd     5.02    1372.5  #####!!
    0:01:00.0  17.85° stbd  0.16° fwd     5.13    1544.5  #####!!           door "wing access" closes
    0:01:00.3  17.84° stbd  0.16° fwd     5.14    1547.8  #####!!           starboard wing is full
    0:01:37.3  16.37° stbd  0.19° fwd     5.37    1902.2  #####!
    0:02:00.0  15.59° stbd  0.21° fwd     5.50    2088.5  #####!            pump "bilge" starts
    0:02:19.2  14.99° stbd  0.22° fwd     5.59    2224.8  ######            lean is back within the limit
    0:03:32.5  13.28° stbd  0.25° fwd     5.83    2577.5  #####
    0:09:18.5  15.01° stbd  0.24° fwd     5.90    2780.0  #####!            lean is over the limit of 15.00°
    0:14:44.5  19.56° stbd  0.19° fwd     5.81    2891.1  #####!!
    0:20:22.5  24.11° stbd  0.14° fwd     5.71    3055.4  #####!!!!
    0:26:45.9  28.66° stbd  0.07° fwd     5.61    3284.0  #####!!!!!!
    0:30:41.0  33.21° stbd      level     5.48    3417.9  #####!!!!!!!
    0:33:02.8  37.76° stbd  0.10° aft     5.34    3503.4  #####!!!!!!!!!
    0:34:03.1  42.31° stbd  0.19° aft     5.16    3526.2  #####!!!!!!!!!!
    0:34:11.4  45.56° stbd  0.25° aft     4.99    3522.2  #####!!!!!!!!!!!  WORST LEAN
                                                                            SHIP LOST: she capsizes

    compartment     holds m³  most m³  final m³  flooded at  first through
    starboard wing     585.2    585.2     585.2   0:00:00.0  breach "collision"
    port wing          585.2    377.1      85.0   0:00:03.4  duct "cross duct"
    engine room       1122.0    945.6     906.4   0:00:09.4  door "wing access"
    store              777.6    645.1     522.1   0:00:00.0  breach "store side"
    car deck          5832.0   1423.5    1423.5   0:00:12.9  vent "car deck starboard"

    The ship is lost: she capsizes at 0:34:11.4. Her worst lean until then is 45.56°.

    All cases, with "cross duct" at 0.5 m²

    case            worst lean         at  final lean  outcome           smallest that serves
    starboard           15.13°  0:00:24.1       0.11°  OVER the limit    3 m²
    port                14.98°  0:00:21.7       0.09°  within the limit  0.5 m²
    wing and store        lost          -           -  she capsizes      3 m²

    Sizes of "cross duct", judged by the worst lean of every case

    area m²      worst lean         at  final lean  outcome           worst case
    no duct            lost          -           -  she capsizes      wing and store
    0.5 (drawn)        lost          -           -  she capsizes      wing and store
    3                14.28°  0:00:19.0       0.15°  within the limit  wing and store

    Least worst lean: 14.28°, with 3 m².
    Smallest that stays within 15.00°: 3 m².

    """

  with_text(ferry_cases_file, () => {
    expect run_command("ship.json --size 3 --until 1h") == CommandResult { stdout: expected }
  })
}

test "each case can have a size that serves, though none serves them all" with scenarios {
  expected = """
    Barge, worst case "both sides"
    Shown with her centre of gravity 1 mm to port. The other side is no worse.

         time         heel       trim  draft m  water m³  lean              event
    0:00:00.0   0.01° port      level     5.00       0.0  #                 intact
                                                                            breach "gash" is under water
                                                                            breach "aft gash" is under water
    0:00:00.0   0.01° port      level     5.00       0.0  #                 starboard floods through breach "gash"
                                                                            port aft floods through breach "aft gash"
    0:00:00.0   0.01° port      level     5.00       0.1  #                 port floods through duct "cross"
    0:00:03.4   0.07° port  0.06° aft     5.08     153.3  #
    0:00:07.1   0.19° port  0.12° aft     5.15     308.2  #
    0:00:11.2   0.37° port  0.18° aft     5.23     461.5  #
    0:00:15.9   0.61° port  0.25° aft     5.31     614.1  #
    0:00:21.4   0.95° port  0.31° aft     5.38     767.8  #
    0:00:28.5   1.42° port  0.38° aft     5.46     920.3  ##
    0:00:39.8   2.17° port  0.45° aft     5.53    1073.1  ###
    0:01:16.0   3.47° port  0.49° aft     5.60    1224.9  ####
    0:01:35.1   4.01° port  0.51° aft     5.63    1279.1  ####!             lean is over the limit of 4.00°
    0:02:30.2   5.53° port  0.57° aft     5.70    1398.3  ####!!
    0:02:35.0   5.67° port  0.58° aft     5.71    1406.5  ####!!            port aft is full
    0:03:18.1   7.20° port  0.66° aft     5.78    1470.2  ####!!!!
    0:03:44.5   8.73° port  0.73° aft     5.85    1500.1  ####!!!!!!
    0:03:59.2  10.26° port  0.80° aft     5.93    1512.6  ####!!!!!!!
    0:04:07.0  11.78° port  0.85° aft     6.01    1515.9  ####!!!!!!!!!
    0:04:10.6  13.30° port  0.90° aft     6.09    1514.2  ####!!!!!!!!!!
    0:04:11.8  14.83° port  0.95° aft     6.17    1512.2  ####!!!!!!!!!!!!
    0:04:11.9  15.29° port  0.96° aft     6.20    1512.0  ####!!!!!!!!!!!!  WORST LEAN
                                                                            SHIP LOST: she capsizes

    compartment  holds m³  most m³  final m³  flooded at  first through
    starboard       520.0    410.9     345.9   0:00:00.0  breach "gash"
    port            520.0    516.2     516.2   0:00:00.0  duct "cross"
    port aft        650.0    650.0     650.0   0:00:00.0  breach "aft gash"

    The ship is lost: she capsizes at 0:04:11.9. Her worst lean until then is 15.29°.

    All cases, with "cross" at 0.5 m²

    case        worst lean         at  final lean  outcome           smallest that serves
    one side         3.12°  0:00:35.3       0.01°  within the limit  0.5 m²
    both sides        lost          -           -  she capsizes      no duct

    Sizes of "cross", judged by the worst lean of every case

    area m²      worst lean         at  final lean  outcome         worst case
    no duct           4.03°  0:00:38.0       4.03°  OVER the limit  one side
    0.5 (drawn)        lost          -           -  she capsizes    both sides
    4                  lost          -           -  she capsizes    both sides

    Least worst lean: 4.03°, with no duct.
    No size that was tried brings her to rest without passing 4.00°.

    """

  drawn = low_barge(wings: [40, 60])
    .plus(room("port aft", [15, 40], [6, 10], [0, 6.5]))
    .plus(low_gash)
    .plus(Breach { name: "aft gash", into: "port aft", hole: box([30, 34], [10, 10], [0, 1]) })
    .plus(Damage { name: "one side", breaches: ["gash"] })
    .plus(Damage { name: "both sides", breaches: ["gash", "aft gash"] })
  with_ship(drawn, () => {
    expect run_command("ship.json --size 4 --limit 4") == CommandResult { stdout: expected }
  })
}

test "a ship with no ducts has a row for each case, and a tie goes to the earlier" with scenarios {
  expected = """
    Barge, worst case "door and pump"
    Shown with her centre of gravity 1 mm to starboard. The other side is no worse.

          time        heel   trim  draft m  water m³  lean     event
     0:00:00.0  0.01° stbd  level     4.00       0.0  #        intact
                                                               breach "gash" is under water
     0:00:00.0  0.01° stbd  level     4.00       0.0  #        starboard floods through breach "gash"
     0:00:00.0  0.02° stbd  level     4.00       0.3  #        hold floods through door "manhole"
     0:00:02.3  0.61° stbd  level     4.02      45.1  #
     0:00:04.7  1.20° stbd  level     4.04      91.3  ##
     0:00:07.2  1.78° stbd  level     4.07     136.6  ##
     0:00:10.0  2.36° stbd  level     4.09     182.5  ###
     0:00:13.1  2.94° stbd  level     4.11     228.9  ####
     0:00:16.7  3.52° stbd  level     4.13     276.1  ####
     0:00:21.1  4.11° stbd  level     4.15     325.7  #####
     0:00:27.2  4.70° stbd  level     4.17     376.7  ######
     0:00:39.2  5.28° stbd  level     4.20     432.4  ######
     0:02:33.8  5.56° stbd  level     4.28     593.6  ######
     0:04:44.0  5.57° stbd  level     4.36     754.9  ######
     0:07:06.3  5.60° stbd  level     4.44     915.1  ######
     0:09:46.5  5.64° stbd  level     4.52    1075.5  #######
     0:12:53.2  5.69° stbd  level     4.60    1235.8  #######
     0:16:48.0  5.76° stbd  level     4.67    1396.2  #######
     0:22:59.8  5.85° stbd  level     4.75    1556.5  #######
     0:26:22.7  5.88° stbd  level     4.77    1595.4  #######  WORST LEAN
     0:27:06.8  5.88° stbd  level     4.77    1599.3  #######  at rest
    24:00:00.0  5.88° stbd  level     4.78    1602.3  #######  end of the run

    compartment  holds m³  most m³  final m³  flooded at  first through
    starboard       960.0    450.0     450.0   0:00:00.0  breach "gash"
    port            960.0      0.0       0.0         dry
    hold           2880.0   1152.3    1152.3   0:00:00.0  door "manhole"

    Worst lean: 5.88° stbd at 0:26:22.7, within the limit of 15.00°.
    Final lean: 5.88° stbd, at rest from 0:27:06.8.

    All cases

    case           worst lean         at  final lean  outcome
    as drawn            5.07°  0:00:36.3       5.07°  not yet at rest
    pump out            5.07°  0:00:36.3       5.07°  within the limit
    door and pump       5.88°  0:26:22.7       5.88°  within the limit
    door open           5.88°  0:26:22.7       5.88°  not yet at rest
    no hole             0.01°  0:00:00.0       0.01°  within the limit

    """

  holed = Damage { name: "as drawn", breaches: ["gash"] }
  drawn = light_barge
    .plus(hold)
    .plus(low_gash)
    .plus(
      Door {
        name: "manhole",
        between: ("starboard", "hold"),
        hole: box([50, 50.5], [-6, -6], [0, 0.5]),
      }.shut()
    )
    .plus(Pump { ..pump, intake: [50, 0, 0], m3_per_hour: 100, starts_at: 100_000 })
    .plus(holed)
    .plus(Damage { ..holed, name: "pump out", failed_pumps: ["bilge"] })
    .plus(Damage {
      ..holed,
      name: "door and pump",
      stuck_open: ["manhole"],
      failed_pumps: ["bilge"],
    })
    .plus(Damage { ..holed, name: "door open", stuck_open: ["manhole"] })
    .plus(Damage { name: "no hole", failed_pumps: ["bilge"] })
  with_ship(drawn, () => {
    expect run_command("ship.json") == CommandResult { stdout: expected }
  })
}

test "of cases that lose her, the one that does so soonest is the worst" with scenarios {
  laden = loading("laden").carrying(200, at: [50, 0, 2])
  with_ship(sinking_barge.plus(loading("light")).plus(laden), () => {
    output = run_command("ship.json --size 0.5").stdout
    expect output.starts_with("Barge, worst case \"laden\"\n")
    expect cells_after(output, "light")[0] == "lost"
      and cells_after(output, "light")[4] == "none does"
    expect cells_after(output, "no duct")[4] == "laden"
    expect output.ends_with("\n\nThe ship is lost with every size that was tried.\n")
  })
}

// A damage to the barge, whose door is drawn shut and whose pump runs from the start.
data Hit { is_holed: Bool, is_door_stuck: Bool, has_pump_failed: Bool }

const low_door = door.at_heights([0, 2])
const running_pump = Pump { ..pump, starts_at: 0 }

fn Hit.damage(self, name: Str) -> Damage {
  Damage {
    name,
    breaches: if @is_holed { ["gash"] } else { [] },
    stuck_open: if @is_door_stuck { ["hold door"] } else { [] },
    failed_pumps: if @has_pump_failed { ["bilge"] } else { [] },
  }
}

// The file of this damage alone, with the loading's weights as her own.
fn Hit.own_file(self, carried: Loading) -> Drawing {
  Drawing {
    ..barge.plus(duct),
    weights: barge.weights + carried.weights,
    breaches: if @is_holed { [gash] } else { [] },
    doors: [if @is_door_stuck { low_door.never_closing() } else { low_door.shut() }],
    pumps: if @has_pump_failed { [] } else { [running_pump] },
  }
}

test "each case has the figures of a file of its own, and a size those of its worst case" (
  first: Hit,
  second: Hit,
  place: Tenths,
) with scenarios {
  set_time_limit(120s)
  hits = [first, Hit { ..second, is_holed: second.is_holed or not first.is_holed }]
  drawn = ducted_barge
    .plus(low_door.shut())
    .plus(running_pump)
    .plus(hits[0].damage("0"))
    .plus(hits[1].damage("1"))
    .plus(loading("laden").carrying(300, at: [50, F64(place - 5), 9]))
    .plus(loading("light"))

  with_ship(drawn, () => {
    options = "--size 0.5 --until 2s --limit 3"
    output = run_command("ship.json {options}").stdout
    var worst_row = List<Text>(), worst_lean = -1.0, worst_report = "", is_at_rest = true
    var final_lean = 0.0
    for at, hit in hits {
      for carried in drawn.loadings {
        name = "{at} / {carried.name}"
        save("own.json", hit.own_file(carried))
        own = run_command("own.json {options}").stdout
        row = cells_after(own, "0.5 (drawn)")
        expect cells_after(output, name)[..4] == row

        smallest = own.cut_text("within 3.00°: ").1?.trim_suffix(".\n") else "none does"
        expect cells_after(output, name)[4] == smallest

        if row[3].contains("not yet") { is_at_rest = false }
        final_lean = max(final_lean, row[2].trim_suffix("°").to_float() else panic("she is afloat"))
        lean = row[0].trim_suffix("°").to_float() else panic("she is afloat")
        if lean <= worst_lean { continue }
        (worst_lean, worst_row) = (lean, row + [name])
        worst_report = own.cut_text("Sizes of").0.replace("Barge", "Barge, worst case \"{name}\"")
      }
    }

    expect output.starts_with(worst_report + "All cases")
    whole = cells_after(output, "0.5 (drawn)")
    expect whole[..2] == worst_row[..2] and whole[4] == worst_row[4]
    expect whole[2] == "{final_lean.to_fixed(2)}°"
    expect whole[3].contains("not yet") == not is_at_rest
  })
}

test "the other options apply to every case, and --show adds no size to those compared"
    with scenarios {
  holed = ducted_barge.plus(aft_duct)
  damages = [Damage { name: "none" }, Damage { name: "holed", breaches: ["gash"] }]
  with_ship(Drawing { ..holed, damages }, () => {
    options = "--duct aft --size 1 --show {each(0, 3)} --off-centre 50 --refine 2 --until 10s"
    output = run_command("ship.json {options}").stdout
    save("own.json", holed)
    own = run_command("own.json {options}").stdout
    caption = own.lines()[0].trim_prefix("Barge")
    expect output.starts_with(
      own.cut_text("Sizes of").0.replace("Barge", `Barge, worst case "holed"`)
        + "All cases{caption}\n"
    )
    for size in ["no duct", "0.1 (drawn)", "1"] {
      expect cells_after(output, size) == cells_after(own, size) + ["holed"]
    }

    expect not output.contains("\n3  ")
  })
}
