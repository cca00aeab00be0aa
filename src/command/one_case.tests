// The report on the case that --case names.
import server/scenarios { CommandResult, run_command }
import ../main { save, with_ship }
import ../samples/drawing { loading }
import ../samples/long_barges { barge, four_cases, gash }

test "--case gives one case's whole report, and says that there are others" with scenarios {
  expected = """
    Barge, case "dent / light", without "cross"
    Shown with her centre of gravity 1 mm to port. The other side is no worse.

          time        heel   trim  draft m  water m³  lean    event
     0:00:00.0  0.01° port  level     4.00       0.0  #       intact
                                                              breach "dent" is under water
     0:00:00.0  0.01° port  level     4.00       0.0  #       port floods through breach "dent"
     0:00:07.5  0.51° port  level     4.02      37.4  #
     0:00:15.5  1.02° port  level     4.04      76.4  ##
     0:00:24.0  1.53° port  level     4.06     115.6  ##
     0:00:33.0  2.03° port  level     4.07     154.3  ###
     0:00:42.8  2.53° port  level     4.09     192.9  ###
     0:00:53.6  3.03° port  level     4.11     231.9  ####
     0:01:06.1  3.53° port  level     4.13     271.5  ####
     0:01:20.7  4.03° port  level     4.15     310.6  #####
     0:01:39.5  4.53° port  level     4.16     349.7  #####
     0:02:14.9  5.03° port  level     4.18     389.0  ######
     0:02:22.5  5.06° port  level     4.18     391.7  ######  at rest
     0:02:24.0  5.07° port  level     4.18     392.0  ######  WORST LEAN
    24:00:00.0  5.07° port  level     4.18     392.5  ######  end of the run

    compartment  holds m³  most m³  final m³  flooded at  first through
    starboard       960.0      0.0       0.0         dry
    port            960.0    392.5     392.5   0:00:00.0  breach "dent"

    Worst lean: 5.07° port at 0:02:24.0, within the limit of 15.00°.
    Final lean: 5.07° port, at rest from 0:02:22.5.

    Sizes of "cross", judged by the worst lean of the entire run

    area m²      worst lean         at  final lean  outcome
    no duct           5.07°  0:02:24.0       5.07°  within the limit
    0.5 (drawn)       1.86°  0:01:23.3       0.02°  within the limit
    2                 0.31°  0:00:21.1       0.02°  within the limit

    Least worst lean: 0.31°, with 2 m².
    Smallest that stays within 15.00°: no duct.

    This is one case of 4, and another may be worse.

    """

  with_ship(four_cases, () => {
    expect run_command(`ship.json --case "dent / light" --show 0 --size 2`)
      == CommandResult { stdout: expected }
  })
}

test "--case doesn't speak of others if there are none" with scenarios {
  with_ship(barge.plus(gash).plus(loading("light")), () => {
    save("alone.json", barge.plus(gash))
    expect run_command("ship.json --case light --until 5s").stdout
      == run_command("alone.json --until 5s").stdout.replace("Barge", `Barge, case "light"`)
  })
}
