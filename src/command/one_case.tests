// The report on the case that --case names.
import server/scenarios { CommandResult, run_command }
import ../main { save, with_ship }
import ../samples/drawing { loading }
import ../samples/long_barges { barge, four_cases, gash }
import ../samples/short_barges { fore_duct, short_barge }

test "--case gives one case's whole report, and says that there are others" with scenarios {
  expected = """
    Barge, case "dent / light", without "cross"
    Shown with her centre of gravity 1 mm to port. The other side is no worse.

          time        heel   trim  draft m  water m³  lean    event
     0:00:00.0  0.01° port  level     4.00       0.0  #       intact
                                                              breach "dent" is under water
     0:00:00.0  0.01° port  level     4.00       0.0  #       port floods through breach "dent"
     0:00:07.5  0.51° port  level     4.02      37.4  #
     0:00:15.5  1.02° port  level     4.04      76.4  ##
     0:00:24.0  1.53° port  level     4.06     115.6  ##
     0:00:33.0  2.03° port  level     4.07     154.3  ###
     0:00:42.8  2.53° port  level     4.09     192.9  ###
     0:00:53.6  3.03° port  level     4.11     231.9  ####
     0:01:06.1  3.53° port  level     4.13     271.5  ####
     0:01:20.7  4.03° port  level     4.15     310.6  #####
     0:01:39.5  4.53° port  level     4.16     349.7  #####
     0:02:14.9  5.03° port  level     4.18     389.0  ######
     0:02:22.5  5.06° port  level     4.18     391.7  ######  at rest
     0:02:24.0  5.07° port  level     4.18     392.0  ######  WORST LEAN
    24:00:00.0  5.07° port  level     4.18     392.5  ######  end of the run

    compartment  holds m³  most m³  final m³  flooded at  first through
    starboard       960.0      0.0       0.0         dry
    port            960.0    392.5     392.5   0:00:00.0  breach "dent"

    Worst lean: 5.07° port at 0:02:24.0, within the limit of 15.00°.
    Final lean: 5.07° port, at rest from 0:02:22.5.

    Sizes of "cross", judged by the worst lean of the entire run

    area m²      worst lean         at  final lean  outcome
    no duct           5.07°  0:02:24.0       5.07°  within the limit
    0.5 (drawn)       1.86°  0:01:23.3       0.02°  within the limit
    2                 0.31°  0:00:21.1       0.02°  within the limit

    Least worst lean: 0.31°, with 2 m².
    Smallest that stays within 15.00°: no duct.

    This is one case of 4, and another may be worse.

    """

  with_ship(four_cases, () => {
    expect run_command(`ship.json --case "dent / light" --show 0 --size 2`)
      == CommandResult { stdout: expected }
  })
}

test "--case doesn't speak of others if there are none" with scenarios {
  with_ship(barge.plus(gash).plus(loading("light")), () => {
    save("alone.json", barge.plus(gash))
    expect run_command("ship.json --case light --until 5s").stdout
      == run_command("alone.json --until 5s").stdout.replace("Barge", `Barge, case "light"`)
  })
}

test "--case runs its own ballast, and says so if the run is cut short" with scenarios {
  expected = """
    Barge, case "deep"
    Shown with her centre of gravity 1 mm to starboard. The other side is no worse.

         time        heel   trim  draft m  water m³  lean      event
    0:00:00.0  0.05° stbd  level     4.17     120.0  #         intact
                                                               breach "gash" is under water
    0:00:00.0  0.05° stbd  level     4.17     120.0  #         stbd floods through breach "gash"
    0:00:00.2  0.13° stbd  level     4.17     120.9  #         port floods through duct "fore"
    0:00:02.2  0.83° stbd  level     4.18     129.3  #
    0:00:04.3  1.52° stbd  level     4.19     138.2  ##
    0:00:06.7  2.22° stbd  level     4.20     147.6  ###
    0:00:09.2  2.92° stbd  level     4.21     157.4  ####
    0:00:11.9  3.62° stbd  level     4.22     167.7  ####
    0:00:14.9  4.32° stbd  level     4.24     178.5  #####
    0:00:18.3  5.01° stbd  level     4.25     189.9  ######
    0:00:22.0  5.71° stbd  level     4.26     202.1  #######
    0:00:26.4  6.41° stbd  level     4.27     215.2  #######
    0:00:30.0  6.91° stbd  level     4.28     225.2  ########  WORST LEAN
    0:00:30.0  6.91° stbd  level     4.28     225.3  ########  end of the run, not yet at rest

    compartment  holds m³  most m³  final m³  flooded at  first through
    stbd            320.0    154.7     154.7   0:00:00.0  breach "gash"
    port            320.0     70.6      70.6   0:00:00.2  duct "fore"

    Worst lean: 6.91° stbd at 0:00:30.0, within the limit of 15.00°.
    She is not at rest by 0:00:30.0, so worse may follow. Try a later --until.

    Sizes of "fore", judged by the worst lean of the entire run

    area m²      worst lean         at  final lean  outcome
    no duct           8.50°  0:00:30.0       8.50°  not yet at rest
    0.2 (drawn)       6.91°  0:00:30.0       6.91°  not yet at rest
    1                 2.73°  0:00:25.4       2.72°  not yet at rest

    No size that was tried brings her to rest without passing 15.00°.
    Some runs ended before she was at rest, so a later --until may change this.

    This is one case of 2, and another may be worse.

    """

  drawn = short_barge
    .plus(short_barges.gash)
    .plus(fore_duct)
    .plus(loading("light"))
    .plus(loading("deep").with_ballast("stbd", 60).with_ballast("port", 60))
  with_ship(drawn, () => {
    expect run_command("ship.json --case deep --size 1 --until 30s")
      == CommandResult { stdout: expected }
  })
}
