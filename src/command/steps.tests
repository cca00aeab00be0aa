// Results that mustn't depend on the length of the steps, and --refine.
import server/scenarios { CommandResult, run_command }
import ../main { cells_after, has_line, with_ship, with_text }
import ../samples/ships { ferry_file, tender_coaster_file }
import ../samples/short_barges { unstable_barge, weeping_barge }

test "--refine shortens the steps of the timeline and of the comparison" with scenarios {
  with_text(ferry_file, () => {
    output = run_command("ship.json --size 0.5 --until 30s --refine 8").stdout
    expect has_line(output, "Worst lean: 15.14° stbd at 0:00:23.7, OVER the limit of 15.00°.")
    expect output.lines().any(line => line.starts_with("0.5 (drawn)") and line.contains("15.14°"))
  })
}

test "a coaster that is unstable for a time leans as far as a millimetre takes her" with scenarios {
  expected = """
    Coaster
    Shown with her centre of gravity 1 mm to starboard. The other side is no worse.

          time         heel   trim  draft m  water m³  lean              event
     0:00:00.0   0.15° stbd  level     3.28       0.0  #                 intact
                                                                         breach "rock" is under water
     0:00:00.0   0.15° stbd  level     3.28       0.0  #                 hold floods through breach "rock"
     0:00:00.0   0.15° stbd  level     3.28       0.0  #                 starboard floods through door "starboard door"
     0:00:02.2   0.24° stbd  level     3.28       1.2  #                 port floods through door "port door"
     0:02:10.2   2.22° stbd  level     3.40      69.8  ##
     0:03:13.3   4.20° stbd  level     3.45     102.5  ####
     0:03:52.3   6.17° stbd  level     3.48     122.3  ######
     0:04:23.5   8.15° stbd  level     3.49     137.9  #######
     0:04:56.4  10.12° stbd  level     3.50     154.1  #########
     0:05:34.1  12.10° stbd  level     3.51     172.3  ##########
     0:06:23.3  14.07° stbd  level     3.52     195.6  ############
     0:06:54.6  15.01° stbd  level     3.53     210.1  ############!     lean is over the limit of 15.00°
     0:08:21.0  16.98° stbd  level     3.57     249.5  ############!!
     0:10:47.2  18.95° stbd  level     3.64     313.5  ############!!!!
     0:13:35.3  19.73° stbd  level     3.74     383.1  ############!!!!  WORST LEAN
     0:17:33.3  18.85° stbd  level     3.91     474.5  ############!!!!
     0:21:10.5  16.87° stbd  level     4.09     550.6  ############!!
     0:23:54.7  15.00° stbd  level     4.22     603.4  #############     lean is back within the limit
     0:26:40.2  13.02° stbd  level     4.34     652.3  ###########
     0:29:26.8  11.04° stbd  level     4.46     697.4  #########
     0:32:21.9   9.07° stbd  level     4.56     740.0  ########
     0:35:33.7   7.09° stbd  level     4.66     781.2  ######
     0:39:15.3   5.11° stbd  level     4.75     821.4  #####
     0:43:56.6   3.14° stbd  level     4.83     861.1  ###
     0:52:25.8   1.16° stbd  level     4.91     900.1  #
     0:56:28.2   0.73° stbd  level     4.91     904.4  #                 at rest
    24:00:00.0   0.72° stbd  level     4.91     904.4  #                 end of the run

    compartment  holds m³  most m³  final m³  flooded at  first through
    hold            593.9    456.1     456.1   0:00:00.0  breach "rock"
    starboard       291.8    227.3     226.6   0:00:00.0  door "starboard door"
    port            291.8    221.7     221.7   0:00:02.2  door "port door"

    Worst lean: 19.73° stbd at 0:13:35.3, OVER the limit of 15.00°.
    Final lean: 0.72° stbd, at rest from 0:56:28.2.

    """

  with_text(tender_coaster_file, () => {
    expect run_command("ship.json") == CommandResult { stdout: expected }
  })
}

test "a barge that is unstable for a time is over the limit, as she is with the shortest steps"
    with scenarios {
  set_time_limit(120s)
  with_ship(unstable_barge, () => {
    output = run_command("ship.json --size 1.5").stdout
    for (size, expected, outcome) in [
      ("1.5", 11.08, "within the limit"),
      ("2 (drawn)", 15.24, "OVER the limit"),
    ] {
      cells = cells_after(output, size)
      expect cells[0].trim_suffix("°").to_float() is some(lean) and lean.is_near(expected, 0.1)
      expect cells[3] == outcome
    }

    expect output.contains("OVER the limit of 15.00°.")
  })
}

test "a weep of a square millimetre reaches an empty tank at once, however short the steps"
    with scenarios {
  // It takes 0.19 s to admit a millilitre.
  with_ship(weeping_barge(0.001), () => {
    output = run_command("ship.json --until 5m --refine 10").stdout
    expect cells_after(output, "tank")[3..] == ["0:00:00.2", `breach "pinhole"`]
  })
}

test "the whole report of a barge that is unstable for a time comes from careful steps"
    with scenarios {
  set_time_limit(120s)
  expected = """
    Barge, worst case "l"
    Shown with her centre of gravity 1 mm to starboard. The other side is no worse.

          time         heel   trim  draft m  water m³  lean              event
     0:00:00.0   0.06° stbd  level     3.60     151.2  #                 intact
                                                                         breach "s" is under water
                                                                         breach "p" is under water
     0:00:00.0   0.06° stbd  level     3.60     151.2  #                 stbd floods through breach "s"
                                                                         port floods through breach "p"
     0:00:08.9   1.58° stbd  level     3.71     231.1  ##
     0:00:14.7   3.10° stbd  level     3.77     281.9  ####
     0:00:20.0   4.62° stbd  level     3.83     326.0  #####
     0:00:25.0   6.14° stbd  level     3.88     367.7  #######
     0:00:30.1   7.66° stbd  level     3.92     408.9  #########
     0:00:35.5   9.18° stbd  level     3.96     451.0  ##########
     0:00:41.4  10.70° stbd  level     4.01     495.7  ############
     0:00:48.1  12.22° stbd  level     4.05     545.1  #############
     0:00:56.6  13.74° stbd  level     4.11     604.4  ###############
     0:01:07.8  15.01° stbd  level     4.18     678.4  ###############!  lean is over the limit of 15.00°
     0:01:13.1  15.25° stbd  level     4.22     712.1  ###############!  WORST LEAN
     0:01:18.0  15.00° stbd  level     4.27     741.8  ################  lean is back within the limit
     0:01:31.4  13.48° stbd  level     4.40     819.2  ###############
     0:01:42.6  11.96° stbd  level     4.51     878.7  #############
     0:01:53.4  10.44° stbd  level     4.60     931.8  ###########
     0:02:04.3   8.92° stbd  level     4.69     981.2  ##########
     0:02:15.9   7.40° stbd  level     4.78    1028.2  ########
     0:02:28.4   5.88° stbd  level     4.85    1073.6  #######
     0:02:42.7   4.36° stbd  level     4.93    1117.8  #####
     0:03:00.3   2.84° stbd  level     4.99    1161.4  ###
     0:03:26.8   1.32° stbd  level     5.06    1204.1  ##
     0:03:53.0   0.75° stbd  level     5.08    1219.4  #                 at rest
    24:00:00.0   0.74° stbd  level     5.08    1219.5  #                 end of the run

    compartment  holds m³  most m³  final m³  flooded at  first through
    stbd            960.0    616.0     615.9   0:00:00.0  breach "s"
    port            960.0    603.6     603.6   0:00:00.0  breach "p"

    Worst lean: 15.25° stbd at 0:01:13.1, OVER the limit of 15.00°.
    Final lean: 0.74° stbd, at rest from 0:03:53.0.

    All cases, with "cross" at 2 m²

    case  worst lean         at  final lean  outcome         smallest that serves
    l         15.25°  0:01:13.1       0.74°  OVER the limit  no duct

    Sizes of "cross", judged by the worst lean of every case

    area m²    worst lean         at  final lean  outcome           worst case
    no duct         0.74°  0:05:37.7       0.74°  within the limit  l
    1.5            11.09°  0:01:23.4       0.74°  within the limit  l
    2 (drawn)      15.25°  0:01:13.1       0.74°  OVER the limit    l

    Least worst lean: 0.74°, with no duct.
    Smallest that stays within 15.00°: no duct.

    """

  with_ship(unstable_barge, () => {
    expect run_command("ship.json --size 1.5") == CommandResult { stdout: expected }
  })
}
