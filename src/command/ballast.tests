// Loadings with water ballast. refusals.tests has those that are refused.
import server/scenarios { CommandResult, run_command }
import ../main { cells_after, with_ship }
import ../samples/drawing { Duct, Pump, Room, loading }
import ../samples/long_barges { barge, gash, pump }
import ../samples/short_barges { draining_barge, pressed_up, tank_barge, top_heavy_tank_barge }

test "slack ballast leans her further than the same water does as a weight" with scenarios {
  expected = """
    Barge, worst case "slack"
    Shown with her centre of gravity 1 mm to starboard. The other side is no worse.

          time        heel   trim  draft m  water m³  lean  event
     0:00:00.0  1.89° stbd  level     2.91     180.0  ###   intact
                                                            WORST LEAN
                                                            at rest
    24:00:00.0  1.89° stbd  level     2.91     180.0  ###   end of the run

    compartment  holds m³  most m³  final m³  flooded at  first through
    starboard        80.0      0.0       0.0         dry
    port             80.0      0.0       0.0         dry
    centre          360.0    180.0     180.0     ballast

    Worst lean: 1.89° stbd at 0:00:00.0, within the limit of 15.00°.
    Final lean: 1.89° stbd, at rest from 0:00:00.0.

    All cases

    case         worst lean         at  final lean  outcome
    as a weight       1.31°  0:00:00.0       1.31°  within the limit
    slack             1.89°  0:00:00.0       1.89°  within the limit

    """

  drawn = tank_barge
    .plus(loading("as a weight").carrying(10, at: [20, -4, 7]).carrying(184.5, at: [20, 0, 0.5]))
    .plus(loading("slack").carrying(10, at: [20, -4, 7]).with_ballast("centre", 180))
  with_ship(drawn, () => {
    expect run_command("ship.json") == CommandResult { stdout: expected }
  })
}

test "each ballasted tank says so, and its water is counted as the report counts it"
    with scenarios {
  expected = """
    Barge, case "listing"
    Shown with her centre of gravity 1 mm to port. The other side is no worse.

          time        heel   trim  draft m  water m³  lean  event
     0:00:00.0  2.24° port  level     2.55      46.0  ###   intact
                                                            WORST LEAN
                                                            at rest
    24:00:00.0  2.24° port  level     2.55      46.0  ###   end of the run

    compartment  holds m³  most m³  final m³  flooded at  first through
    starboard        80.0     16.0      16.0     ballast
    port             40.0     30.0      30.0     ballast
    centre          360.0      0.0       0.0         dry

    Worst lean: 2.24° port at 0:00:00.0, within the limit of 15.00°.
    Final lean: 2.24° port, at rest from 0:00:00.0.

    This is one case of 2, and another may be worse.

    """

  drawn = tank_barge
    .with_room("port", tank => Room { ..tank, permeability: 0.5 })
    .plus(loading("empty"))
    .plus(loading("listing").with_ballast("port", 30).with_ballast("starboard", 16))
  with_ship(drawn, () => {
    expect run_command("ship.json --case listing") == CommandResult { stdout: expected }
  })
}

test "a tank that starts full is noted as full in the first row" with scenarios {
  expected = """
    Barge, worst case "pressed up"
    Shown with her centre of gravity 1 mm to starboard. The other side is no worse.

          time        heel   trim  draft m  water m³  lean  event
     0:00:00.0  0.69° stbd  level     3.34     360.0  #     intact
                                                            centre is full
                                                            WORST LEAN
                                                            at rest
    24:00:00.0  0.69° stbd  level     3.34     360.0  #     end of the run

    compartment  holds m³  most m³  final m³  flooded at  first through
    starboard        80.0      0.0       0.0         dry
    port             80.0      0.0       0.0         dry
    centre          360.0    360.0     360.0     ballast

    Worst lean: 0.69° stbd at 0:00:00.0, within the limit of 15.00°.
    Final lean: 0.69° stbd, at rest from 0:00:00.0.

    All cases

    case        worst lean         at  final lean  outcome
    pressed up       0.69°  0:00:00.0       0.69°  within the limit

    """

  with_ship(top_heavy_tank_barge.plus(pressed_up), () => {
    expect run_command("ship.json") == CommandResult { stdout: expected }
  })
}

test "ballast stays where it is without a duct, and crosses with one" with scenarios {
  expected = """
    Barge, case "listing", without "cross"
    Shown with her centre of gravity 1 mm to starboard. The other side is no worse.

          time        heel   trim  draft m  water m³  lean     event
     0:00:00.0  6.23° stbd  level     2.52      40.0  #######  intact
                                                               WORST LEAN
                                                               at rest
    24:00:00.0  6.23° stbd  level     2.52      40.0  #######  end of the run

    compartment  holds m³  most m³  final m³  flooded at  first through
    starboard        80.0     40.0      40.0     ballast
    port             80.0      0.0       0.0         dry
    centre          360.0      0.0       0.0         dry

    Worst lean: 6.23° stbd at 0:00:00.0, within the limit of 15.00°.
    Final lean: 6.23° stbd, at rest from 0:00:00.0.

    Sizes of "cross", judged by the worst lean of the entire run

    area m²      worst lean         at  final lean  outcome
    no duct           6.23°  0:00:00.0       6.23°  within the limit
    0.5 (drawn)       6.23°  0:00:00.0       0.07°  within the limit
    1                 6.23°  0:00:00.0       0.07°  within the limit

    Least worst lean: 6.23°, with no duct.
    Smallest that stays within 15.00°: no duct.

    """

  drawn = tank_barge
    .plus(Duct { ..long_barges.duct, ends: ([20, -3, 0], [20, 3, 0]) })
    .plus(loading("listing").with_ballast("starboard", 40))
  with_ship(drawn, () => {
    expect run_command("ship.json --case listing --show 0 --size 1")
      == CommandResult { stdout: expected }
  })
}

test "ballast is pumped out, and none carries over to another loading" with scenarios {
  expected = """
    Barge, worst case "deck cargo"
    Shown with her centre of gravity 1 mm to starboard. The other side is no worse.

          time        heel   trim  draft m  water m³  lean    event
     0:00:00.0  5.26° stbd  level     2.50       0.0  ######  intact
                                                              pump "stripper" starts
                                                              WORST LEAN
                                                              at rest
    24:00:00.0  5.26° stbd  level     2.50       0.0  ######  end of the run

    compartment  holds m³  most m³  final m³  flooded at  first through
    starboard        80.0      0.0       0.0         dry
    port             80.0      0.0       0.0         dry
    centre          360.0      0.0       0.0         dry

    Worst lean: 5.26° stbd at 0:00:00.0, within the limit of 15.00°.
    Final lean: 5.26° stbd, at rest from 0:00:00.0.

    All cases

    case         worst lean         at  final lean  outcome
    deck cargo        5.26°  0:00:00.0       5.26°  within the limit
    pumping out       3.22°  0:00:00.0       0.04°  within the limit

    """

  drawn = tank_barge
    .plus(Pump { name: "stripper", drains: "port", intake: [20, 4, 0], m3_per_hour: 600 })
    .plus(loading("deck cargo").carrying(30, at: [20, -4, 7]))
    .plus(loading("pumping out").with_ballast("port", 20))
  with_ship(drawn, () => {
    expect run_command("ship.json") == CommandResult { stdout: expected }
  })
}

test "pumping out the ballast that she needs loses her, and isn't a mistake in the file"
    with scenarios {
  stripper = Pump { name: "stripper", drains: "centre", intake: [20, -3, 0], m3_per_hour: 600 }
  with_ship(top_heavy_tank_barge.plus(stripper).plus(pressed_up), () => {
    result = run_command("ship.json")
    expect result.exit_code == 0 and result.stdout.contains("The ship is lost: she capsizes at ")
  })
}

test "a ballasted tank that is holed names the breach, as any flooded compartment does"
    with scenarios {
  deep = loading("deep").with_ballast("starboard", 100).with_ballast("port", 100)
  with_ship(barge.plus(gash).plus(deep), () => {
    output = run_command("ship.json --until 1s").stdout
    expect output.contains(`starboard floods through breach "gash"`)
    expect cells_after(output, "starboard")[3..] == ["0:00:00.0", `breach "gash"`]
    expect cells_after(output, "port") == ["960.0", "100.0", "100.0", "ballast"]
  })
}

test "a tank that is pumped empty still says that it had ballast" with scenarios {
  with_ship(barge.plus(pump).plus(loading("deep").with_ballast("hold", 50)), () => {
    expect cells_after(run_command("ship.json").stdout, "hold")
      == ["2592.0", "50.0", "0.0", "ballast"]
  })
}

test "a tank that only drains says that it had ballast, with any steps" with scenarios {
  set_time_limit(120s)
  with_ship(draining_barge, () => {
    output = run_command("ship.json --size 0.02 --refine {each(1, 2, 5)}").stdout
    expect cells_after(output, "centre") == ["960.0", "480.0", "320.0", "ballast"]
    expect not output.contains("centre floods")
  })
}

test "a draining tank floods the wings, and isn't said to flood itself" with scenarios {
  set_time_limit(120s)
  expected = """
    Barge, worst case "l"
    Shown with her centre of gravity 1 mm to port. The other side is no worse.

          time        heel   trim  draft m  water m³  lean         event
     0:00:00.0  0.04° port  level     4.05     480.0  #            intact
     0:00:00.0  0.04° port  level     4.05     480.0  #            port floods through door "door"
     0:00:00.2  0.11° port  level     4.05     480.0  #            stbd floods through duct "cross"
     0:00:02.9  1.11° port  level     4.05     480.0  ##
     0:00:05.7  2.11° port  level     4.05     480.0  ###
     0:00:08.7  3.10° port  level     4.05     480.0  ####
     0:00:12.0  4.10° port  level     4.04     480.0  #####
     0:00:15.6  5.10° port  level     4.04     480.0  ######
     0:00:19.6  6.10° port  level     4.03     480.0  #######
     0:00:24.3  7.09° port  level     4.02     480.0  ########
     0:00:30.0  8.09° port  level     4.01     480.0  #########
     0:00:37.6  9.08° port  level     4.00     480.0  ##########
     0:00:53.6  9.94° port  level     3.99     480.0  ###########  WORST LEAN
     0:03:14.1  8.95° port  level     4.00     480.0  ##########
     0:05:39.3  7.96° port  level     4.02     480.0  #########
     0:08:13.2  6.96° port  level     4.02     480.0  ########
     0:10:58.7  5.96° port  level     4.03     480.0  #######
     0:13:56.3  4.96° port  level     4.04     480.0  ######
     0:17:13.3  3.97° port  level     4.04     480.0  #####
     0:20:56.9  2.97° port  level     4.05     480.0  ####
     0:25:23.1  1.97° port  level     4.05     480.0  ###
     0:31:15.1  0.98° port  level     4.05     480.0  ##
     0:42:29.1  0.11° port  level     4.05     480.0  #            at rest
    24:00:00.0  0.10° port  level     4.05     480.0  #            end of the run

    compartment  holds m³  most m³  final m³  flooded at  first through
    stbd            240.0     79.7      79.7   0:00:00.2  duct "cross"
    port            240.0    123.5      80.3   0:00:00.0  door "door"
    centre          960.0    480.0     320.0     ballast

    Worst lean: 9.94° port at 0:00:53.6, within the limit of 15.00°.
    Final lean: 0.10° port, at rest from 0:42:29.1.

    All cases, with "cross" at 0.02 m²

    case  worst lean         at  final lean  outcome           smallest that serves
    l          9.94°  0:00:53.6       0.10°  within the limit  no duct

    Sizes of "cross", judged by the worst lean of every case

    area m²       worst lean         at  final lean  outcome           worst case
    no duct           10.23°  0:00:53.4      10.23°  within the limit  l
    0.02 (drawn)       9.94°  0:00:53.6       0.10°  within the limit  l
    0.08               9.04°  0:00:51.6       0.10°  within the limit  l

    Least worst lean: 9.04°, with 0.08 m².
    Smallest that stays within 15.00°: no duct.

    """

  with_ship(draining_barge, () => {
    expect run_command("ship.json --size 0.08") == CommandResult { stdout: expected }
  })
}
