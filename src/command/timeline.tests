// The timeline, the table of compartments and the lines that sum them up.
import server/scenarios { CommandResult, run_command }
import ../main { has_line, with_ship, with_text }
import ../samples/drawing { Breach, Door, Drawing, Room, bare_hull, box, room }
import ../samples/long_barges { barge, ducted_barge, gash, one_tank_barge }
import ../samples/ships { coaster_file }

test "an undamaged ship's whole report" with scenarios {
  expected = """
    Barge
    Shown with her centre of gravity 1 mm to starboard. The other side is no worse.

          time        heel   trim  draft m  water m³  lean  event
     0:00:00.0  0.03° stbd  level     5.00       0.0  #     intact
                                                            WORST LEAN
                                                            at rest
    24:00:00.0  0.03° stbd  level     5.00       0.0  #     end of the run

    compartment  holds m³  most m³  final m³  flooded at  first through
    starboard       960.0      0.0       0.0         dry
    hold           2592.0      0.0       0.0         dry
    port            960.0      0.0       0.0         dry

    Worst lean: 0.03° stbd at 0:00:00.0, within the limit of 15.00°.
    Final lean: 0.03° stbd, at rest from 0:00:00.0.

    """

  with_ship(barge, () => {
    expect run_command("ship.json") == CommandResult { stdout: expected }
  })
}

test "the report shows the lean that the final position hides" with scenarios {
  with_ship(ducted_barge, () => {
    output = run_command("ship.json --limit 5").stdout
    for line in [
      `0:00:03.4 1.46° stbd level 5.03 68.6 ### port floods through duct "cross"`,
      "0:00:41.5 8.31° stbd level 5.23 567.8 #########!!!!!!! WORST LEAN",
      `starboard 960.0 511.0 435.3 0:00:00.0 breach "gash"`,
      "hold 2592.0 0.0 0.0 dry",
      `port 960.0 434.3 434.3 0:00:03.4 duct "cross"`,
      "Worst lean: 8.31° stbd at 0:00:41.5, OVER the limit of 5.00°.",
      "Final lean: 0.04° stbd, at rest from 0:05:44.2.",
    ] {
      expect has_line(output, line)
    }
  })
}

// any_ship_agreement.tests checks this run against a model, and this checks that it's printed as it
// was.
test "the report of a ship that leans to port names each event and each first opening"
    with scenarios {
  with_text(coaster_file, () => {
    output = run_command("ship.json --limit 8").stdout
    for line in [
      `0:00:18.8 3.93° port 0.46° fwd 3.41 85.5 ####### hold floods through door "hatch"`,
      `0:00:51.1 5.35° port 0.98° fwd 3.53 179.9 ########## door "pilot door" is under water`,
      "0:02:20.1 8.02° port 2.11° fwd 3.82 400.1 ##############! lean is over the limit of 8.00°",
      `0:02:30.0 9.09° port 2.27° fwd 3.85 433.4 ##############!! door "pilot door" closes`,
      `0:02:40.0 9.07° port 2.40° fwd 3.88 453.0 ##############!! pump "bilge" starts`,
      "0:03:09.9 7.99° port 2.82° fwd 3.96 506.1 ############### lean is back within the limit",
      "0:07:19.3 5.15° port 6.48° fwd 4.71 970.8 ########## forepeak is full",
      `tank 86.4 86.4 86.4 0:00:00.0 breach "rock"`,
      `hold 584.6 572.2 572.2 0:00:18.8 door "hatch"`,
      `forepeak 336.0 336.0 336.0 0:01:35.4 door "peak door"`,
      `cabin 192.0 45.5 0.1 0:00:51.6 door "pilot door"`,
      "Worst lean: 9.12° port at 0:02:34.2, OVER the limit of 8.00°.",
    ] {
      expect has_line(output, line)
    }
  })
}

test "two wings that are joined along the bottom are one compartment" with scenarios {
  expected = """
    Barge
    Shown with her centre of gravity 10 mm to port. The other side is no worse.

         time        heel   trim  draft m  water m³  lean  event
    0:00:00.0  1.58° port  level     5.00       0.0  ##    intact
                                                           WORST LEAN
                                                           at rest
    0:01:00.0  1.58° port  level     5.00       0.0  ##    end of the run

    compartment  holds m³  most m³  final m³  flooded at  first through
    wings          2160.0      0.0       0.0         dry

    Worst lean: 1.58° port at 0:00:00.0, within the limit of 15.00°.
    Final lean: 1.58° port, at rest from 0:00:00.0.

    """

  drawn = one_tank_barge
    .with_room("wings", wings => wings.with_box(box([40, 60], [-6, 6], [0, 1])))
    .gravity_to_port(0.05)
  with_ship(drawn, () => {
    expect run_command("ship.json --off-centre 10 --until 1m") == CommandResult { stdout: expected }
  })
}

test "a lost ship is never said to be within the limit" with scenarios {
  with_ship(barge.plus(gash).weighing(18_000).gravity_height(7.5), () => {
    output = run_command("ship.json --limit 90").stdout
    expect output.contains("SHIP LOST: she capsizes")
      and output.contains("The ship is lost: she capsizes at ")
    expect not output.contains("within")
  })
}

test "a ship that goes down by one end is told from one that sinks" with scenarios {
  with_ship(Drawing.of(coaster_file).weighing(4000).gravity_height(3), () => {
    expect run_command("ship.json").stdout.contains("SHIP LOST: she goes down by one end")
  })
}

test "the timeline of a ship that goes down by the head stops at her last balance" with scenarios {
  expected = """
    Coaster
    Shown with her centre of gravity 1 mm to starboard. The other side is no worse.

         time        heel        trim  draft m  water m³  lean  event
    0:00:00.0  0.03° stbd       level     5.01       0.0  #     intact
                                                                breach "rock" is under water
                                                                door "bow door" is under water
    0:00:00.0  0.03° stbd       level     5.01       0.0  #     hold floods through breach "rock"
                                                                forepeak floods through door "bow door"
    0:00:09.3  0.04° stbd   0.54° fwd     5.13      86.7  #
    0:00:18.3  0.04° stbd   1.08° fwd     5.25     174.0  #
    0:00:20.0  0.04° stbd   1.18° fwd     5.28     191.2  #     door "bow door" closes
    0:00:35.3  0.03° stbd   1.65° fwd     5.40     277.9  #
    0:00:51.3  0.03° stbd   2.11° fwd     5.52     365.1  #
    0:01:08.1  0.03° stbd   2.57° fwd     5.64     452.4  #
    0:01:25.8  0.04° stbd   3.21° fwd     5.79     539.5  #
    0:01:43.6  0.05° stbd   4.58° fwd     6.11     625.7  #
    0:01:59.6  0.07° stbd   8.80° fwd     7.25     711.7  #
    0:02:10.1  0.11° stbd  31.37° fwd    14.68     797.7  #
    0:02:10.7  0.12° stbd  35.75° fwd    16.03     805.8  #     WORST LEAN
    0:02:14.5  0.12° stbd  59.99° fwd    21.85     859.8  #     SHIP LOST: she goes down by one end

    compartment  holds m³  most m³  final m³  flooded at  first through
    hold            907.2    786.1     786.1   0:00:00.0  breach "rock"
    forepeak        336.0     73.7      73.7   0:00:00.0  door "bow door"

    The ship is lost: she goes down by one end at 0:02:14.5. Her worst lean until then is 0.12°.

    """

  drawn = Drawing { ..bare_hull(60, 12, 7, tonnes: 3700, gravity_height: 3), name: "Coaster" }
    .plus(Room { ..room("hold", [44, 56], [-6, 6], [0, 7]), permeability: 0.9 })
    .plus(room("forepeak", [56, 60], [-6, 6], [0, 7]))
    .plus(Breach { name: "rock", into: "hold", hole: box([50, 51], [1, 2], [0, 0]) })
    .plus(Door {
      name: "bow door",
      between: ("sea", "forepeak"),
      hole: box([60, 60], [-0.5, 0.5], [3, 4]),
      closes_at: 20.0,
    })

  with_ship(drawn, () => {
    expect run_command("ship.json") == CommandResult { stdout: expected }
  })
}
