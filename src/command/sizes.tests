// The table of sizes, and the advice.
import server/scenarios { CommandResult, run_command }
import ../main { has_line, refusal, with_ship, with_text }
import ../samples/long_barges { aft_duct, barge, duct, ducted_barge, gash, sinking_barge }
import ../samples/ships { ferry_file }
import ../samples/short_barges { two_duct_barge }

test "ducts are compared by their worst lean" with scenarios {
  with_ship(ducted_barge, () => {
    (_, some(compared)) = run_command("ship.json --size 4 --size 2 --limit 5").stdout
        .cut_text("Sizes of ")
      else panic("no comparison")
    expect compared == """
      "cross", judged by the worst lean of the entire run

      area m²      worst lean         at  final lean  outcome
      no duct          10.36°  0:00:45.6      10.36°  OVER the limit
      0.5 (drawn)       8.31°  0:00:41.5       0.04°  OVER the limit
      2                 4.31°  0:00:24.6       0.04°  within the limit
      4                 2.35°  0:00:10.7       0.04°  within the limit

      Least worst lean: 2.35°, with 4 m².
      Smallest that stays within 5.00°: 2 m².

      """
  })
}

test "a size's row agrees with its own timeline, even if the worst lean comes after hours"
    with scenarios {
  with_ship(barge.plus(gash.along([48, 48.01])).plus(duct), () => {
    output = run_command("ship.json --size 0.001 --show 0.001 --until 100h").stdout
    expect output.starts_with("Barge, with \"cross\" at 0.001 m²\nShown with ")
    expect has_line(output, "Worst lean: 8.71° stbd at 4:40:39.4, within the limit of 15.00°.")

    // She takes two days to come level, so the usual 24 hours wouldn't give this row.
    expect has_line(output, "0.001 8.71° 4:40:39.4 0.04° within the limit")
  })
}

test "the ducts are resized together, unless some are named" with scenarios {
  with_ship(ducted_barge.plus(aft_duct), () => {
    together = run_command("ship.json --size 3 --until 1h").stdout
    expect together.contains("\n0.5 + 0.1 (drawn) ") and together.contains("with 3 + 3 m².")
    alone = run_command("ship.json --duct aft --show 0 --until 1h").stdout
    expect alone.starts_with("Barge, without \"aft\"\nShown with ")
      and alone.contains("\n0.1 (drawn) ")
    expect alone.contains("Worst lean: 8.31° stbd")
      and has_line(alone, "no duct 8.31° 0:00:41.5 0.04° within the limit")
    expect run_command("ship.json --duct gash") == refusal(`the ship has no duct named "gash"`)
  })
}

test "a lean equal to the limit is within it everywhere in the report" with scenarios {
  with_text(ferry_file, () => {
    equal = run_command("ship.json --size 0.5 --limit 15.13").stdout
    expect has_line(equal, "Smallest that stays within 15.13°: 0.5 m².")
    expect not equal.contains("OVER") and not equal.contains("over the limit")

    over = run_command("ship.json --size 0.5 --limit 15.12").stdout
    expect has_line(over, "0.5 (drawn) 15.13° 0:00:24.1 0.11° OVER the limit")
    expect over.contains("lean is over the limit of 15.12°")
  })
}

test "a size that loses the ship says so, or that she isn't at rest if the run ends first"
    with scenarios {
  with_text(ferry_file, () => {
    whole = run_command("ship.json --size 1 --show 0").stdout
    expect has_line(whole, "no duct lost - - she capsizes")
    expect has_line(
      whole,
      "The ship is lost: she capsizes at 0:49:44.5. Her worst lean until then is 43.58°.",
    )

    short = run_command("ship.json --size 1 --until 1m").stdout
    expect has_line(short, "no duct 17.32° 0:00:59.9 17.32° OVER the limit, and not yet at rest")
    expect has_line(short, "1 13.88° 0:00:21.8 10.47° not yet at rest")
  })
}

test "no size is advised if each loses the ship, or called safe if the run was cut short"
    with scenarios {
  with_ship(sinking_barge, () => {
    expect run_command("ship.json").stdout
      .ends_with("\n\nThe ship is lost with every size that was tried.\n")
    output = run_command("ship.json --until 2s").stdout
    expect not output.contains("Least worst lean") and not output.contains("lost")
    expect has_line(output, "No size that was tried brings her to rest without passing 15.00°.")
    expect has_line(
      output,
      "Some runs ended before she was at rest, so a later --until may change this.",
    )
  })
}

test "--duct and --show resize one duct, and leave the other as drawn" with scenarios {
  expected = """
    Barge, with "aft" at 0.5 m²
    Shown with her centre of gravity 1 mm to starboard. The other side is no worse.

          time        heel   trim  draft m  water m³  lean          event
     0:00:00.0  0.06° stbd  level     4.00       0.0  #             intact
                                                                    breach "gash" is under water
     0:00:00.0  0.06° stbd  level     4.00       0.0  #             stbd floods through breach "gash"
     0:00:01.8  0.80° stbd  level     4.01       7.6  ##
     0:00:03.6  1.54° stbd  level     4.02      15.2  ###
     0:00:05.3  2.28° stbd  level     4.03      23.0  ####
     0:00:07.1  3.02° stbd  level     4.04      31.0  #####
     0:00:09.0  3.76° stbd  level     4.05      39.2  #######
     0:00:10.8  4.50° stbd  level     4.05      47.6  ########
     0:00:11.2  4.66° stbd  level     4.06      49.3  ########      port floods through duct "aft"
     0:00:13.5  5.40° stbd  level     4.07      60.2  #########
     0:00:16.7  6.14° stbd  level     4.08      74.7  ##########
     0:00:22.3  6.88° stbd  level     4.11      98.7  ############
     0:00:31.5  7.27° stbd  level     4.15     135.7  ############
     0:00:35.2  7.31° stbd  level     4.17     149.6  ############  WORST LEAN
     0:00:45.7  7.13° stbd  level     4.23     185.8  ############
     0:00:57.7  6.59° stbd  level     4.28     221.9  ###########
     0:01:09.1  5.86° stbd  level     4.33     251.3  ##########
     0:01:18.9  5.12° stbd  level     4.36     273.4  #########
     0:01:28.1  4.38° stbd  level     4.39     291.5  ########
     0:01:37.2  3.64° stbd  level     4.42     306.9  ######
     0:01:46.6  2.90° stbd  level     4.44     320.4  #####
     0:01:56.6  2.16° stbd  level     4.46     332.4  ####
     0:02:07.9  1.42° stbd  level     4.48     343.2  ###
     0:02:22.6  0.69° stbd  level     4.49     353.0  ##
     0:02:49.3  0.11° stbd  level     4.50     360.0  #             at rest
    24:00:00.0  0.10° stbd  level     4.50     360.0  #             end of the run

    compartment  holds m³  most m³  final m³  flooded at  first through
    stbd            320.0    180.5     180.4   0:00:00.0  breach "gash"
    port            320.0    179.6     179.6   0:00:11.2  duct "aft"

    Worst lean: 7.31° stbd at 0:00:35.2, within the limit of 10.00°.
    Final lean: 0.10° stbd, at rest from 0:02:49.3.

    Sizes of "aft", judged by the worst lean of the entire run

    area m²      worst lean         at  final lean  outcome
    no duct          13.56°  0:01:12.9       0.10°  OVER the limit
    0.1 (drawn)      11.68°  0:01:03.2       0.10°  OVER the limit
    1                 5.68°  0:00:18.2       0.10°  within the limit

    Least worst lean: 5.68°, with 1 m².
    Smallest that stays within 10.00°: 1 m².

    """

  with_ship(two_duct_barge, () => {
    expect run_command("ship.json --duct aft --size 1 --show 0.5 --limit 10")
      == CommandResult { stdout: expected }
  })
}

test "a ship that sinks with every size has a row for each, and no advice" with scenarios {
  expected = """
    Barge
    Shown with her centre of gravity 1 mm to starboard. The other side is no worse.

         time        heel   trim  draft m  water m³  lean  event
    0:00:00.0  0.01° stbd  level     7.86       0.0  #     intact
                                                           breach "gash" is under water
    0:00:00.0  0.01° stbd  level     7.86       0.0  #     stbd floods through breach "gash"
    0:00:01.6  0.15° stbd  level     7.87      10.7  #
    0:00:03.1  0.28° stbd  level     7.89      20.9  #
    0:00:03.3  0.29° stbd  level     7.89      21.9  #     port floods through duct "fore"
    0:00:04.8  0.41° stbd  level     7.90      32.4  #
    0:00:06.4  0.53° stbd  level     7.92      43.4  #
    0:00:08.1  0.65° stbd  level     7.93      54.6  #
    0:00:09.8  0.79° stbd  level     7.95      65.9  #
    0:00:11.1  0.96° stbd  level     7.98      74.8  ##
    0:00:12.3  1.14° stbd  level     8.01      82.7  ##
    0:00:13.2  1.31° stbd  level     8.04      88.7  ##
    0:00:14.2  1.49° stbd  level     8.08      94.8  ##
    0:00:15.0  1.67° stbd  level     8.14     100.4  ##
    0:00:15.2  1.71° stbd  level     8.17     101.4  ##    WORST LEAN
    0:00:15.2  1.71° stbd  level     8.17     101.5  ##    SHIP LOST: she sinks

    compartment  holds m³  most m³  final m³  flooded at  first through
    stbd            320.0     93.1      93.1   0:00:00.0  breach "gash"
    port            320.0      8.3       8.3   0:00:03.3  duct "fore"

    The ship is lost: she sinks at 0:00:15.2. Her worst lean until then is 1.71°.

    Sizes of "fore" + "aft", judged by the worst lean of the entire run

    area m²            worst lean  at  final lean  outcome
    no duct                  lost   -           -  she sinks
    0.2 + 0.1 (drawn)        lost   -           -  she sinks
    1 + 1                    lost   -           -  she sinks

    The ship is lost with every size that was tried.

    """

  with_ship(two_duct_barge.weighing(5800).gravity_height(1.5), () => {
    expect run_command("ship.json --size 1") == CommandResult { stdout: expected }
  })
}
