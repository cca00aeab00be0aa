// The table of sizes, and the advice.
import server/scenarios { run_command }
import ../main { has_line, refusal, with_ship, with_text }
import ../samples/long_barges { aft_duct, barge, duct, ducted_barge, gash, sinking_barge }
import ../samples/ships { ferry_file }

test "ducts are compared by their worst lean" with scenarios {
  with_ship(ducted_barge, () => {
    (_, some(compared)) = run_command("ship.json --size 4 --size 2 --limit 5").stdout
        .cut_text("Sizes of ")
      else panic("no comparison")
    expect compared == """
      "cross", judged by the worst lean of the entire run

      area m²      worst lean         at  final lean  outcome
      no duct          10.36°  0:00:45.6      10.36°  OVER the limit
      0.5 (drawn)       8.31°  0:00:41.5       0.04°  OVER the limit
      2                 4.31°  0:00:24.6       0.04°  within the limit
      4                 2.35°  0:00:10.7       0.04°  within the limit

      Least worst lean: 2.35°, with 4 m².
      Smallest that stays within 5.00°: 2 m².

      """
  })
}

test "a size's row agrees with its own timeline, even if the worst lean comes after hours"
    with scenarios {
  with_ship(barge.plus(gash.along([48, 48.01])).plus(duct), () => {
    output = run_command("ship.json --size 0.001 --show 0.001 --until 100h").stdout
    expect output.starts_with("Barge, with \"cross\" at 0.001 m²\nShown with ")
    expect has_line(output, "Worst lean: 8.71° stbd at 4:40:39.4, within the limit of 15.00°.")

    // She takes two days to come level, so the usual 24 hours wouldn't give this row.
    expect has_line(output, "0.001 8.71° 4:40:39.4 0.04° within the limit")
  })
}

test "the ducts are resized together, unless some are named" with scenarios {
  with_ship(ducted_barge.plus(aft_duct), () => {
    together = run_command("ship.json --size 3 --until 1h").stdout
    expect together.contains("\n0.5 + 0.1 (drawn) ") and together.contains("with 3 + 3 m².")
    alone = run_command("ship.json --duct aft --show 0 --until 1h").stdout
    expect alone.starts_with("Barge, without \"aft\"\nShown with ")
      and alone.contains("\n0.1 (drawn) ")
    expect alone.contains("Worst lean: 8.31° stbd")
      and has_line(alone, "no duct 8.31° 0:00:41.5 0.04° within the limit")
    expect run_command("ship.json --duct gash") == refusal(`the ship has no duct named "gash"`)
  })
}

test "a lean equal to the limit is within it everywhere in the report" with scenarios {
  with_text(ferry_file, () => {
    equal = run_command("ship.json --size 0.5 --limit 15.13").stdout
    expect has_line(equal, "Smallest that stays within 15.13°: 0.5 m².")
    expect not equal.contains("OVER") and not equal.contains("over the limit")

    over = run_command("ship.json --size 0.5 --limit 15.12").stdout
    expect has_line(over, "0.5 (drawn) 15.13° 0:00:24.1 0.11° OVER the limit")
    expect over.contains("lean is over the limit of 15.12°")
  })
}

test "a size that loses the ship says so, or that she isn't at rest if the run ends first"
    with scenarios {
  with_text(ferry_file, () => {
    whole = run_command("ship.json --size 1 --show 0").stdout
    expect has_line(whole, "no duct lost - - she capsizes")
    expect has_line(
      whole,
      "The ship is lost: she capsizes at 0:49:44.5. Her worst lean until then is 43.58°.",
    )

    short = run_command("ship.json --size 1 --until 1m").stdout
    expect has_line(short, "no duct 17.32° 0:00:59.9 17.32° OVER the limit, and not yet at rest")
    expect has_line(short, "1 13.88° 0:00:21.8 10.47° not yet at rest")
  })
}

test "no size is advised if each loses the ship, or called safe if the run was cut short"
    with scenarios {
  with_ship(sinking_barge, () => {
    expect run_command("ship.json").stdout
      .ends_with("\n\nThe ship is lost with every size that was tried.\n")
    output = run_command("ship.json --until 2s").stdout
    expect not output.contains("Least worst lean") and not output.contains("lost")
    expect has_line(output, "No size that was tried brings her to rest without passing 15.00°.")
    expect has_line(
      output,
      "Some runs ended before she was at rest, so a later --until may change this.",
    )
  })
}
