// The final lean, which is the greatest of all the runs that a row stands for.
import server/scenarios { CommandResult, run_command }
import ../main { has_line, with_ship }
import ../samples/drawing { loading }
import ../samples/short_barges { duct, gash, hold, short_barge }

test "a greater final lean on the side that isn't shown is reported" with scenarios {
  drawn = short_barge.gravity_height(4.5)
    .plus(hold)
    .plus(gash.along([30, 30.5]).at_heights([3.5, 4]))
    .plus(duct)
  with_ship(drawn, () => {
    output = run_command("ship.json --size 1").stdout
    expect output.lines()[1] == "Shown with her centre of gravity 1 mm to starboard."
    expect output.contains("""
      Final lean: 1.22° stbd, at rest from 0:10:21.2.
      With her centre of gravity to port, her final lean is 5.12° port.

      """)
    expect has_line(output, "1 (drawn) 14.30° 0:02:54.9 5.12° within the limit")

    // With no final lean to compare, the sentence is about the worst lean alone.
    short = run_command("ship.json --size 1 --until 5s").stdout
    expect short.contains("The other side is no worse.") and not short.contains("her final lean")
  })
}

test "a size's final lean is the greater of both sides', whichever is shown" with scenarios {
  // Her ballast is to one side and her crane to the other, in turn.
  (shown, tank, crane_to_port) = each(("starboard", "stbd", 4.0), ("port", "port", -4.0))
  (ballasted, dry) = ("100.0     100.0     ballast", "  0.0       0.0         dry")
  expected = """
    Barge, case "swing", without "cross"
    Shown with her centre of gravity 20 mm to {shown}. The other side is no worse.

          time        heel   trim  draft m  water m³  lean        event
     0:00:00.0  9.14° {tank}  level     4.10     100.0  ##########  intact
                                                                  WORST LEAN
                                                                  at rest
    24:00:00.0  9.14° {tank}  level     4.10     100.0  ##########  end of the run

    compartment  holds m³  most m³  final m³  flooded at  first through
    stbd            320.0    {if tank == "stbd" { ballasted } else { dry }}
    port            320.0    {if tank == "port" { ballasted } else { dry }}

    Worst lean: 9.14° {tank} at 0:00:00.0, within the limit of 15.00°.
    Final lean: 9.14° {tank}, at rest from 0:00:00.0.

    Sizes of "cross", judged by the worst lean of the entire run

    area m²    worst lean         at  final lean  outcome
    no duct         9.14°  0:00:00.0       9.14°  within the limit
    1 (drawn)       9.14°  0:00:00.0       4.68°  within the limit

    Least worst lean: 9.14°, with no duct.
    Smallest that stays within 15.00°: no duct.

    """

  swing = loading("swing").carrying(10, at: [30, crane_to_port, 8]).with_ballast(tank, 100)
  with_ship(short_barge.plus(duct).plus(swing), () => {
    expect run_command("ship.json --case swing --show 0 --size 1 --off-centre 20")
      == CommandResult { stdout: expected }
  })
}

test "a size's final lean is the greatest of every case, and not just its worst case's"
    with scenarios {
  expected = """
    Barge, worst case "one wing", without "cross"
    Shown with her centre of gravity 1 mm to starboard. The other side is no worse.

          time        heel   trim  draft m  water m³  lean        event
     0:00:00.0  8.79° stbd  level     4.09     100.0  ##########  intact
                                                                  WORST LEAN
                                                                  at rest
    24:00:00.0  8.79° stbd  level     4.09     100.0  ##########  end of the run

    compartment  holds m³  most m³  final m³  flooded at  first through
    stbd            320.0    100.0     100.0     ballast
    port            320.0      0.0       0.0         dry

    Worst lean: 8.79° stbd at 0:00:00.0, within the limit of 15.00°.
    Final lean: 8.79° stbd, at rest from 0:00:00.0.

    All cases, without "cross"

    case      worst lean         at  final lean  outcome           smallest that serves
    one wing       8.79°  0:00:00.0       8.79°  within the limit  no duct
    crane          4.12°  0:00:00.0       4.12°  within the limit  no duct

    Sizes of "cross", judged by the worst lean of every case

    area m²    worst lean         at  final lean  outcome           worst case
    no duct         8.79°  0:00:00.0       8.79°  within the limit  one wing
    1 (drawn)       8.79°  0:00:00.0       4.12°  within the limit  one wing

    Least worst lean: 8.79°, with no duct.
    Smallest that stays within 15.00°: no duct.

    """

  drawn = short_barge
    .plus(duct)
    .plus(loading("one wing").with_ballast("stbd", 100))
    .plus(loading("crane").carrying(40, at: [30, 5, 8]))
  with_ship(drawn, () => {
    expect run_command("ship.json --show 0 --size 1") == CommandResult { stdout: expected }
  })
}
