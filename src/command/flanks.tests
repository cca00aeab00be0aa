// The two runs, with her weight off centre to each side, and which is shown.
import server/scenarios { CommandResult, run_command }
import ../ending
import ../flooding
import ../main { has_line, save, with_ship, with_text }
import ../samples/drawing { Drawing, Tenths, Vent }
import ../samples/long_barges { barge, duct, gash, lolling_barge, port_gash }
import ../settings { Settings }

test "--off-centre moves her weight for the timeline and for the comparison" with scenarios {
  // The wall-sided formula gives these leans, for a metacentric height of 2.17 m.
  (amount, lean) = each(("0.01", "0.00°"), ("2.5", "0.07°"), ("1000", "20.72°"))
  with_ship(barge.plus(duct), () => {
    output = run_command("ship.json --off-centre {amount} --size 0.5 --limit 30 --until 1s").stdout
    expect output.lines()[1]
      == "Shown with her centre of gravity {amount} mm to starboard. The other side is no worse."
    expect has_line(output, "0.5 (drawn) {lean} 0:00:00.0 {lean} within the limit")
    expect output.contains(if lean == "0.00°" { "Worst lean: level" } else { "Worst lean: {lean}" })
  })
}

test "a barge that can loll either way is shown on the side where she capsizes" with scenarios {
  expected = """
    Barge
    Shown with her centre of gravity 1 mm to port. The other side is no worse.

         time         heel   trim  draft m  water m³  lean              event
    0:00:00.0  14.93° port  level     4.83       0.0  #######           intact
                                                                        vent "wing vent" is under water
    0:00:00.0  14.93° port  level     4.83       0.0  #######           port floods through vent "wing vent"
    0:00:00.8  15.02° port  level     4.83       0.9  ######!           lean is over the limit of 15.00°
    0:00:52.8  18.71° port  level     4.77      70.7  ######!!!
    0:01:45.1  21.33° port  level     4.73     158.6  ######!!!!
    0:02:31.5  23.31° port  level     4.71     246.7  ######!!!!!
    0:03:14.4  24.96° port  level     4.68     334.8  ######!!!!!
    0:03:55.0  26.44° port  level     4.67     423.5  ######!!!!!!
    0:04:33.8  27.78° port  level     4.65     511.4  ######!!!!!!!
    0:05:17.3  29.18° port  level     4.62     599.6  ######!!!!!!!
    0:06:10.0  30.80° port  level     4.58     688.2  ######!!!!!!!!
    0:07:19.2  32.70° port  level     4.50     776.6  ######!!!!!!!!!
    0:09:14.5  35.44° port  level     4.34     864.4  ######!!!!!!!!!!
    0:09:37.0  36.99° port  level     4.23     876.7  ######!!!!!!!!!!  WORST LEAN
                                                                        SHIP LOST: she capsizes

    compartment  holds m³  most m³  final m³  flooded at  first through
    starboard       960.0      0.0       0.0         dry
    port            960.0    876.7     876.7   0:00:00.0  vent "wing vent"

    The ship is lost: she capsizes at 0:09:37.0. Her worst lean until then is 36.99°.

    """

  with_ship(lolling_barge, () => {
    expect run_command("ship.json") == CommandResult { stdout: expected }
  })
}

// A barge with a duct, and a vent in her port side. She is anything from tender to lolling, and her
// file may have her weight a little to one side, even by just the millimetre that is then undone.
data TenderBarge {
  stiffness: Tenths,
  half_millimetres_to_port: Halves,
  vent_height: Tenths,
  is_holed: Bool,
}

type Halves = Int where -2 <= it <= 2

fn TenderBarge.drawn(self, millimetres_to_port: F64 = 0.0) -> Drawing {
  drawn = barge.gravity_to_port((F64(@half_millimetres_to_port) / 2 + millimetres_to_port) / 1000)
    .gravity_height(9.4 - F64(@stiffness) * 0.05)
    .plus(duct)
    .plus(Vent {
      name: "vent",
      into: "port",
      mouth: [50, 10, 5.1 + F64(@vent_height) * 0.2],
      area: 4,
    })

  if @is_holed { drawn.plus(gash) } else { drawn }
}

fn TenderBarge.mirrored(self) -> Drawing {
  var drawn = TenderBarge { ..self, half_millimetres_to_port: -@half_millimetres_to_port }.drawn()
  drawn.vents[0].into = "starboard"
  drawn.vents[0].mouth[1] = -10
  if @is_holed { drawn.breaches = [port_gash] }
  drawn
}

// What a report says of the drawn size, and its advice. The lean is none if she is lost.
data Verdict { worst_lean: F64?, outcome: Text, advice: Text }

fn verdict_on(drawn: Drawing) -> Verdict {
  save("ship.json", drawn)
  output = run_command("ship.json --size 0.5 --until 10s").stdout
  (_, some(rest)) = output.cut_text("\n0.5 (drawn)") else panic("no row for the drawn size")
  (row, some(advice)) = rest.cut('\n') else panic("no advice")
  words = row.words().list()
  Verdict {
    worst_lean: words[0].trim_suffix("°").to_float(),
    outcome: words[3..].join(" "),
    advice: advice.words().filter(word => not word.ends_with("°,")).join(" "),
  }
}

test "a size is judged by the worse of a millimetre to port and a millimetre to starboard" (
  tender: TenderBarge,
) with scenarios {
  set_time_limit(120s)
  with_text("", () => {
    verdict = verdict_on(tender.drawn())
    for millimetres in [-1.0, 1.0] {
      ship = tender.drawn(millimetres).ship()
      run = flooding.flood(ship, Settings { until: 10s })
      if verdict.worst_lean is some(lean) {
        expect run.loss is none and lean >= F64(run.worst().lean()) / 100
      }

      if not verdict.outcome.contains("not yet") and verdict.worst_lean is not none {
        expect ending.of(ship, run) is :at_rest(_)
      }
    }
  })
}

test "a ship and her mirror image get the same outcome, advice and worst lean" (tender: TenderBarge)
    with scenarios {
  set_time_limit(120s)
  with_text("", () => {
    (own, mirrored) = (verdict_on(tender.drawn()), verdict_on(tender.mirrored()))
    expect (own.outcome, own.advice) == (mirrored.outcome, mirrored.advice)
    if own.worst_lean is some(lean) {
      expect mirrored.worst_lean is some(other) and lean.is_near(other, 0.011)
    }
  })
}
