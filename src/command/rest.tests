// When she is called at rest, and what is advised while she isn't.
import server/scenarios { CommandResult, run_command }
import ../main { has_line, with_ship }
import ../samples/drawing { Breach, Damage, box, loading }
import ../samples/long_barges { barge, duct, gash, light_barge, lolling_barge, low_barge, low_gash }
import ../samples/short_barges { air_pipe, short_barge, weeping_barge }

test "a run that is cut short says so" with scenarios {
  with_ship(barge.plus(gash), () => {
    expect has_line(
      run_command("ship.json --until 5s").stdout,
      "She is not at rest by 0:00:05.0, so worse may follow. Try a later --until.",
    )
  })
}

test "she isn't at rest while she is flooding on the side that isn't shown" with scenarios {
  expected = """
    Barge
    Shown with her centre of gravity 1 mm to starboard. The other side is no worse.

         time         heel   trim  draft m  water m³  lean              event
    0:00:00.0  14.99° stbd  level     4.83       0.0  ################  intact
                                                                        WORST LEAN
    0:00:02.0  14.99° stbd  level     4.83       0.0  ################  end of the run, not yet at rest

    compartment  holds m³  most m³  final m³  flooded at  first through
    starboard       960.0      0.0       0.0         dry
    port            960.0      0.0       0.0         dry

    Worst lean: 14.99° stbd at 0:00:00.0, within the limit of 15.00°.
    She is not at rest by 0:00:02.0, so worse may follow. Try a later --until.

    """

  var drawn = lolling_barge.gravity_to_port(-0.0005)
  drawn.vents[0].area = 0.05
  with_ship(drawn, () => {
    expect run_command("ship.json --until 2s") == CommandResult { stdout: expected }
  })
}

test "a weep into a ballasted tank is named and isn't rest, however short the steps"
    with scenarios {
  expected = """
    Barge, worst case "slack"
    Shown with her centre of gravity 1 mm to starboard. The other side is no worse.

         time        heel   trim  draft m  water m³  lean  event
    0:00:00.0  0.06° stbd  level     4.01       8.0  #     intact
                                                           breach "pinhole" is under water
                                                           WORST LEAN
    0:00:00.0  0.06° stbd  level     4.01       8.0  #     tank floods through breach "pinhole"
    0:01:00.0  0.06° stbd  level     4.01       8.0  #     end of the run, not yet at rest

    compartment  holds m³  most m³  final m³  flooded at  first through
    tank             16.0      8.0       8.0   0:00:00.0  breach "pinhole"

    Worst lean: 0.06° stbd at 0:00:00.0, within the limit of 15.00°.
    She is not at rest by 0:01:00.0, so worse may follow. Try a later --until.

    All cases

    case   worst lean         at  final lean  outcome
    slack       0.06°  0:00:00.0       0.06°  not yet at rest

    """

  with_ship(weeping_barge(0.004).plus(loading("slack").with_ballast("tank", 8)), () => {
    expect run_command("ship.json --until 1m" + each("", " --refine 100"))
      == CommandResult { stdout: expected }
  })
}

test "a duct with which she is still sinking isn't advised" with scenarios {
  expected = """
    Barge
    Shown with her centre of gravity 1 mm to starboard. The other side is no worse.

          time        heel   trim  draft m  water m³  lean  event
     0:00:00.0  0.01° stbd  level     5.00       0.0  #     intact
                                                            breach "crack" is under water
     0:00:00.0  0.01° stbd  level     5.00       0.0  #     starboard floods through breach "crack"
     0:00:29.0  0.02° stbd  level     5.00       1.4  #     port floods through duct "cross"
     0:00:33.0  0.03° stbd  level     5.00       1.6  #     WORST LEAN
     1:40:07.1  0.03° stbd  level     5.14     279.1  #
     3:24:24.3  0.03° stbd  level     5.28     556.0  #
     5:15:25.9  0.03° stbd  level     5.42     835.4  #
     7:12:40.7  0.02° stbd  level     5.56    1113.2  #
     9:19:42.6  0.02° stbd  level     5.70    1394.1  #
    11:35:44.0  0.02° stbd  level     5.84    1671.7  #
    14:07:43.8  0.02° stbd  level     5.98    1953.8  #
    16:58:14.4  0.02° stbd  level     6.12    2234.6  #
    20:14:41.8  0.02° stbd  level     6.26    2511.8  #
    24:00:00.0  0.02° stbd  level     6.38    2768.6  #     end of the run, not yet at rest

    compartment  holds m³  most m³  final m³  flooded at  first through
    starboard      1560.0   1385.0    1385.0   0:00:00.0  breach "crack"
    port           1560.0   1383.6    1383.6   0:00:29.0  duct "cross"

    Worst lean: 0.03° stbd at 0:00:33.0, within the limit of 15.00°.
    She is not at rest by 24:00:00.0, so worse may follow. Try a later --until.

    Sizes of "cross", judged by the worst lean of the entire run

    area m²      worst lean         at  final lean  outcome
    no duct            lost          -           -  she capsizes
    0.5 (drawn)       0.03°  0:00:33.0       0.02°  not yet at rest

    No size that was tried brings her to rest without passing 15.00°.
    Some runs ended before she was at rest, so a later --until may change this.

    """

  crack = Breach { ..gash.along([49.9, 50.1]).at_heights([0, 0.04]), name: "crack" }
  with_ship(low_barge(wings: [20, 80]).plus(crack), () => {
    expect run_command("ship.json --size 0.5") == CommandResult { stdout: expected }
  })
}

test "no size is advised while a case that isn't the worst is still flooding" with scenarios {
  expected = """
    Barge, worst case "gash", with "cross" at 2 m²
    Shown with her centre of gravity 1 mm to starboard. The other side is no worse.

          time        heel   trim  draft m  water m³  lean  event
     0:00:00.0  0.01° stbd  level     4.00       0.0  #     intact
                                                            breach "gash" is under water
     0:00:00.0  0.01° stbd  level     4.00       0.0  #     starboard floods through breach "gash"
     0:00:00.0  0.02° stbd  level     4.00       0.4  #     port floods through duct "cross"
     0:00:00.8  0.21° stbd  level     4.01      16.8  #
     0:00:01.8  0.40° stbd  level     4.02      36.5  #
     0:00:02.8  0.58° stbd  level     4.03      56.0  #
     0:00:03.9  0.76° stbd  level     4.04      77.4  #
     0:00:05.2  0.94° stbd  level     4.05     101.0  ##
     0:00:06.8  1.13° stbd  level     4.06     130.4  ##
     0:00:08.5  1.31° stbd  level     4.08     160.7  ##
     0:00:10.9  1.50° stbd  level     4.10     200.3  ##
     0:00:14.1  1.68° stbd  level     4.12     250.8  ##
     0:00:19.1  1.83° stbd  level     4.16     320.8  ##
     0:00:20.6  1.85° stbd  level     4.17     340.1  ##    WORST LEAN
     0:00:26.8  1.81° stbd  level     4.20     412.3  ##
     0:00:34.1  1.63° stbd  level     4.24     482.0  ##
     0:00:38.8  1.45° stbd  level     4.26     520.5  ##
     0:00:43.3  1.27° stbd  level     4.28     552.3  ##
     0:00:47.6  1.09° stbd  level     4.29     578.6  ##
     0:00:51.9  0.91° stbd  level     4.30     601.9  #
     0:00:56.2  0.73° stbd  level     4.31     622.3  #
     0:01:01.1  0.55° stbd  level     4.32     642.4  #
     0:01:06.9  0.37° stbd  level     4.33     661.3  #
     0:01:13.9  0.19° stbd  level     4.34     678.7  #
     0:01:27.1  0.03° stbd  level     4.35     694.8  #     at rest
    24:00:00.0  0.02° stbd  level     4.35     695.7  #     end of the run

    compartment  holds m³  most m³  final m³  flooded at  first through
    starboard       960.0    348.0     348.0   0:00:00.0  breach "gash"
    port            960.0    347.6     347.6   0:00:00.0  duct "cross"

    Worst lean: 1.85° stbd at 0:00:20.6, within the limit of 15.00°.
    Final lean: 0.02° stbd, at rest from 0:01:27.1.

    All cases, with "cross" at 2 m²

    case   worst lean         at  final lean  outcome           smallest that serves
    crack       0.02°  0:02:03.9       0.02°  not yet at rest   none does
    gash        1.85°  0:00:20.6       0.02°  within the limit  no duct

    Sizes of "cross", judged by the worst lean of every case

    area m²      worst lean         at  final lean  outcome          worst case
    no duct           5.07°  0:00:36.3       5.07°  not yet at rest  gash
    0.5 (drawn)       3.95°  0:00:34.5       0.02°  not yet at rest  gash
    2                 1.85°  0:00:20.6       0.02°  not yet at rest  gash

    No size that was tried brings her to rest without passing 15.00°.
    Some runs ended before she was at rest, so a later --until may change this.

    """

  drawn = light_barge
    .plus(low_gash)
    .plus(Breach { name: "crack", into: "port", hole: box([49, 49.02], [10, 10], [0, 0.01]) })
    .plus(duct.at_height(0))
    .plus(Damage { name: "crack", breaches: ["crack"] })
    .plus(Damage { name: "gash", breaches: ["gash"] })
  with_ship(drawn, () => {
    expect run_command("ship.json --size 2 --show 2") == CommandResult { stdout: expected }
  })
}

test "a case that settles with a vent just awash is at rest" with scenarios {
  set_time_limit(120s)
  expected = """
    Barge, worst case "listing"
    Shown with her centre of gravity 1 mm to port. The other side is no worse.

          time         heel   trim  draft m  water m³  lean           event
     0:00:00.0  15.53° port  level     4.05       0.0  #############  intact
                                                                      pump "bilge" starts
                                                                      WORST LEAN
                                                                      at rest
    24:00:00.0  15.53° port  level     4.05       0.0  #############  end of the run

    compartment  holds m³  most m³  final m³  flooded at  first through
    stbd            320.0      0.0       0.0         dry
    port            320.0      0.0       0.0         dry
    hold            640.0      0.0       0.0         dry

    Worst lean: 15.53° port at 0:00:00.0, within the limit of 20.00°.
    Final lean: 15.53° port, at rest from 0:00:00.0.

    All cases, with "cross" at 1 m²

    case     worst lean         at  final lean  outcome           smallest that serves
    listing      15.53°  0:00:00.0      15.53°  within the limit  no duct
    awash        13.52°  0:00:00.0       3.44°  within the limit  no duct

    Sizes of "cross", judged by the worst lean of every case

    area m²    worst lean         at  final lean  outcome           worst case
    no duct        15.53°  0:00:00.0      15.53°  within the limit  listing
    1 (drawn)      15.53°  0:00:00.0      15.53°  within the limit  listing

    Least worst lean: 15.53°, with no duct.
    Smallest that stays within 20.00°: no duct.

    """

  drawn = short_barge
    .plus(short_barges.hold.across([0, 4]))
    .plus(short_barges.duct)
    .plus(air_pipe.at_height(4.63))
    .plus(short_barges.pump)
    .plus(loading("listing").carrying(150, at: [30, 5, 8]))
    .plus(loading("awash").carrying(30, at: [30, -5, 8]).with_ballast("stbd", 130))
  with_ship(drawn, () => {
    expect run_command("ship.json --size 1 --limit 20") == CommandResult { stdout: expected }
  })
}

test "a duct is advised for a ship whose pump keeps pace with a vent" with scenarios {
  set_time_limit(120s)
  expected = """
    Barge
    Shown with her centre of gravity 1 mm to starboard.

          time         heel   trim  draft m  water m³  lean              event
     0:00:00.0   0.10° stbd  level     4.00       0.0  #                 intact
                                                                         breach "gash" is under water
                                                                         pump "bilge" starts
     0:00:00.0   0.10° stbd  level     4.00       0.0  #                 stbd floods through breach "gash"
     0:00:01.3   1.88° stbd  level     4.01      11.0  ##
     0:00:02.6   3.66° stbd  level     4.02      22.6  ####
     0:00:03.1   4.30° stbd  level     4.03      27.0  ####              port floods through duct "cross"
     0:00:04.5   6.07° stbd  level     4.03      40.2  ######
     0:00:06.1   7.85° stbd  level     4.04      55.3  ########
     0:00:06.9   8.65° stbd  level     4.04      62.9  ########          vent "air pipe" is under water
                                                                         hold floods through vent "air pipe"
     0:00:08.8  10.43° stbd  level     4.05      82.2  ##########
     0:00:11.2  12.20° stbd  level     4.05     105.6  ###########
     0:00:14.4  13.98° stbd  level     4.06     135.5  #############
     0:00:16.9  15.01° stbd  level     4.08     157.7  #############!    lean is over the limit of 15.00°
     0:00:23.2  16.74° stbd  level     4.11     211.0  #############!!!
     0:00:30.5  17.61° stbd  level     4.16     263.7  #############!!!
     0:00:35.5  17.77° stbd  level     4.20     295.6  #############!!!  WORST LEAN
     0:00:45.2  17.36° stbd  level     4.28     348.2  #############!!!
     0:00:58.2  15.91° stbd  level     4.38     400.7  #############!!
     0:01:04.5  14.99° stbd  level     4.43     421.0  ##############    lean is back within the limit
     0:01:16.1  13.21° stbd  level     4.50     450.7  ############
     0:01:27.2  11.43° stbd  level     4.56     472.8  ###########
     0:01:36.8   9.66° stbd  level     4.61     487.4  #########
     0:01:46.0   7.88° stbd  level     4.65     498.5  ########
     0:01:56.0   6.11° stbd  level     4.68     508.8  ######
     0:02:07.4   4.33° stbd  level     4.71     518.0  ####
     0:02:21.9   2.56° stbd  level     4.72     524.4  ###
     0:23:16.6   3.10° stbd  level     4.67     486.5  ###               at rest
    24:00:00.0   3.10° stbd  level     4.67     486.6  ###               end of the run

    compartment  holds m³  most m³  final m³  flooded at  first through
    stbd            320.0    233.6     197.9   0:00:00.0  breach "gash"
    port            320.0    185.9     176.2   0:00:03.1  duct "cross"
    hold           1280.0    147.3     112.5   0:00:06.9  vent "air pipe"

    Worst lean: 17.77° stbd at 0:00:35.5, OVER the limit of 15.00°.
    Final lean: 3.10° stbd, at rest from 0:23:16.6.
    With her centre of gravity to port, her final lean is 3.40° port.

    Sizes of "cross", judged by the worst lean of the entire run

    area m²    worst lean         at  final lean  outcome
    no duct        26.47°  0:01:26.2      23.51°  OVER the limit
    1 (drawn)      17.77°  0:00:35.5       3.40°  OVER the limit
    2              13.74°  0:00:23.3       3.40°  within the limit

    Least worst lean: 13.74°, with 2 m².
    Smallest that stays within 15.00°: 2 m².

    """

  drawn = short_barge.gravity_height(4.4)
    .plus(short_barges.hold)
    .plus(short_barges.gash.along([30, 32]))
    .plus(air_pipe)
    .plus(short_barges.duct)
    .plus(short_barges.pump)
  with_ship(drawn, () => {
    expect run_command("ship.json --size 2") == CommandResult { stdout: expected }
  })
}
