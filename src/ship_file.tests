import ./balance { Attitude }
import ./samples/drawing { Breach, Door, Drawing, Duct, Room, Tenths, Vent, Weight, box, room }
import ./samples/long_barges { barge, fitted_barge, gash, long_hull }
import ./samples/ships

fn refusal_of_text(source: Str) -> Text {
  _ = parse(source) catch e { return e.reason }
  "accepted"
}

fn refusal(drawn: Drawing) -> Text { refusal_of_text(drawn.file()) }

// Her file with one more member, for what a Drawing can't say.
fn with_member(drawn: Drawing, member: Str) -> Text {
  drawn.file().trim_suffix("}") + ", {member}\}"
}

test "a ship is read with her capacities, and floats at her draft" {
  ship = barge.ship()
  expect ship.compartments.map(each => each.capacity / 1_000_000) == [960, 2592, 960]
  expect ship.draft(ship.float([0, 0, 0], Attitude {})).is_near(5.0, 1e-9)
  expect ship.draft(ship.float([0, 1_000_000_000, 0], Attitude {})).is_near(5.5, 1e-9)
}

test "the draft is taken at the middle of the hull, wherever the origin is" {
  ship = parse(`
    {"name": "Raft", "hull": [{"x": [10, 30], "y": [5, 15], "z": [2, 8]}], "compartments": [],
     "weights": [{"name": "all", "tonnes": 615, "at": [20.5, 10.2, 3]}]}
    `).ship

  position = ship.float([], Attitude {})
  expect position.attitude.heel < -0.01 and position.attitude.trim > 0.01
  upright_share = position.attitude.up().z
  expect ship.draft(position).is_near(3.0 * upright_share, 1e-9)
}

fn with_hull_along(x: drawing.Range) -> Drawing {
  Drawing { ..barge, hull: [drawing.Extent { ..barge.hull[0], x }] }
}

test "numbers and names are checked" {
  expect refusal(barge.weighing(-1)) == `"weights[0].tonnes": must be from a gram to 1e10 tonnes`
  expect refusal(barge.with_room("hold", hold => Room { ..hold, permeability: 1.1 }))
    == `"compartments[1].permeability": must be above 0 and at most 1`
  expect refusal(with_hull_along([0, each(1e9, F64.nan())]))
    == `"hull[0].x[1]": must be from -1000 to 1000 metres`
  expect refusal(with_hull_along([100, 0])) == `"hull[0].x": must have its lower end first`
  expect refusal(with_hull_along([0, 0])) == `"hull[0]": must have a length, a breadth and a height`
  expect refusal(Drawing { ..barge, name: "\u{1b}[2J" })
    == `"name": must be one line that isn't blank`
}

test "a misspelled member is refused, with its line and column" {
  misspelled = json.pretty(barge.file()).replace(`"permeability"`, `"permeable"`)
  above =
    misspelled.lines().find(`      "permeable": 0.9`) else panic("it isn't on a line of its own")
  expect refusal_of_text(misspelled)
    == "\"compartments[1]\": line {above + 1}: the name at column 7 isn't allowed here"
}

fn port_tank_across(y: drawing.Range) -> Drawing { barge.with_room("port", tank => tank.across(y)) }

fn port_tank_named(name: Str) -> Drawing { barge.with_room("port", tank => Room { ..tank, name }) }

test "boxes have to fit together" {
  expect refusal(Drawing { ..barge, hull: [box([99, 101], [0, 1], [0, 1]), barge.hull[0]] })
    == "boxes[0] and boxes[1] of the hull overlap"
  expect refusal(port_tank_across([6, 10.01])) == `compartment "port" sticks out of the hull`
  expect refusal(port_tank_across([5.99, 10])) == `compartment "port" overlaps "hold"`
  expect refusal(port_tank_across([6, 6.000001])) == `compartment "port" holds less than a litre`
  expect refusal(port_tank_named("hold")) == `compartment "hold" is listed twice`
  expect refusal(port_tank_named("sea")) == `compartment "sea" has the name that stands for the sea`
}

// The barge, with a second box in her port tank.
fn with_second_box(extra: drawing.Extent) -> Drawing {
  barge.with_room("port", tank => tank.with_box(extra))
}

test "every box of a compartment counts toward its volume, and has to fit" {
  ship = with_second_box(box([60, 65], [0, 10], [0, 2])).ship()
  expect ship.compartments[2].capacity == 1_060_000_000
  expect refusal(with_second_box(box([60, 65], [0, 11], [0, 2])))
    == `compartment "port" sticks out of the hull`
  expect refusal(with_second_box(box([59, 65], [0, 6], [0, 2])))
    == `compartment "port" overlaps "hold"`
  expect refusal(with_second_box(box([59, 65], [6, 10], [0, 2])))
    == `boxes[0] and boxes[1] of compartment "port" overlap`
}

test "each kind of opening is read with its sides, its size and its times" {
  openings = fitted_barge.ship().openings
  expect openings.map(item => item.link) == [
    Link { from: :sea, to: :compartment(0) },
    Link { from: :compartment(1), to: :compartment(0) },
    Link { from: :sea, to: :compartment(1) },
    Link { from: :compartment(0), to: :compartment(2) },
    Link { from: :compartment(1), to: :sea },
  ]

  expect openings[0].device is :hole(hole) and hole.area == 4.0
  expect openings[2].device is :hole(pipe) and pipe.far_ends == [point(50.0, -6.0, 0.0)]
  expect openings[4].device is :pump(bilge) and bilge.rate == 0.1
  expect openings[1].is_open(59s) and not openings[1].is_open(60s)
  expect openings[4].is_open(120s) and not openings[4].is_open(119s)
}

test "each kind of hole has the discharge coefficient that it's given, or else 0.6" {
  (given, expected): (F64?, F64) = each((none, 0.6), (some(0.25), 0.25))
  drawn = barge
    .plus(Breach { ..gash, discharge: given })
    .plus(Door { ..long_barges.door, discharge: given })
    .plus(Vent { ..long_barges.vent, discharge: given })
    .plus(Duct { ..long_barges.duct, discharge: given })
  for item in drawn.ship().openings {
    expect item.device is :hole(hole) and hole.discharge == expected
  }
}

// Why the barge with one opening of each kind is refused, once she has been changed.
fn refusal_if(change: fn(edit Drawing)) -> Text {
  var drawn = fitted_barge
  change(edit drawn)
  refusal(drawn)
}

test "an opening has to be where it says that it leads" {
  expect refusal_if((edit drawn) => drawn.breaches[0].hole.y = [10, 10])
    == `breach "gash" isn't within the walls of "starboard"`
  expect refusal_if((edit drawn) => drawn.doors[0].hole.y = [-5, -5])
    == `door "hold door" isn't within the walls of "starboard"`
  expect refusal_if((edit drawn) => drawn.ducts[0].ends.1 = [50, 5, 0.5])
    == `duct "cross" isn't within the walls of "port"`
  expect refusal_if((edit drawn) => drawn.ducts[0].ends.0 = [50, -5, 0.5])
    == `duct "cross" isn't within the walls of "starboard"`
  expect refusal_if((edit drawn) => drawn.pumps[0].intake = [50, -6, -1])
    == `pump "bilge" isn't within the walls of "hold"`
  expect refusal_if((edit drawn) => drawn.vents[0].mouth = [50, -9, 6.5])
    == `vent "hold vent" has its mouth inside the hull`
  expect refusal_if((edit drawn) => drawn.ducts[0].between.1 = "sea")
    == `duct "cross" leads to "sea", which isn't a compartment`
  expect refusal_if((edit drawn) => drawn.doors[0].between = ("hold", "hold"))
    == `door "hold door" has the same place on both sides`
  expect refusal_if((edit drawn) => drawn.pumps[0].name = "gash")
    == `pump "gash" has the name of another opening`
  expect refusal_if((edit drawn) => drawn.breaches[0].hole.y = [-10, -9])
    == `"breaches[0].hole": must be flat: a single value on one axis, as in [10, 10]`
}

// The height that the sea has to pass to go down a vent in the barge's side. It leads into a row of
// boxes, each given by the y of its starboard side and the z of its floor.
fn vent_sill(mouth_height: Int, boxes: [(Tenths, Tenths)], attitude: Attitude) -> F64 {
  var hold = Room { name: "hold", boxes: [] }
  for at, (side, floor) in boxes {
    hold.boxes.push(box([F64(48 + at), F64(49 + at)], [F64(side - 10), 2], [F64(floor), 12]))
  }

  ship = long_hull
    .plus(hold)
    .plus(Vent { ..long_barges.vent.at_height(F64(mouth_height)), name: "vent" })
    .ship()

  ship.openings[0].device.channel(attitude.up()).sill()
}

test "only its mouth and the bottom of its compartment keep the sea out of a vent" (
  mouth_height: Tenths,
  boxes: [(Tenths, Tenths); 3],
  heel: i8,
) {
  // An arch would hold two pools, and is refused.
  if boxes[1].1 > max(boxes[0].1, boxes[2].1) { return }

  bottom = boxes.map(((_, floor)) => floor).min() else panic("there are three")
  expect vent_sill(mouth_height, boxes, Attitude {}) == F64(max(mouth_height, bottom))

  // However she leans, one more box never keeps the sea out.
  leaning = Attitude { heel: F64(heel) / 100, trim: 0.02 }
  expect vent_sill(mouth_height, boxes, leaning) <= vent_sill(mouth_height, boxes[..2], leaning)
}

test "a door to the sea is refused in an inner wall, and lets the sea in through the ship's side" {
  var drawn = Drawing.of(ships.ferry_file)
  drawn.doors[1].between = ("sea", "store")
  expect refusal(drawn)
    == `door "store door" leads to the sea, but isn't in the outside of the hull`

  drawn.doors[1].hole = box([60, 61], [9, 9], [2, 4])
  expect drawn.ship().openings[2].link == Link { from: :sea, to: :compartment(3) }
}

// A ship on a grid of metre cubes. Her hull has a step in it, and some of it is in no compartment.
const stepped = Drawing {
  name: "Stepped",
  hull: [box([0, 2], [0, 3], [0, 3]), box([2, 3], [0, 2], [0, 2])],
  weights: [Weight { name: "all", tonnes: 1, at: [1, 1, 0] }],
  compartments: [
    room("aft", [0, 1], [0, 3], [0, 2]).with_box(box([1, 2], [0, 3], [0, 1])),
    room("fore", [1, 2], [0, 3], [1, 3]).with_box(box([2, 3], [0, 1], [0, 2])),
  ],
}

fn on_grid(span: (Int, Int)) -> drawing.Range { [F64(span.0), F64(span.1)] }

// What's in the cube of that ship whose lowest corner is here.
table filling(x: Int, y: Int, z: Int) -> Str {
  0 | 0..=2 | 0..=1 => "aft"
  1 | 0..=2 | 0     => "aft"
  1 | 0..=2 | 1..=2 => "fore"
  2 | 0     | 0..=1 => "fore"
  0 | 0..=2 | 2     => "hull"
  2 | 1     | 0..=1 => "hull"
  _ | _     | _     => "sea"
}

// Turns a place across a wall and two along it into x, y and z.
fn turned<T: Copy>(axis: Int, take across: T, take a: T, take b: T) -> (T, T, T) {
  match axis {
    0 => (across, a, b)
    1 => (b, across, a)
    else => (a, b, across)
  }
}

test "a door is accepted exactly if all of its hole has the two places on its two sides" {
  (one, other) = each(("sea", "aft"), ("fore", "sea"), ("aft", "fore"))
  (axis, wall) = (each(0..3), each(0..4))
  spans = [(0, 1), (0, 2), (0, 3), (1, 2), (1, 3), (2, 3)]
  for wide in spans {
    for tall in spans {
      var is_between = true
      for a in wide.0..wide.1 {
        for b in tall.0..tall.1 {
          sides = [turned(axis, wall - 1, a, b), turned(axis, wall, a, b)].map(
            ((x, y, z)) => filling(x, y, z)
          )
          if not (sides.has(one) and sides.has(other)) { is_between = false }
        }
      }

      (x, y, z) = turned(axis, (wall, wall), wide, tall)
      hole = box(on_grid(x), on_grid(y), on_grid(z))
      drawn = stepped.plus(Door { name: "door", between: (one, other), hole })
      expect (refusal(drawn) == "accepted") == is_between
    }
  }
}

// A box on a grid of metre cubes: its lowest corner, and whether it's 2 m long on each axis, or 1.
data Block { corner: [Third; 3], is_long: [Bool; 3] }

type Third = Int where 0 <= it <= 2
type Blocks = List<Block> where 1 <= it.size <= 8
type Cube = (Int, Int, Int)

fn Block.end(self, axis: Int) -> Int {
  @corner[axis] + if @is_long[axis] { 2 } else { 1 }
}

fn Block.cubes(self) -> List<Cube> {
  var cubes = List<Cube>()
  for x in @corner[0]..@end(0) {
    for y in @corner[1]..@end(1) {
      for z in @corner[2]..@end(2) { cubes.push((x, y, z)) }
    }
  }

  cubes
}

// Whether water can get from any of the cubes to any other, through the faces between them.
fn is_one_pool(cubes: [Cube]) -> Bool {
  var reached = copy cubes.first_items(1), at = 0
  while at < reached.size {
    (x, y, z) = reached[at]
    for cube in cubes {
      if (cube.0 - x).abs() + (cube.1 - y).abs() + (cube.2 - z).abs() == 1 {
        reached.push_unique(cube)
      }
    }

    at += 1
  }

  reached.size == cubes.size
}

// Makes a compartment of the blocks, leaving out any that would overlap an earlier one.
fn expect_refused_only_for_pools(blocks: [Block]) {
  var cubes = List<Cube>(), tank = Room { name: "tank", boxes: [] }
  for block in blocks {
    if block.cubes().any(cube => cubes.has(cube)) { continue }
    cubes += block.cubes()
    [x, y, z] =
      [0, 1, 2].map(axis => on_grid((block.corner[axis], block.end(axis)))) else panic("three")
    tank.boxes.push(box(x, y, z))
  }

  drawn = Drawing {
    name: "Cube",
    hull: [box([0, 4], [0, 4], [0, 4])],
    weights: [Weight { name: "all", tonnes: 1, at: [2, 2, 0] }],
    compartments: [tank],
  }

  expect refusal(drawn)
    == if [1, 2, 3, 4].all(level => is_one_pool(cubes.filter(cube => cube.2 < level))) {
      "accepted"
    } else {
      `compartment "tank" would hold separate pools, so enter them as separate compartments`
    }
}

test "a compartment is accepted exactly if its water is one pool at every level" (blocks: Blocks) {
  expect_refused_only_for_pools(blocks)
}

// Drawn blocks are seldom all joined, and these have every U, arch and ring.
test "each shape in a wall of nine cubes is accepted exactly if its water is one pool" {
  is_fore_and_aft = each(true, false)
  for shape in 1..512 {
    var blocks = List<Block>()
    for at in [4, 0, 8, 2, 6, 1, 7, 3, 5] {
      if (shape >> at) % 2 == 0 { continue }
      (along, z) = (at % 3, at / 3)
      corner: [Third; 3] = if is_fore_and_aft { [along, 0, z] } else { [0, along, z] }
      blocks.push(Block { corner, is_long: [false; 3] })
    }

    expect_refused_only_for_pools(blocks)
  }
}

const holed = drawing.Damage { name: "holed", breaches: ["gash"] }

test "a case is exactly the ship that a file of its own gives" {
  cargo = drawing.loading("laden")
    .carrying(700.1, at: [41.3, 0.7, 2.9])
    .carrying(33.3, at: [7.7, -3.1, 9])
  drawn = Drawing { ..fitted_barge, sea_density: 1.013 }
  file = drawn
    .plus(drawing.Damage { ..holed, stuck_open: ["hold door"], failed_pumps: ["bilge"] })
    .plus(drawing.Damage { name: "none" })
    .plus(cargo)
    .plus(drawing.loading("light"))
    .parsed()

  wrecked = Drawing { ..drawn, doors: [long_barges.door.never_closing()], pumps: [] }
  whole = Drawing { ..drawn, breaches: [] }
  weights = drawn.weights + cargo.weights
  expect file.cases.map(case => case.applied_to(file.ship))
    == [Drawing { ..wrecked, weights }, wrecked, Drawing { ..whole, weights }, whole].map(
      alone => alone.ship()
    )
}

test "a file with neither list has no cases, and a list can't be empty" {
  expect fitted_barge.parsed().cases.is_empty()
  expect refusal_of_text(with_member(fitted_barge, `"damages": []`))
    == `"damages": must have at least one damage`
  expect refusal_of_text(with_member(fitted_barge, `"loadings": []`))
    == `"loadings": must have at least one loading`
  expect refusal_of_text(with_member(fitted_barge, `"damages": null`)).starts_with(`"damages": `)
}

test "an empty list in a damage or a loading, or a closing time of null, is as if it were left out" {
  expect parse(
    with_member(
      barge,
      `"damages": [{"name": "none", "breaches": [], "stuck_open": [], "failed_pumps": []}]`,
    )
  ) == barge.plus(drawing.Damage { name: "none" }).parsed()
  expect parse(with_member(barge, `"loadings": [{"name": "light", "weights": [], "ballast": []}]`))
    == barge.plus(drawing.loading("light")).parsed()

  doors = `
    "doors": [{"name": "hold door", "between": ["hold", "starboard"], "closes_at": null,
               "hole": {"x": [49.5, 50.5], "y": [-6, -6], "z": [3, 5]}}]
    `

  expect parse(with_member(barge, doors)) == barge.plus(long_barges.door.never_closing()).parsed()
}

test "a damage lists known openings of the right kind, each once" {
  hit = drawing.Damage { name: "hit" }
  (listed, reason) = each(
    (drawing.Damage { ..hit, breaches: ["gash", "hole"] }, `"hole", which isn't a breach`),
    (
      drawing.Damage { ..hit, breaches: ["gash", "hold vent"] },
      `"hold vent", which isn't a breach`,
    ),
    (drawing.Damage { ..hit, stuck_open: ["cross"] }, `"cross", which isn't a door`),
    (drawing.Damage { ..hit, failed_pumps: ["hold door"] }, `"hold door", which isn't a pump`),
    (drawing.Damage { ..hit, breaches: ["gash", "gash"] }, `"gash" twice`),
    (drawing.Damage { ..hit, stuck_open: ["hold door", "hold door"] }, `"hold door" twice`),
    (drawing.Damage { ..hit, failed_pumps: ["bilge", "bilge"] }, `"bilge" twice`),
  )
  expect refusal(fitted_barge.plus(listed)) == `damage "hit" lists ` + reason
}

test "a breach has to be in some damage, if there are damages" {
  expect refusal(fitted_barge.plus(drawing.Damage { name: "none" }))
    == `breach "gash" isn't in any damage`
  expect refusal(fitted_barge.plus(drawing.loading("light"))) == "accepted"
}

test "two cases can't have one name, even if their damages and loadings differ" {
  damaged = fitted_barge.plus(drawing.Damage { ..holed, name: "a" })
  expect refusal(damaged.plus(drawing.Damage { name: "a" })) == `two cases are named "a"`
  expect refusal(fitted_barge.plus(drawing.loading("a")).plus(drawing.loading("a")))
    == `two cases are named "a"`
  expect refusal(
    damaged
      .plus(drawing.Damage { name: "a / b" })
      .plus(drawing.loading("b / c"))
      .plus(drawing.loading("c"))
  ) == `two cases are named "a / b / c"`
}

// A loading for the barge, whose hold has room for 2,592 m³ of water.
const deep = drawing.loading("deep")

fn ballast_from(listed: drawing.Loading) -> List<Size> {
  file = barge.plus(listed).parsed()
  file.cases[0].applied_to(file.ship).ballast()
}

test "ballast is counted as water, and not as the space that it covers, from a litre to a full tank" {
  expect ballast_from(deep) == [0, 0, 0]
  expect ballast_from(deep.with_ballast("port", 0.001).with_ballast("hold", 2592))
    == [0, 2_592_000_000, 1000]
  expect ballast_from(deep.with_ballast("starboard", 1.0000006)) == [1_000_001, 0, 0]
}

test "ballast is refused if it's under a litre, or more than its tank holds" {
  amount = each(0.0009999999, 0.0, -5.0, 2592.000001, 2880.0, 1e300, F64.nan())
  expect refusal(barge.plus(deep.with_ballast("hold", amount)))
    == `loading "deep" has ballast in "hold", whose m3 must be from 0.001 to the 2592 that it holds`
}

test "ballast is in a known compartment, which is given once in a loading" {
  name = each("forepeak", "sea")
  expect refusal(barge.plus(deep.with_ballast(name, 1)))
    == "loading \"deep\" has ballast in \"{name}\", which isn't a compartment"
  expect refusal(
    barge.plus(deep.with_ballast("port", 1).with_ballast("hold", 1).with_ballast("port", 1))
  ) == `loading "deep" has ballast in "port" twice`
}

test "each loading has its own ballast, with every damage" {
  file = fitted_barge
    .plus(holed)
    .plus(drawing.Damage { name: "whole" })
    .plus(deep.with_ballast("hold", 0.002).with_ballast("port", 0.003))
    .plus(drawing.loading("light"))
    .plus(drawing.loading("trimmed").with_ballast("hold", 0.001))
    .parsed()

  by_loading: List<List<Size>> = [[0, 2000, 3000], [0, 0, 0], [0, 1000, 0]]
  expect file.cases.map(case => case.applied_to(file.ship).ballast()) == by_loading + by_loading
}
