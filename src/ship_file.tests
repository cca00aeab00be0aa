import ./balance { Attitude }
import ./samples { barge, barge_file }
import ./samples/drawing { Tenths }
import ./samples/ships

fn refusal(source: Str) -> Text {
  _ = parse(source) catch e { return e.reason }
  "accepted"
}

fn refusal_with(was: Str, now: Str) -> Text { refusal(barge_file().replace(was, now)) }

test "a ship is read with her capacities, and floats at her draft" {
  ship = barge()
  expect ship.compartments.map(each => each.capacity / 1_000_000) == [960, 2592, 960]
  expect ship.draft(ship.float([0, 0, 0], Attitude {})).is_near(5.0, 1e-9)
  expect ship.draft(ship.float([0, 1_000_000_000, 0], Attitude {})).is_near(5.5, 1e-9)
}

test "the draft is taken at the middle of the hull, wherever the origin is" {
  ship = parse(`
    {"name": "Raft", "hull": [{"x": [10, 30], "y": [5, 15], "z": [2, 8]}], "compartments": [],
     "weights": [{"name": "all", "tonnes": 615, "at": [20.5, 10.2, 3]}]}
    `).ship

  position = ship.float([], Attitude {})
  expect position.attitude.heel < -0.01 and position.attitude.trim > 0.01
  upright_share = position.attitude.up().z
  expect ship.draft(position).is_near(3.0 * upright_share, 1e-9)
}

test "numbers and names are checked" {
  expect refusal_with("10250", "-1") == `"weights[0].tonnes": must be from a gram to 1e10 tonnes`
  expect refusal_with("0.9", "1.1")
    == `"compartments[1].permeability": must be above 0 and at most 1`
  expect refusal_with("[0, 100]", "[0, 1e9]") == `"hull[0].x[1]": must be from -1000 to 1000 metres`
  expect refusal_with("[0, 100]", `[0, "NaN"]`)
    == `"hull[0].x[1]": must be from -1000 to 1000 metres`
  expect refusal_with("[0, 100]", "[100, 0]") == `"hull[0].x": must have its lower end first`
  expect refusal_with("[0, 100]", "[0, 0]")
    == `"hull[0]": must have a length, a breadth and a height`
  expect refusal_with("Barge", `\u001b[2J`) == `"name": must be one line that isn't blank`
  expect refusal_with("permeability", "permeable")
    == `"compartments[1]": line 6: the name at column 20 isn't allowed here`
}

test "boxes have to fit together" {
  expect refusal_with(`"hull": [`, `"hull": [{"x": [99, 101], "y": [0, 1], "z": [0, 1]},`)
    == "boxes[0] and boxes[1] of the hull overlap"
  expect refusal_with("[6, 10]", "[6, 10.01]") == `compartment "port" sticks out of the hull`
  expect refusal_with("[6, 10]", "[5.99, 10]") == `compartment "port" overlaps "hold"`
  expect refusal_with("[6, 10]", "[6, 6.000001]") == `compartment "port" holds less than a litre`
  expect refusal_with(`"port"`, `"hold"`) == `compartment "hold" is listed twice`
  expect refusal_with(`"port"`, `"sea"`) == `compartment "sea" has the name that stands for the sea`
}

// The barge, with a second box in her port tank.
fn with_second_box(box: Str) -> Text {
  first = `"y": [6, 10], "z": [0, 12]}`
  barge_file().replace(first, "{first}, {box}")
}

test "every box of a compartment counts toward its volume, and has to fit" {
  ship = parse(with_second_box(`{"x": [60, 65], "y": [0, 10], "z": [0, 2]}`)).ship
  expect ship.compartments[2].capacity == 1_060_000_000
  expect refusal(with_second_box(`{"x": [60, 65], "y": [0, 11], "z": [0, 2]}`))
    == `compartment "port" sticks out of the hull`
  expect refusal(with_second_box(`{"x": [59, 65], "y": [0, 6], "z": [0, 2]}`))
    == `compartment "port" overlaps "hold"`
  expect refusal(with_second_box(`{"x": [59, 65], "y": [6, 10], "z": [0, 2]}`))
    == `boxes[0] and boxes[1] of compartment "port" overlap`
}

const fittings = samples.gash + samples.door + samples.vent + samples.duct + samples.pump

fn refusal_of_fittings(was: Str, now: Str) -> Text {
  refusal(barge_file(fittings.replace(was, now)))
}

test "each kind of opening is read with its sides, its size and its times" {
  openings = barge(fittings).openings
  expect openings.map(item => item.link) == [
    Link { from: :sea, to: :compartment(0) },
    Link { from: :compartment(1), to: :compartment(0) },
    Link { from: :sea, to: :compartment(1) },
    Link { from: :compartment(0), to: :compartment(2) },
    Link { from: :compartment(1), to: :sea },
  ]

  expect openings[0].device is :hole(hole) and hole.area == 4.0
  expect openings[2].device is :hole(pipe) and pipe.far_ends == [point(50.0, -6.0, 0.0)]
  expect openings[4].device is :pump(bilge) and bilge.rate == 0.1
  expect openings[1].is_open(59s) and not openings[1].is_open(60s)
  expect openings[4].is_open(120s) and not openings[4].is_open(119s)
}

test "each kind of hole has the discharge coefficient that it's given, or else 0.6" {
  holes = samples.gash + samples.door + samples.vent + samples.duct
  (members, expected) =
    each((holes, 0.6), (holes.replace(`"name"`, `"discharge": 0.25, "name"`), 0.25))
  for item in barge(members).openings {
    expect item.device is :hole(hole) and hole.discharge == expected
  }
}

test "an opening has to be where it says that it leads" {
  expect refusal_of_fittings("[-10, -10]", "[10, 10]")
    == `breach "gash" isn't within the walls of "starboard"`
  expect refusal_of_fittings("[-6, -6]", "[-5, -5]")
    == `door "hold door" isn't within the walls of "starboard"`
  expect refusal_of_fittings("[50, 6, 0.5]", "[50, 5, 0.5]")
    == `duct "cross" isn't within the walls of "port"`
  expect refusal_of_fittings("[50, -6, 0.5]", "[50, -5, 0.5]")
    == `duct "cross" isn't within the walls of "starboard"`
  expect refusal_of_fittings("[50, -6, 0]", "[50, -6, -1]")
    == `pump "bilge" isn't within the walls of "hold"`
  expect refusal_of_fittings("[50, -10, 6.5]", "[50, -9, 6.5]")
    == `vent "hold vent" has its mouth inside the hull`
  expect refusal_of_fittings(`"port"`, `"sea"`)
    == `duct "cross" leads to "sea", which isn't a compartment`
  expect refusal_of_fittings(`["hold", "starboard"]`, `["hold", "hold"]`)
    == `door "hold door" has the same place on both sides`
  expect refusal_of_fittings("bilge", "gash") == `pump "gash" has the name of another opening`
  expect refusal_of_fittings("[-10, -10]", "[-10, -9]")
    == `"breaches[0].hole": must be flat: a single value on one axis, as in [10, 10]`
}

// The height that the sea has to pass to go down a vent in the barge's side. It leads into a row of
// boxes, each given by the y of its starboard side and the z of its floor.
fn vent_sill(mouth_height: Int, boxes: [(Tenths, Tenths)], attitude: Attitude) -> F64 {
  var listed = List<Text>()
  for at, (side, floor) in boxes {
    listed.push("\{\"x\": [{48 + at}, {49 + at}], \"y\": [{side - 10}, 2], \"z\": [{floor}, 12]\}")
  }

  ship = parse(
    `
      {"name": "Barge", "hull": [{"x": [0, 100], "y": [-10, 10], "z": [0, 12]}],
       "weights": [{"name": "all", "tonnes": 10250, "at": [50, 0, 7]}],
       "compartments": [{"name": "hold", "boxes": [BOXES]}],
       "vents": [{"name": "vent", "into": "hold", "mouth": [50, -10, HEIGHT], "area": 0.2}]}
      `
      .replace("BOXES", listed.join(", "))
      .replace("HEIGHT", "{mouth_height}")
  ).ship

  ship.openings[0].device.channel(attitude.up()).sill()
}

test "only its mouth and the bottom of its compartment keep the sea out of a vent" (
  mouth_height: Tenths,
  boxes: [(Tenths, Tenths); 3],
  heel: i8,
) {
  // An arch would hold two pools, and is refused.
  if boxes[1].1 > max(boxes[0].1, boxes[2].1) { return }

  bottom = boxes.map(box => box.1).min() else panic("there are three")
  expect vent_sill(mouth_height, boxes, Attitude {}) == F64(max(mouth_height, bottom))

  // However she leans, one more box never keeps the sea out.
  leaning = Attitude { heel: F64(heel) / 100, trim: 0.02 }
  expect vent_sill(mouth_height, boxes, leaning) <= vent_sill(mouth_height, boxes[..2], leaning)
}

test "a door to the sea is refused in an inner wall, and lets the sea in through the ship's side" {
  inner = ships.ferry_file.replace(`["engine room", "store"]`, `["sea", "store"]`)
  expect refusal(inner)
    == `door "store door" leads to the sea, but isn't in the outside of the hull`

  outer = inner.replace(`"x": [58, 58], "y": [-0.5, 0.5]`, `"x": [60, 61], "y": [9, 9]`)
  expect parse(outer).ship.openings[2].link == Link { from: :sea, to: :compartment(3) }
}

// A ship on a grid of metre cubes. Her hull has a step in it, and some of it is in no compartment.
const stepped = `
  {"name": "Stepped", "weights": [{"name": "all", "tonnes": 1, "at": [1, 1, 0]}],
   "hull": [{"x": [0, 2], "y": [0, 3], "z": [0, 3]}, {"x": [2, 3], "y": [0, 2], "z": [0, 2]}],
   "compartments": [
     {"name": "aft", "boxes": [{"x": [0, 1], "y": [0, 3], "z": [0, 2]}, {"x": [1, 2], "y": [0, 3], "z": [0, 1]}]},
     {"name": "fore", "boxes": [{"x": [1, 2], "y": [0, 3], "z": [1, 3]}, {"x": [2, 3], "y": [0, 1], "z": [0, 2]}]}],
   "doors": [{"name": "door", "between": BETWEEN, "hole": HOLE}]}
  `

// What's in the cube of that ship whose lowest corner is here.
table filling(x: Int, y: Int, z: Int) -> Str {
  0 | 0..=2 | 0..=1 => "aft"
  1 | 0..=2 | 0     => "aft"
  1 | 0..=2 | 1..=2 => "fore"
  2 | 0     | 0..=1 => "fore"
  0 | 0..=2 | 2     => "hull"
  2 | 1     | 0..=1 => "hull"
  _ | _     | _     => "sea"
}

// Turns a place across a wall and two along it into x, y and z.
fn turned<T: Copy>(axis: Int, take across: T, take a: T, take b: T) -> (T, T, T) {
  match axis {
    0 => (across, a, b)
    1 => (b, across, a)
    else => (a, b, across)
  }
}

test "a door is accepted exactly if all of its hole has the two places on its two sides" {
  (one, other) = each(("sea", "aft"), ("fore", "sea"), ("aft", "fore"))
  (axis, wall) = (each(0..3), each(0..4))
  spans = [(0, 1), (0, 2), (0, 3), (1, 2), (1, 3), (2, 3)]
  for wide in spans {
    for tall in spans {
      var is_between = true
      for a in wide.0..wide.1 {
        for b in tall.0..tall.1 {
          sides = [turned(axis, wall - 1, a, b), turned(axis, wall, a, b)].map(
            ((x, y, z)) => filling(x, y, z)
          )
          if not (sides.has(one) and sides.has(other)) { is_between = false }
        }
      }

      (x, y, z) = turned(axis, (wall, wall), wide, tall)
      file = stepped
        .replace("BETWEEN", "[\"{one}\", \"{other}\"]")
        .replace("HOLE", "\{\"x\": [{x.0}, {x.1}], \"y\": [{y.0}, {y.1}], \"z\": [{z.0}, {z.1}]\}")
      expect (refusal(file) == "accepted") == is_between
    }
  }
}

// A box on a grid of metre cubes: its lowest corner, and whether it's 2 m long on each axis, or 1.
data Block { corner: [Third; 3], is_long: [Bool; 3] }

type Third = Int where 0 <= it <= 2
type Blocks = List<Block> where 1 <= it.size <= 8
type Cube = (Int, Int, Int)

fn Block.end(self, axis: Int) -> Int {
  @corner[axis] + if @is_long[axis] { 2 } else { 1 }
}

fn Block.cubes(self) -> List<Cube> {
  var cubes = List<Cube>()
  for x in @corner[0]..@end(0) {
    for y in @corner[1]..@end(1) {
      for z in @corner[2]..@end(2) { cubes.push((x, y, z)) }
    }
  }

  cubes
}

// Whether water can get from any of the cubes to any other, through the faces between them.
fn is_one_pool(cubes: [Cube]) -> Bool {
  var reached = copy cubes.first_items(1), at = 0
  while at < reached.size {
    (x, y, z) = reached[at]
    for cube in cubes {
      if (cube.0 - x).abs() + (cube.1 - y).abs() + (cube.2 - z).abs() == 1 {
        reached.push_unique(cube)
      }
    }

    at += 1
  }

  reached.size == cubes.size
}

// Makes a compartment of the blocks, leaving out any that would overlap an earlier one.
fn expect_refused_only_for_pools(blocks: [Block]) {
  var cubes = List<Cube>(), listed = List<Text>()
  for block in blocks {
    if block.cubes().any(cube => cubes.has(cube)) { continue }
    cubes += block.cubes()
    [x, y, z] =
      [0, 1, 2].map(axis => "[{block.corner[axis]}, {block.end(axis)}]") else panic("three")
    listed.push("\{\"x\": {x}, \"y\": {y}, \"z\": {z}\}")
  }

  file = `
    {"name": "Cube", "hull": [{"x": [0, 4], "y": [0, 4], "z": [0, 4]}],
     "weights": [{"name": "all", "tonnes": 1, "at": [2, 2, 0]}],
     "compartments": [{"name": "tank", "boxes": [BOXES]}]}
    `.replace("BOXES", listed.join(", "))

  expect refusal(file)
    == if [1, 2, 3, 4].all(level => is_one_pool(cubes.filter(cube => cube.2 < level))) {
      "accepted"
    } else {
      `compartment "tank" would hold separate pools, so enter them as separate compartments`
    }
}

test "a compartment is accepted exactly if its water is one pool at every level" (blocks: Blocks) {
  expect_refused_only_for_pools(blocks)
}

// Drawn blocks are seldom all joined, and these have every U, arch and ring.
test "each shape in a wall of nine cubes is accepted exactly if its water is one pool" {
  is_fore_and_aft = each(true, false)
  for shape in 1..512 {
    var blocks = List<Block>()
    for at in [4, 0, 8, 2, 6, 1, 7, 3, 5] {
      if (shape >> at) % 2 == 0 { continue }
      (along, z) = (at % 3, at / 3)
      corner: [Third; 3] = if is_fore_and_aft { [along, 0, z] } else { [0, along, z] }
      blocks.push(Block { corner, is_long: [false; 3] })
    }

    expect_refused_only_for_pools(blocks)
  }
}

// The barge with one of each kind of opening, and these members as well.
fn file_with(members: Str) -> Text { barge_file(fittings + ", " + members) }

fn refusal_of_damages(list: Str) -> Text { refusal(file_with(`"damages": ` + list)) }

test "a case is exactly the ship that a file of its own gives" {
  cargo = `{"name": "ore", "tonnes": 700.1, "at": [41.3, 0.7, 2.9]}, {"name": "oil", "tonnes": 33.3, "at": [7.7, -3.1, 9]}`
  file = parse(
    file_with(
      `
        "sea_density": 1.013,
        "damages": [{"name": "all", "breaches": ["gash"], "stuck_open": ["hold door"], "failed_pumps": ["bilge"]},
                    {"name": "none"}],
        "loadings": [{"name": "laden", "weights": [CARGO]}, {"name": "light", "weights": []}]
        `.replace("CARGO", cargo)
    )
  )

  drawn = file_with(`"sea_density": 1.013`)
  all = drawn.replace(samples.pump, "").replace(`"closes_at": 60,`, "")
  whole = drawn.replace(samples.gash, "")
  (own, laden) = ("[50, 0, 7]}", "[50, 0, 7]}, {cargo}")
  expect file.cases.map(case => case.applied_to(file.ship))
    == [all.replace(own, laden), all, whole.replace(own, laden), whole].map(
      alone => parse(alone).ship
    )
}

test "a file with neither list has no cases, and a list can't be empty" {
  expect parse(barge_file(fittings)).cases.is_empty()
  expect refusal_of_damages("[]") == `"damages": must have at least one damage`
  expect refusal(file_with(`"loadings": []`)) == `"loadings": must have at least one loading`
  expect refusal_of_damages("null").starts_with(`"damages": `)
}

test "a damage lists known openings of the right kind, each once" {
  (members, reason) = each(
    (`"breaches": ["gash", "hole"]`, `"hole", which isn't a breach`),
    (`"breaches": ["gash", "hold vent"]`, `"hold vent", which isn't a breach`),
    (`"stuck_open": ["cross"]`, `"cross", which isn't a door`),
    (`"failed_pumps": ["hold door"]`, `"hold door", which isn't a pump`),
    (`"breaches": ["gash", "gash"]`, `"gash" twice`),
    (`"stuck_open": ["hold door", "hold door"]`, `"hold door" twice`),
    (`"failed_pumps": ["bilge", "bilge"]`, `"bilge" twice`),
  )
  expect refusal_of_damages(`[{"name": "hit", ` + members + "}]") == `damage "hit" lists ` + reason
}

test "a breach has to be in some damage, if there are damages" {
  expect refusal_of_damages(`[{"name": "none"}]`) == `breach "gash" isn't in any damage`
  expect refusal(file_with(`"loadings": [{"name": "light", "weights": []}]`)) == "accepted"
}

test "two cases can't have one name, even if their damages and loadings differ" {
  expect refusal_of_damages(`[{"name": "a", "breaches": ["gash"]}, {"name": "a"}]`)
    == `two cases are named "a"`
  expect refusal(file_with(`"loadings": [{"name": "a"}, {"name": "a"}]`))
    == `two cases are named "a"`
  expect refusal(file_with(`
    "damages": [{"name": "a", "breaches": ["gash"]}, {"name": "a / b"}],
    "loadings": [{"name": "b / c"}, {"name": "c"}]
    `))
    == `two cases are named "a / b / c"`
}

// The barge in one loading, with this list of ballast. Her hold has room for 2,592 m³ of water.
fn file_with_ballast(list: Str) -> Text {
  barge_file(`, "loadings": [{"name": "deep", "ballast": LIST}]`.replace("LIST", list))
}

fn ballast_from(list: Str) -> List<Size> {
  file = parse(file_with_ballast(list))
  file.cases[0].applied_to(file.ship).ballast()
}

test "ballast is counted as water, and not as the space that it covers, from a litre to a full tank" {
  expect ballast_from("[]") == [0, 0, 0]
  expect ballast_from(`[{"in": "port", "m3": 0.001}, {"in": "hold", "m3": 2592}]`)
    == [0, 2_592_000_000, 1000]
  expect ballast_from(`[{"in": "starboard", "m3": 1.0000006}]`) == [1_000_001, 0, 0]
}

test "ballast is refused if it's under a litre, or more than its tank holds" {
  amount = each("0.0009999999", "0", "-5", "2592.000001", "2880", "1e300", `"NaN"`)
  expect refusal(file_with_ballast(`[{"in": "hold", "m3": ` + amount + "}]"))
    == `loading "deep" has ballast in "hold", whose m3 must be from 0.001 to the 2592 that it holds`
}

test "ballast is in a known compartment, which is given once in a loading" {
  name = each("forepeak", "sea")
  expect refusal(file_with_ballast(`[{"in": "NAME", "m3": 1}]`.replace("NAME", name)))
    == "loading \"deep\" has ballast in \"{name}\", which isn't a compartment"
  expect refusal(
    file_with_ballast(`[{"in": "port", "m3": 1}, {"in": "hold", "m3": 1}, {"in": "port", "m3": 1}]`)
  ) == `loading "deep" has ballast in "port" twice`
}

test "each loading has its own ballast, with every damage" {
  file = parse(file_with(`
    "damages": [{"name": "holed", "breaches": ["gash"]}, {"name": "whole"}],
    "loadings": [{"name": "deep", "ballast": [{"in": "hold", "m3": 0.002}, {"in": "port", "m3": 0.003}]},
                 {"name": "light"},
                 {"name": "trimmed", "ballast": [{"in": "hold", "m3": 0.001}]}]
    `))

  by_loading: List<List<Size>> = [[0, 2000, 3000], [0, 0, 0], [0, 1000, 0]]
  expect file.cases.map(case => case.applied_to(file.ship).ballast()) == by_loading + by_loading
}
