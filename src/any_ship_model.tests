// A plain model of any ship that stays well short of her beam ends, written from README.md and
// NOTES.md. It shares no code with the program or with cross_section_model.tests, and even reads
// the file for itself. any_ship_agreement.tests compares it with the program.
//
// A water surface is a plane z = level - fore * x - side * y. Volumes under it come from clipped
// polygons, the balance from Newton's method, and flows from short steps of forward Euler.
import json { Json }

type Place = [F64; 3]

data Extent is Json { x: [F64; 2], y: [F64; 2], z: [F64; 2] }
data Weight is Json { tonnes: F64, at: Place }
data Room is Json { name: Text, boxes: List<Extent>, permeability: F64 = 1.0 }
data Breach is Json { name: Text, into: Text, hole: Extent, discharge: F64 = 0.6 }
data Vent is Json { name: Text, into: Text, mouth: Place, area: F64, discharge: F64 = 0.6 }

data Pump is Json {
  name: Text,
  drains: Text,
  intake: Place,
  m3_per_hour: F64,
  starts_at: F64 = 0.0,
}

data Door is Json {
  name: Text,
  between: (Text, Text),
  hole: Extent,
  discharge: F64 = 0.6,
  closes_at: F64 = 1e9,
}

data Duct is Json {
  name: Text,
  between: (Text, Text),
  ends: (Place, Place),
  area: F64,
  discharge: F64 = 0.6,
}

data Ballast { room: Text, m3: F64 }

Ballast is Json { room as "in" }

data Loading is Json { name: Text, weights: List<Weight> = [], ballast: List<Ballast> = [] }

data Plan is Json {
  sea_density: F64 = 1.025,
  hull: List<Extent>,
  weights: List<Weight>,
  compartments: List<Room>,
  breaches: List<Breach> = [],
  doors: List<Door> = [],
  vents: List<Vent> = [],
  ducts: List<Duct> = [],
  pumps: List<Pump> = [],
  loadings: List<Loading> = [],
}

data Tilt { fore: F64 = 0.0, side: F64 = 0.0 }

fn Tilt.level_at(self, place: Place) -> F64 { place[2] + @fore * place[0] + @side * place[1] }

// The true height of one unit of level.
fn Tilt.metres(self) -> F64 { 1.0 / (1.0 + @fore * @fore + @side * @side).sqrt() }

// A volume, its three moments and the area of its surface.
data Sums { volume: F64 = 0.0, x: F64 = 0.0, y: F64 = 0.0, z: F64 = 0.0, surface: F64 = 0.0 }

// Adds `sign` times the water that stands on a box's outline, from the height `floor` upward.
fn Sums.add_column(edit self, box: Extent, floor: F64, tilt: Tilt, level: F64, sign: F64) {
  corners = [(0, 0), (1, 0), (1, 1), (0, 1)].map(
    ((i, j)) => (box.x[i], box.y[j], level - tilt.level_at([box.x[i], box.y[j], floor]))
  )

  var wet = List<(F64, F64, F64)>()
  for at, a in corners {
    b = corners[(at + 1) % 4]
    if a.2 > 0.0 { wet.push(a) }
    if (a.2 > 0.0) != (b.2 > 0.0) {
      share = a.2 / (a.2 - b.2)
      wet.push((a.0 + (b.0 - a.0) * share, a.1 + (b.1 - a.1) * share, 0.0))
    }
  }

  // The middles of a triangle's sides integrate a quadratic exactly.
  for at in 2..wet.size {
    (a, b, c) = (wet[0], wet[at - 1], wet[at])
    third = sign * ((b.0 - a.0) * (c.1 - a.1) - (c.0 - a.0) * (b.1 - a.1)) / 6
    for (p, q) in [(a, b), (b, c), (c, a)] {
      depth = (p.2 + q.2) / 2
      @surface += third
      @volume += third * depth
      @x += third * depth * (p.0 + q.0) / 2
      @y += third * depth * (p.1 + q.1) / 2
      @z += third * depth * (floor + depth / 2)
    }
  }
}

// The level that has this volume under it in some boxes, and the sums of that part.
fn fill(boxes: [Extent], tilt: Tilt, volume: F64) -> (F64, Sums) {
  if volume <= 0.0 { return (-1e3, Sums {}) }
  var low = -100.0, high = 100.0
  var level = tilt.level_at([boxes[0].x.sum() / 2, boxes[0].y.sum() / 2, boxes[0].z.sum() / 2])
  loop {
    var sums = Sums {}
    for box in boxes {
      sums.add_column(box, box.z[0], tilt, level, 1.0)
      sums.add_column(box, box.z[1], tilt, level, -1.0)
    }

    if (sums.volume - volume).abs() < 1e-7 { return (level, sums) }
    if sums.volume < volume { low = level } else { high = level }
    level += (volume - sums.volume) / sums.surface
    if not (low < level < high) { level = (low + high) / 2 }
  }
}

// The time is in seconds. For each compartment, `water` has its cubic metres, and `first` has the
// opening that first admitted some, and when.
pub type Model {
  plan: Plan,
  tilt: Tilt = Tilt {},
  pub readonly time: F64 = 0.0,
  pub readonly water: List<F64>,
  pub readonly first: List<(Text, F64)?>,
  pub readonly is_lost: Bool = false,
}

// She is in the named loading, if the file has any.
pub fn Model.new(file: Str, loading_name: Str, metres_to_port: F64) -> Model {
  var plan = json.decode<Plan>(file) catch e { panic("not a ship's file") }
  rooms = plan.compartments.size
  var water = List.filled(rooms, 0.0)
  if plan.loadings.first_where(listed => listed.name == loading_name) is some(loading) {
    for item in loading.ballast { water[plan.side(item.room)] = item.m3 }
    plan.weights += loading.weights
  }

  for edit weight in plan.weights { weight.at[1] += metres_to_port }
  var model = Model { plan, water, first: List.filled(rooms, none) }
  model.rebalance()
  model
}

// In degrees, with the starboard side or the bow down.
pub fn Model.heel(self) -> F64 { @tilt.side.atan().to_degrees() }

pub fn Model.trim(self) -> F64 { (-@tilt.fore * @tilt.metres()).asin().to_degrees() }

fn Model.displacement(self) -> F64 {
  @plan.weights.sum(weight => weight.tonnes) / @plan.sea_density + @water.sum()
}

// How far the weight's moments are from those that would put it right above the buoyancy.
fn Model.imbalance(self, tilt: Tilt) -> (F64, F64) {
  buoyancy = fill(@plan.hull, tilt, @displacement()).1
  var x = -buoyancy.x, y = -buoyancy.y, z = -buoyancy.z
  for weight in @plan.weights {
    volume = weight.tonnes / @plan.sea_density
    (x, y, z) = (x + weight.at[0] * volume, y + weight.at[1] * volume, z + weight.at[2] * volume)
  }

  for at, room in @plan.compartments {
    (pool, share) = (fill(room.boxes, tilt, @water[at] / room.permeability).1, room.permeability)
    (x, y, z) = (x + pool.x * share, y + pool.y * share, z + pool.z * share)
  }

  (x - tilt.fore * z, y - tilt.side * z)
}

// She is lost if there's no stable balance near her last one.
fn Model.rebalance(edit self) {
  nudge = 1e-5
  for _ in 0..20 {
    (x, y) = @imbalance(@tilt)
    (pitched, rolled) = (
      @imbalance(Tilt { ..@tilt, fore: @tilt.fore + nudge }),
      @imbalance(Tilt { ..@tilt, side: @tilt.side + nudge }),
    )
    (a, b, c, d) = (pitched.0 - x, rolled.0 - x, pitched.1 - y, rolled.1 - y)
    stiffness = (a * d - b * c) / nudge
    if stiffness <= 0.0 { break }
    (fore, side) = ((d * x - b * y) / stiffness, (a * y - c * x) / stiffness)
    @tilt = Tilt { fore: @tilt.fore - fore, side: @tilt.side - side }

    // What a correction this small leaves over is of the order of its square.
    if fore.abs() + side.abs() < 3e-3 { return }
  }

  @is_lost = true
}

// An opening during one step. Its sides are places in the list of levels, where the sea is last.
data Way { name: Str, from: Size, to: Size, parts: List<Part>, pump_rate: F64? = none }

// A piece of an opening, whose area has been multiplied by its discharge coefficient.
data Part { level: F64, area: F64 }

// Cuts a hole into a grid, whose outer points are on its edges and so count for half.
fn Extent.parts(self, tilt: Tilt, discharge: F64) -> List<Part> {
  (xs, ys, zs) = (grid(@x, 2), grid(@y, 2), grid(@z, 150))
  var parts = List<Part>()
  for (x, long) in xs {
    for (y, wide) in ys {
      for (z, tall) in zs {
        parts.push(Part { level: tilt.level_at([x, y, z]), area: long * wide * tall * discharge })
      }
    }
  }

  parts
}

fn grid(range: [F64; 2], cuts: Size) -> List<(F64, F64)> {
  if range[0] == range[1] { return [(range[0], 1.0)] }
  gap = (range[1] - range[0]) / F64(cuts)
  List.filled_by(
    cuts + 1,
    at => (range[0] + gap * F64(at), if at % cuts == 0 { gap / 2 } else { gap }),
  )
}

fn Plan.way(self, name: Str, from: Str, to: Str, take parts: List<Part>) -> Way {
  Way { name, from: @side(from), to: @side(to), parts }
}

fn Plan.side(self, name: Str) -> Size {
  if name == "sea" { return @compartments.size }
  @compartments.find_where(room => room.name == name) else panic("no such compartment")
}

fn Plan.ways(self, tilt: Tilt, time: F64) -> List<Way> {
  var ways = List<Way>()
  for item in @breaches {
    ways.push(@way(item.name, "sea", item.into, item.hole.parts(tilt, item.discharge)))
  }

  for item in @doors {
    if time >= item.closes_at { continue }
    ways.push(
      @way(item.name, item.between.0, item.between.1, item.hole.parts(tilt, item.discharge))
    )
  }

  for item in @vents {
    mouth = Part { level: tilt.level_at(item.mouth), area: item.area * item.discharge }
    ways.push(@way(item.name, "sea", item.into, [mouth]))
  }

  for item in @ducts {
    level = max(tilt.level_at(item.ends.0), tilt.level_at(item.ends.1))
    pipe = Part { level, area: item.area * item.discharge }
    ways.push(@way(item.name, item.between.0, item.between.1, [pipe]))
  }

  for item in @pumps {
    if time < item.starts_at { continue }
    way = @way(item.name, item.drains, "sea", [
      Part { level: tilt.level_at(item.intake), area: 0.0 },
    ])
    ways.push(Way { ..way, pump_rate: item.m3_per_hour / 3600 })
  }

  ways
}

// Cubic metres a second into the compartment `at`.
fn Way.inflow(self, at: Size, levels: [F64], metres: F64) -> F64 {
  if at != @from and at != @to { return 0.0 }
  (from, to) = (levels[@from], levels[@to])
  if @pump_rate is some(rate) {
    return -rate * ((from - @parts[0].level) * metres / 0.05).clamp(0.0, 1.0)
  }

  flow = @parts.sum(part => {
    head = (max(from, part.level) - max(to, part.level)) * metres
    part.area * (2 * 9.81 * head.abs()).sqrt().copysign(head)
  })

  if at == @to { flow } else { -flow }
}

fn Room.capacity(self) -> F64 {
  @permeability
    * @boxes.sum(box => (box.x[1] - box.x[0]) * (box.y[1] - box.y[0]) * (box.z[1] - box.z[0]))
}

pub fn Model.step(edit self, seconds: F64) {
  (ways, metres) = (@plan.ways(@tilt, @time + seconds / 2), @tilt.metres())
  var levels = List<F64>()
  for at, room in @plan.compartments {
    levels.push(fill(room.boxes, @tilt, max(@water[at] - 1e-4, 0.0) / room.permeability).0)
  }

  levels.push(fill(@plan.hull, @tilt, @displacement()).0)

  // A compartment that would overflow is put under just the pressure that stops it. Two such that
  // are joined would have to be solved together, and the model doesn't do that.
  for at, room in @plan.compartments {
    spare = (room.capacity() - @water[at]) / seconds
    if ways.sum(way => way.inflow(at, levels, metres)) <= spare { continue }
    var low = levels[at], high = levels[at] + 20.0
    for _ in 0..30 {
      levels[at] = (low + high) / 2
      is_over = ways.sum(way => way.inflow(at, levels, metres)) > spare
      if is_over { low = levels[at] } else { high = levels[at] }
    }
  }

  @time += seconds
  for at, room in @plan.compartments {
    inflows = ways.map(way => way.inflow(at, levels, metres))
    @water[at] = (@water[at] + inflows.sum() * seconds).clamp(0.0, room.capacity())
    if @first[at] is none and inflows.any(flow => flow > 0.0) {
      largest = inflows.find_max_by(flow => flow) else panic("the water came through something")
      @first[at] = (copy ways[largest].name, @time)
    }
  }

  @rebalance()
}
