// Works out how much water goes through each opening in one step of time, with the ship held still.
//
// The flows are those of the heads at the *end* of the step (backward Euler), which are found
// together. So levels meet without overshooting, however wide a door or long a step, and a full
// compartment passes the sea's pressure on to the next one: its head just rises above its top.
import ./balance { Position }
import ./geometry { Point, Solid, Span }
import ./ledger { Link, Millilitres, Side }
import ./opening { Channel }
import ./roots { Sample }
import ./ship { Ship, cubic_metres, millilitres_per_m3 }

// Returns the millilitres for each of the ship's openings, or none if the heads weren't found,
// which a shorter step makes easier.
pub fn amounts(
  ship: Ship,
  water: [Millilitres],
  position: Position,
  time: Duration,
  step: Duration,
) -> List<Int>? {
  network = Network(ship, water, position, time, step)
  heads = try network.solve()
  var found = List.filled(ship.openings.size, 0)
  for path in network.paths {
    volume =
      network.passed(path, network.head(heads, path.link.from), network.head(heads, path.link.to))
    found[path.opening] = try (volume * millilitres_per_m3).round().to_int()
  }

  found
}

// An opening that's open during the step.
data Path { opening: Size, link: Link, channel: Channel }

// A compartment at the start of the step. Volumes here are in cubic metres.
data Tank {
  space: read Solid,
  water_per_volume: F64,
  held: F64,
  level: F64,
  floor: F64,
  tolerance: F64,  // the surplus that counts as none
  paths: List<Size> = [],
}

// No head can end above `highest`, which is the highest water anywhere at the start.
data Network {
  tanks: List<Tank>,
  paths: List<Path>,
  up: Point,
  sea_level: F64,
  highest: F64,
  seconds: F64,
}

fn Network.new(
  ship: Ship,
  water: [Millilitres],
  position: Position,
  time: Duration,
  step: Duration,
) -> Network {
  up = position.attitude.up()
  var tanks = List<Tank>(), paths = List<Path>(), highest = position.sea_level
  for at, compartment in ship.compartments {
    (held, capacity) = (cubic_metres(water[at]), cubic_metres(compartment.capacity))
    volume = compartment.space.volume()
    level = compartment.space.level_of(up, held / capacity * volume)
    if held > 0.0 { highest = max(highest, level) }
    tanks.push(Tank {
      space: compartment.space,
      water_per_volume: capacity / volume,
      held,
      level,
      floor: compartment.space.heights(up).low,
      tolerance: 1e-7 + capacity * 1e-12,
    })
  }

  for at, item in ship.openings {
    if not item.is_open(time) { continue }
    for side in [item.link.from, item.link.to] {
      if side is :compartment(tank) { tanks[tank].paths.push(paths.size) }
    }

    paths.push(Path { opening: at, link: item.link, channel: item.device.channel(up) })
  }

  Network {
    tanks,
    paths,
    up,
    sea_level: position.sea_level,
    highest,
    seconds: step.float_seconds(),
  }
}

fn Network.head(self, heads: [F64], side: Side) -> F64 {
  if side is :compartment(at) { heads[at] } else { @sea_level }
}

fn Network.head_range(self, at: Size) -> Span {
  Span { low: @tanks[at].floor, high: max(@tanks[at].floor, @highest) }
}

fn Network.passed(self, path: Path, from_head: F64, to_head: F64) -> F64 {
  path.channel.flow(from_head, to_head) * @seconds
}

fn Network.stored(self, at: Size, head: F64) -> F64 {
  @tanks[at].space.below(@up, head).volume * @tanks[at].water_per_volume
}

// How much more a tank would hold at this head than the flows would leave in it. It rises with the
// tank's own head, and the solution makes it zero for every tank.
fn Network.surplus(self, heads: [F64], at: Size, head: F64) -> F64 {
  var total = @stored(at, head) - @tanks[at].held
  for index in @tanks[at].paths {
    path = @paths[index]
    if path.link.from == :compartment(at) {
      total += @passed(path, head, @head(heads, path.link.to))
    } else {
      total -= @passed(path, @head(heads, path.link.from), head)
    }
  }

  total
}

const max_rounds = 100

fn Network.solve(self) -> List<F64>? {
  var heads = @tanks.map(tank => tank.level)
  for _ in 0..max_rounds {
    if not @adjust_each(edit heads) { return heads }
  }

  none
}

// Gives each tank in turn the head that suits its neighbours'. Returns whether any had to move.
fn Network.adjust_each(self, edit heads: List<F64>) -> Bool {
  var has_moved = false
  for at, tank in @tanks {
    here = Sample { x: heads[at], y: @surplus(heads, at, heads[at]) }
    if here.y.abs() <= tank.tolerance { continue }
    bound = if here.y > 0.0 { @head_range(at).low } else { @head_range(at).high }
    far = Sample { x: bound, y: @surplus(heads, at, bound) }

    // The crossing is within the range, so if it seems not to be, it's at the very end.
    head = if (far.y > 0.0) == (here.y > 0.0) {
      bound
    } else {
      roots.between(here, far, tank.tolerance / 2, trial => @surplus(heads, at, trial))
    }

    // Behind a very wide opening, a head's last digit can be worth more than the tolerance.
    if (head - here.x).abs() > 1e-14 * max(1.0, head.abs()) { has_moved = true }
    heads[at] = head
  }

  has_moved
}
