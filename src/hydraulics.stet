// Works out how much water goes through each opening in one step of time, with the ship held still.
//
// The flows are those of the heads at the *end* of the step (backward Euler), which are found
// together. So levels meet without overshooting, however wide a door or long a step, and a full
// compartment passes the sea's pressure on to the next one: its head just rises above its top.
import ./balance { Position }
import ./geometry { Point, Solid, Span }
import ./ledger { Link, Side }
import ./linear { Matrix }
import ./opening { Channel }
import ./roots { Sample }
import ./ship { Ship, cubic_metres }

// Whether nothing goes through an opening that's shut, and no pump runs backward.
pub spec fn are_possible(found: [F64], ship: Ship, time: Duration) -> Bool {
  found.size == ship.openings.size and every at, item in ship.openings {
    found[at] == 0.0 or item.is_open(time) and (item.device is :hole(_) or not (found[at] < 0.0))
  }
}

// Returns the cubic metres for each of the ship's openings, or none if the heads weren't found,
// which a shorter step makes easier. `water` has the cubic metres in each compartment.
pub fn flows(
  ship: Ship,
  water: [F64],
  position: Position,
  time: Duration,
  step: Duration,
) -> List<F64>? {
  require step >= 0s

  claim if result is some(found) { are_possible(found, ship, time) }

  network = Network(ship, water, position, time, step)
  heads = try network.solve()
  var found = List.filled(ship.openings.size, 0.0)
  for passage in network.passages {
    found[passage.opening] = network.passed(
      passage,
      network.head(heads, passage.link.from),
      network.head(heads, passage.link.to),
    )
  }

  found
}

// An opening that's open during the step.
data Passage { opening: Size, link: Link, channel: Channel }

fn Passage.other_side(self, at: Size) -> Side {
  if @link.from == :compartment(at) { @link.to } else { @link.from }
}

// A compartment at the start of the step. Volumes here are in cubic metres.
data Tank {
  space: read Solid,
  water_per_volume: F64,
  held: F64,
  level: F64,
  floor: F64,
  tolerance: F64,  // the surplus that counts as none
  passages: List<Size> = [],
}

// No head can end above `highest`, which is the highest water anywhere at the start.
data Network {
  tanks: List<Tank>,
  passages: List<Passage>,
  up: Point,
  sea_level: F64,
  highest: F64,
  seconds: F64,
}

fn Network.new(
  ship: Ship,
  water: [F64],
  position: Position,
  time: Duration,
  step: Duration,
) -> Network {
  claim identical(result.seconds, step.float_seconds())
  claim every passage in result.passages {
    passage.opening < ship.openings.size
      and ship.openings[passage.opening].is_open(time)
      and (passage.channel is :hole(_, _)) == (ship.openings[passage.opening].device is :hole(_))
  }

  up = position.attitude.up()
  var tanks = List<Tank>(), passages = List<Passage>(), highest = position.sea_level
  for at, compartment in ship.compartments {
    (held, capacity) = (water[at], cubic_metres(compartment.capacity))
    volume = compartment.space.volume()
    level = compartment.space.level_of(up, held / capacity * volume)
    if held > 0.0 { highest = max(highest, level) }
    tanks.push(Tank {
      space: compartment.space,
      water_per_volume: capacity / volume,
      held,
      level,
      floor: compartment.space.heights(up).low,
      tolerance: 1e-9 + capacity * 1e-12,
    })
  }

  for at, item in ship.openings {
    if not item.is_open(time) { continue }
    for side in [item.link.from, item.link.to] {
      if side is :compartment(tank) { tanks[tank].passages.push(passages.size) }
    }

    passages.push(Passage { opening: at, link: item.link, channel: item.device.channel(up) })
  }

  Network {
    tanks,
    passages,
    up,
    sea_level: position.sea_level,
    highest,
    seconds: step.float_seconds(),
  }
}

fn Network.head(self, heads: [F64], side: Side) -> F64 {
  if side is :compartment(at) { heads[at] } else { @sea_level }
}

fn Network.head_range(self, at: Size) -> Span {
  Span { low: @tanks[at].floor, high: max(@tanks[at].floor, @highest) }
}

fn Network.passed(self, passage: Passage, from_head: F64, to_head: F64) -> F64 {
  passage.channel.flow(from_head, to_head) * @seconds
}

fn Network.stored(self, at: Size, head: F64) -> F64 {
  @tanks[at].space.below(@up, head).volume * @tanks[at].water_per_volume
}

// How much more a tank would hold at this head than the flows would leave in it. It rises with the
// tank's own head, and the solution makes it zero for every tank.
fn Network.surplus(self, heads: [F64], at: Size, head: F64) -> F64 {
  var total = @stored(at, head) - @tanks[at].held
  for index in @tanks[at].passages {
    passage = @passages[index]
    if passage.link.from == :compartment(at) {
      total += @passed(passage, head, @head(heads, passage.link.to))
    } else {
      total -= @passed(passage, @head(heads, passage.link.from), head)
    }
  }

  total
}

// Nearly every step takes fewer rounds than this. Later ones are damped more and more, because
// Newton's method can go round in a cycle. By the time that breaks it, what's left can take
// hundreds.
const undamped_rounds = 15
const max_rounds = 2000

// Adjusting one tank at a time always helps, but crawls where a wide opening ties two heads
// together. Newton's method is quick there, but is misled by sills and full tanks. So they take
// turns.
fn Network.solve(self) -> List<F64>? {
  var heads = @tanks.map(tank => tank.level)
  for round in 1..=max_rounds {
    if not @adjust_each(edit heads) { return heads }
    @adjust_together(edit heads, min(F64(undamped_rounds) / F64(round), 1.0))
  }

  none
}

// Gives each tank in turn the head that suits its neighbours'. Returns whether any had to move.
fn Network.adjust_each(self, edit heads: List<F64>) -> Bool {
  var has_moved = false
  for at, tank in @tanks {
    here = Sample { x: heads[at], y: @surplus(heads, at, heads[at]) }
    if here.y.abs() <= tank.tolerance { continue }
    bound = if here.y > 0.0 { @head_range(at).low } else { @head_range(at).high }
    far = Sample { x: bound, y: @surplus(heads, at, bound) }

    // The crossing is within the range, so if it seems not to be, it's at the very end.
    head = if (far.y > 0.0) == (here.y > 0.0) {
      bound
    } else {
      roots.between(here, far, tank.tolerance / 2, trial => @surplus(heads, at, trial))
    }

    // Behind a very wide opening, a head's last digit can be worth more than the tolerance.
    if (head - here.x).abs() > 1e-14 * max(1.0, head.abs()) { has_moved = true }
    heads[at] = head
  }

  has_moved
}

// Takes a step of Newton's method, but stops partway if the surpluses begin to push back.
//
// It doesn't ask for the surpluses to shrink. They don't, all the way from the top of a group of
// full tanks up to the mouth of the vent that feeds them.
fn Network.adjust_together(self, edit heads: List<F64>, max_share: F64) {
  // A dry tank has no surface to give it a slope, so it's left to `adjust_each`.
  wet = List.filled_by(heads.size, at => Size(at)).filter(at => heads[at] > @tanks[at].floor)
  excess = @slopes(heads, wet).solve(wet.map(at => @notable_surplus(heads, at)))

  var share = max_share
  for row, at in wet {
    share = min(share, @head_range(at).length() / excess[row].abs())
  }

  first = Sample { x: 0.0, y: @push(heads, wet, excess, 0.0) }
  last = Sample { x: share, y: @push(heads, wet, excess, share) }
  if first.y > 0.0 and last.y < 0.0 {
    share = roots.between(first, last, first.y / 100, trial => @push(heads, wet, excess, trial))
  }

  for row, at in wet {
    range = @head_range(at)
    heads[at] = (heads[at] - excess[row] * share).clamp(range.low, range.high)
  }
}

// The part of a surplus that's beyond half the tolerance. It would take a great change of head to
// get the last drop out of a full tank, and that would swamp the rest of the step.
fn Network.notable_surplus(self, heads: [F64], at: Size) -> F64 {
  (surplus, slack) = (@surplus(heads, at, heads[at]), @tanks[at].tolerance / 2)
  surplus - surplus.clamp(-slack, slack)
}

// How hard the surpluses still push along a step, once this share of it has been taken.
fn Network.push(self, heads: [F64], wet: [Size], excess: [F64], share: F64) -> F64 {
  var trial = copy heads, total = 0.0
  for row, at in wet { trial[at] -= excess[row] * share }
  for row, at in wet { total += excess[row] * @notable_surplus(trial, at) }
  total
}

const nudge = 1e-7  // metres

// How the surplus of each wet tank changes with the head of each.
fn Network.slopes(self, heads: [F64], wet: [Size]) -> Matrix {
  var slopes = Matrix(wet.size)
  for column, at in wet {
    head = heads[at]

    // A sealed, full tank has no surface either, and is given a square millimetre.
    surface = (@stored(at, head + nudge) - @stored(at, head)) / nudge
    slopes.add(column, column, max(surface, 1e-6))

    for index in @tanks[at].passages {
      passage = @passages[index]
      other = passage.other_side(at)
      (from, to) =
        passage.channel.slopes(@head(heads, passage.link.from), @head(heads, passage.link.to))
      slope = @seconds * if other == passage.link.to { from } else { to }
      slopes.add(column, column, slope)
      if other is :compartment(neighbour) and wet.find(neighbour) is some(row) {
        slopes.add(row, column, -slope)
      }
    }
  }

  slopes
}
