// Checks the first water to reach a compartment, since the opening that it comes by is named for
// good.
import ./balance { Position }
import ./hydraulics
import ./ledger { Ledger, Link, Side }
import ./rounding
import ./run { Frame }
import ./ship { Ship, cubic_metres }

// Whether a side is a compartment that has never admitted water, though it may have ballast.
fn is_unflooded(water: Ledger, side: Side) -> Bool {
  side is :compartment(at) and water.accounts[at].first_opening is none
}

// Whether a side is a compartment that has never been wet.
fn is_dry(water: Ledger, side: Side) -> Bool {
  is_unflooded(water, side) and side is :compartment(at) and water.ballast[at] == 0
}

// Whether a side is a ballasted tank that has never admitted water.
pub fn has_only_ballast(water: Ledger, side: Side) -> Bool {
  is_unflooded(water, side) and not is_dry(water, side)
}

// The openings whose amounts would reach a compartment that has never admitted water.
pub fn among(water: Ledger, amounts: [Int]) -> List<Size> {
  var found = List<Size>()
  for at, amount in amounts {
    link = water.meters[at].link
    if amount != 0 and is_unflooded(water, link.destination(amount)) { found.push(at) }
  }

  found
}

// Leaves out each first flood that happens only because the ship is held still. The water may rise
// over a sill that her lean is lifting faster, and a few drops would name that opening for good. So
// it has to flow where the rest of the step leaves her too, and from a side that is already wet.
pub fn confirmed(ship: Ship, now: Frame, step: Duration, amounts: [Int]) -> List<Int> {
  claim result.size == amounts.size
  claim every at, amount in amounts { result[at] == 0 or result[at] == amount }

  firsts = among(now.water, amounts)
  if firsts.is_empty() { return amounts }

  var kept = copy amounts, water = now.water
  for at in firsts { kept[at] = 0 }
  water.pass_all(kept)

  // If she is lost even so, or the flows can't be found, there's nothing to check them against.
  position = ship.float(water.held(), now.position.attitude) catch _ { return amounts }
  flows = hydraulics.flows(ship, now.volumes(), position, now.time, step) else return amounts
  again = rounding.amounts(now.owed, flows) else return amounts
  for at in firsts {
    Link { from, to } = water.meters[at].link
    source = if amounts[at] > 0 { from } else { to }
    if is_dry(now.water, source) { continue }
    if again[at].sign() != amounts[at].sign() { continue }

    // The other flows were found again too, and may have brought water that the step didn't.
    if is_over_sill(ship, at, source, now.water, now.position)
        or is_over_sill(ship, at, source, water, position) {
      kept[at] = amounts[at]
    }
  }

  kept
}

// Whether the water on one side of an opening stands over its sill, or fills that side and so may
// be under pressure. Each opening's flow may have been rounded by a millilitre.
fn is_over_sill(ship: Ship, opening: Size, side: Side, water: Ledger, position: Position) -> Bool {
  up = position.attitude.up()
  sill = ship.openings[opening].device.channel(up).sill()
  :compartment(at) = side else return position.sea_level > sill
  room = ship.compartments[at]
  held = water.accounts[at].held + ship.openings.size
  held >= room.capacity or room.space.level_of(up, cubic_metres(held) / room.permeability) > sill
}
