// Picks out what happened at each frame of a run.
import ./opening { Opening }
import ./run { Centidegrees, Frame, Run }
import ./ship { Ship }

// Compartments and openings are given by their places in the ship's lists.
pub type Event =
  | goes_under(opening: Size)
  | floods(compartment: Size, opening: Size)
  | fills(compartment: Size)
  | starts(opening: Size)
  | closes(opening: Size)
  | passes_limit
  | returns_within_limit

// Returns a list for each frame. An event of a compartment or an opening is given only the first
// time.
pub fn of(ship: Ship, run: Run, limit: Centidegrees) -> List<List<Event>> {
  var found = List<List<Event>>(), seen = Set<Event>(), was_over = false
  for frame in run.frames {
    var events = true_at(ship, frame).filter(event => not seen.has(event))
    seen.extend(events)

    is_over = frame.lean() > limit
    if is_over != was_over {
      events.push(if is_over { :passes_limit } else { :returns_within_limit })
    }

    was_over = is_over
    found.push(events)
  }

  found
}

fn true_at(ship: Ship, frame: Frame) -> List<Event> {
  var events = List<Event>()
  for at, item in ship.openings {
    if is_under_the_sea(item, frame) { events.push(:goes_under(at)) }
    if item.kind == :pump and item.is_open(frame.time) { events.push(:starts(at)) }
    if frame.time > 0s and item.closes_at == some(frame.time) { events.push(:closes(at)) }
  }

  for at, account in frame.water.accounts {
    if account.first_opening is some(first) { events.push(:floods(at, first)) }

    // The very last of a compartment may fill slowly, or be lost to rounding.
    if account.held >= account.capacity - account.capacity / 10_000 { events.push(:fills(at)) }
  }

  events
}

fn is_under_the_sea(item: Opening, frame: Frame) -> Bool {
  leads_outside = item.kind != :pump and (item.link.from == :sea or item.link.to == :sea)
  leads_outside
    and item.is_open(frame.time)
    and item.device.channel(frame.position.attitude.up()).sill() < frame.position.sea_level
}
