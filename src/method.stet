// The kinds of step that a run can be made with, and which steps are coupled.
//
// A step usually holds the ship still while the water runs, which leaves the water a step behind
// her. A coupled step finds her position together with the flows, and takes several times as long.
// Every step is coupled if the run's Method says so, and otherwise only one that stirs her ballast.
// The one exception is a step in which she lurches.
import ./coupling
import ./first_floods
import ./hydraulics
import ./ledger { Ledger }
import ./run { Frame }
import ./settings { Settings, max_refinement }
import ./ship { Ship }

// A run starts with `usual` steps, and accuracy.stet checks its worst lean with `rough` ones and
// then `careful` ones. The other two are for a ship that keeps rocking.
pub table Method | is_coupled: Bool | times_shorter: Int | times_longer: Int {
  usual          | false            | 1                  | 1
  coupled        | true             | 1                  | 1
  rough          | false            | 1                  | 4
  rough_coupled  | true             | 1                  | 4
  careful        | true             | 4                  | 1
}

// A rough run is a quick look at the worst lean. It stops just past the peak, and is never
// reported.
pub fn Method.is_rough(self) -> Bool { @times_longer > 1 }

// The same lengths of step, but with every one coupled.
pub table Method.all_coupled(self) -> Method {
  :usual or :coupled       => :coupled
  :rough or :rough_coupled => :rough_coupled
  :careful                 => :careful
}

// Every limit on the size of a step is divided by this, and multiplied by `times_longer`.
pub fn Method.refinement(self, settings: Settings) -> Int {
  min(settings.refinement * @times_shorter, max_refinement)
}

pub const shortest_step = 1ms

// The cubic metres that go through each opening in a step, and how they were found.
pub data Flows { volumes: List<F64>, is_coupled: Bool }

// Returns none if the flows weren't found.
pub fn Method.flows(self, ship: Ship, now: Frame, step: Duration) -> Flows? {
  require step >= 0s

  claim if result is some(found) { hydraulics.are_possible(found.volumes, ship, now.time) }

  if not @is_coupled {
    held_still = try hydraulics.flows(ship, now.volumes(), now.position, now.time, step)
    if not stirs_ballast(ship, now.water, held_still) {
      return Flows { volumes: held_still, is_coupled: false }
    }
  }

  coupled = coupling.Step {
    ship,
    water: now.water,
    owed: now.owed,
    start: now.position,
    time: now.time,
    length: step,
  }

  if coupled.flows() is some(volumes) { return Flows { volumes, is_coupled: true } }

  // If even the shortest step has no balance nearby, she is about to lurch to another or be lost.
  if step > shortest_step { return none }
  volumes = try hydraulics.flows(ship, now.volumes(), now.position, now.time, step)
  Flows { volumes, is_coupled: false }
}

// Whether water goes through a hole of a ballasted tank that has admitted none yet. Such a step has
// to be coupled. Water that is a step behind the ship catches up whenever the steps shorten, and if
// that took it back into the tank, the hole would be named for good.
fn stirs_ballast(ship: Ship, water: Ledger, flows: [F64]) -> Bool {
  for at, item in ship.openings {
    if flows[at] == 0.0 or item.device is :pump(_) { continue }
    for side in [item.link.from, item.link.to] {
      if first_floods.has_only_ballast(water, side) { return true }
    }
  }

  false
}
