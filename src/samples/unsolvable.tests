// A ship whose flows can't be worked out.
import ./drawing { Breach, Drawing, Duct, Room, bare_hull, box, room }

pub const huge_hull = bare_hull(300, 60, 40, tonnes: 369_000, gravity_height: 10)

// Adds three tanks of at most 40 litres, from this x forward. The first one's whole floor is a
// breach, and ducts of 1,000 m² join them in a ring. Without any one duct, the flows can be found.
pub fn with_ring(drawn: Drawing, name: Str, x: F64) -> Drawing {
  (one, two, three) = ("{name} 1", "{name} 2", "{name} 3")
  drawn
    .plus(tank(one, x, 2))
    .plus(tank(two, x + 10, 2))
    .plus(tank(three, x + 20, 0.05))
    .plus(Breach { name: "{name} hole", into: one, hole: box([x, x + 10], [-10, 10], [0, 0]) })
    .plus(Duct {
      name: "{name} a",
      between: (three, one),
      ends: ([x + 25, 0, 0.05], [x + 5, 0, 2]),
      area: 1000,
    })
    .plus(Duct {
      name: "{name} b",
      between: (two, one),
      ends: ([x + 15, 0, 2], [x + 5, 0, 0]),
      area: 1000,
    })
    .plus(Duct {
      name: "{name} c",
      between: (two, three),
      ends: ([x + 15, 0, 0], [x + 25, 0, 0.05]),
      area: 1000,
    })
}

fn tank(name: Str, x: F64, height: F64) -> Room {
  Room { ..room(name, [x, x + 10], [-10, 10], [0, height]), permeability: 1e-4 }
}
