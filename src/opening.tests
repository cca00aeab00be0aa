import ./balance { Attitude }
import ./geometry { point }

// 1 m wide and 2 m high, with its sill at 3 m.
const door: Channel = :hole(Outline { heights: Span { low: 3.0, high: 5.0 } }, 2.0)

const leaning_door: Channel =
  :hole(Outline { heights: Span { low: 3.0, high: 5.0 }, taper: 0.7 }, 2.0)

test "a drowned hole follows Torricelli's law, either way" {
  expect door.flow(10.0, 6.0).is_near(2.0 * (2 * 9.81 * 4).sqrt(), 1e-3)
  expect door.flow(6.0, 10.0) == -door.flow(10.0, 6.0)
}

test "water over a sill follows the weir formula, however far it falls" {
  expect door.flow(4.5, each(3.0, -20.0)).is_near((2 * 9.81).sqrt() * 1.5.pow(1.5) * 2 / 3, 1e-3)
}

test "water over the low corner of a leaning door follows the formula for a V-notch" {
  square = Cuboid { low: point(0.0, 0.0, 0.0), high: point(0.0, 2.0, 2.0) }
  device = Device.hole(Hole { mouth: square, area: 4.0, discharge: 1.0 })
  notch = device.channel(Attitude { heel: 45.0.to_radians() }.up())
  depth = each(0.3, 1.4)
  expect notch.flow(depth, -1.0).is_near((2 * 9.81).sqrt() * depth.pow(2.5) * 8 / 15, 1e-3)
  expect notch.flow(7.0, 3.0).is_near(4.0 * (2 * 9.81 * 4).sqrt(), 1e-3)
}

test "water runs only downhill, only over the sill, and faster under more head" (a: i8, b: i8) {
  (from, to) = (F64(a) / 8, F64(b) / 8)
  channel = each(door, leaning_door)
  flow = channel.flow(from, to)
  expect (flow > 0.0) == (from > to and from > 3.0)
  expect (flow < 0.0) == (to > from and to > 3.0)
  expect channel.flow(from + 0.1, to) >= flow
}

test "a pipe's sill is whichever end is higher as the ship leans" {
  (port, starboard) = (point(0.0, 6.0, 1.0), point(0.0, -6.0, 1.0))
  pipe =
    Device.hole(Hole { mouth: Cuboid.at(port), far_ends: [starboard], area: 1.0, discharge: 0.6 })
  up = Attitude { heel: each(-0.2, 0.2) }.up()
  expect pipe.channel(up).sill().is_near(6 * 0.2.sin() + 0.2.cos(), 1e-12)
}

test "a pump lifts against any head, while its intake is covered" {
  pump = Channel.pump(1.0, 0.2)
  expect pump.flow(1.5, 9.0) == 0.2
  expect pump.flow(1.025, 9.0).is_near(0.1, 1e-12)
  expect pump.flow(1.0, each(9.0, -9.0)) == 0.0
}

test "the slopes are those of the flow" (a: i8, b: i8, is_pump: Bool) {
  channel = if is_pump { Channel.pump(1.0, 0.2) } else { each(door, leaning_door) }
  (from, to) = (F64(a) / 8 + 0.01, F64(b) / 8 + 0.02)
  (rise, fall) = channel.slopes(from, to)
  expect rise.is_near((channel.flow(from + 1e-7, to) - channel.flow(from - 1e-7, to)) / 2e-7, 1e-5)
  expect fall.is_near((channel.flow(from, to - 1e-7) - channel.flow(from, to + 1e-7)) / 2e-7, 1e-5)
}
