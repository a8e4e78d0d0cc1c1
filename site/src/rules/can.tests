fn settled(direction: Point, solids: [Solid]) -> Point {
  on = Ladder.through(point(0.0, 0.14), 0.0, direction) else panic("it has a direction")
  var can = Can { place: hook(on) + point(0.3, 0.3) }
  for _ in 0..5000 { can = can.next(on, solids) }
  can.place
}

test "the can comes to hang below its hook, or to stand on whatever is there" {
  expect (settled(point(3.0, 4.0), []) - point(2.85, 3.94 - 0.55)).length() < 0.001
  expect settled(point(1.0, 0.0), [solid.block(0.0, 9.0, -1.0, 0.0, :wood)]).y.is_near(0.17, 1e-6)
}
