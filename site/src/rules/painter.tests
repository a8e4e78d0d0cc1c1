import ./solid { block }

fn ladder_along(direction: Point) -> Ladder {
  Ladder.through(point(0.0, 0.14), 0.0, direction) else panic("it has a direction")
}

fn after(ticks: Int, start: Painter, held: Held, on: Ladder, solids: [Solid]) -> Painter {
  var painter = start
  for _ in 0..ticks { painter = painter.next(held, on, solids) }
  painter
}

test "up leads to the higher end, or to the right on a level ladder" {
  expect upper_end(ladder_along(point(-1.0, 1.0))) == :head
  expect upper_end(ladder_along(point(1.0, -0.3))) == :foot
  expect upper_end(ladder_along(point(1.0, -0.1))) == :head
  expect upper_end(ladder_along(point(-1.0, 0.1))) == :foot
}

test "a climb carries on toward the same end when the ladder tips, until its key is let go" {
  (rising, falling) = (ladder_along(point(1.0, 1.0)), ladder_along(point(1.0, -1.0)))
  climbing = after(60, Painter { along: 2.0 }, Held { up: true }, rising, [])
  expect climbing.along.is_near(2.6, 1e-9)
  expect after(60, climbing, Held { up: true }, falling, []).along.is_near(3.2, 1e-9)

  rested = after(1, climbing, Held {}, falling, [])
  expect after(60, rested, Held { up: true }, falling, []).along.is_near(2.0, 1e-9)
}

test "whatever is held, he stays between the end rungs and within his reach" (
  presses: [(Held, u8)],
) {
  var painter = Painter { along: 2.0 }
  for (held, ticks) in presses {
    painter = after(Int(ticks) * 2, painter, held, ladder_along(point(1.0, 1.0)), [])
    expect 0.25 <= painter.along <= 4.75 and painter.lean.abs() <= 0.9
  }
}

test "opposite controls cancel, and he straightens up when they're let go" {
  on = ladder_along(point(0.0, 1.0))
  all = Held { up: true, down: true, left: true, right: true }
  expect after(100, Painter { along: 2.0, lean: 0.9 }, each(all, Held {}), on, [])
    == Painter { along: 2.0 }
}

// This ladder rises 0.28 for each meter, so his boots are 0.25 m up when he's 0.39 m along it.
test "he refuses to climb down to the ground, but not to a crate" {
  on = ladder_along(point(24.0, 7.0))
  street = [block(-9.0, 9.0, -1.0, 0.0, :cobbles)]
  lowest = after(600, Painter { along: 3.0 }, Held { down: true }, on, street)
  expect lowest.along.is_near(0.4, 0.011) and not lowest.touches_ground(on, street)

  crate = [block(-9.0, 9.0, -1.0, 0.0, :wood)]
  expect after(600, Painter { along: 3.0 }, Held { down: true }, on, crate).along == 0.25
}

test "a ladder that lies flat puts him on the ground, unless it's on something else" {
  flat = ladder_along(point(1.0, 0.0))
  expect Painter { along: 2.0 }.touches_ground(flat, [block(-9.0, 9.0, -1.0, 0.0, :ice)])
  expect not Painter { along: 2.0 }.touches_ground(flat, [block(-9.0, 9.0, -1.0, 0.0, :tiles)])
}

test "he can't lean into a wall" {
  on = ladder_along(point(0.0, 1.0))
  wall = [block(0.7, 3.0, 0.0, 9.0, :brick)]
  expect after(200, Painter { along: 2.0 }, Held { right: true }, on, wall).lean.is_near(0.5, 0.012)
  expect after(200, Painter { along: 2.0 }, Held { left: true }, on, wall).lean == -0.9
}

test "he can lean away from a wall that he's pressed against" {
  on = ladder_along(point(0.0, 1.0))
  wall = [block(0.15, 3.0, 0.0, 9.0, :brick)]
  expect after(200, Painter { along: 2.0 }, Held { left: true }, on, wall).lean == -0.9
}
