import ./space { point }

fn sloping() -> Ladder {
  Ladder.through(point(1.0, 2.0), 0.0, point(3.0, 4.0)) else panic("it has a direction")
}

test "ends that are too near or too far apart don't make a ladder" {
  origin = Spot { x: 0, y: 0 }
  expect Ladder.between(origin, Spot { x: 3_000_000, y: 4_000_000 }) is not none
  expect Ladder.between(origin, Spot { x: 0, y: 4_999_997 }) is none
  expect Ladder.between(origin, Spot { x: 5_000_003, y: 0 }) is none
}

test "places are measured from the foot" {
  expect sloping().head == Spot { x: 4_000_000, y: 6_000_000 }
  expect Spot.nearest(sloping().at(2.5)) == Spot { x: 2_500_000, y: 4_000_000 }
  expect sloping().closest_to(point(1.0, 7.0)).is_near(4.0, 1e-9)
  expect sloping().closest_to(point(-9.0, 0.0)) == 0.0
}

test "rounding never stops the ladder from pointing any way" (x: i16, y: i16, pivot: End) {
  direction = point(F64(x), F64(y) + 0.5)
  expect Ladder.through(point(F64(y) / 97.0, F64(x) / 89.0), 1.3, direction) is not none
  swung = sloping().swung(pivot, direction) else panic("it was refused")
  expect (swung.direction() - direction.normalize_or_zero()).length() < 1e-6
}
