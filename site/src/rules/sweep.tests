import ./solid { block }
import ./space { Point, point }

fn ladder(foot: Point, direction: Point) -> Ladder {
  Ladder.through(foot, 0.0, direction) else panic("it has a direction")
}

fn upright(x: F64) -> Ladder { ladder(point(x, 0.1), point(0.0, 1.0)) }
fn level(y: F64) -> Ladder { ladder(point(0.0, y), point(1.0, 0.0)) }

test "the ladder can't jump a thin post, though it's clear at both ends of the move" {
  post = [block(2.0, 2.01, 0.0, 1.0, :railing)]
  expect is_clear(upright(1.9), upright(1.9), post) and is_clear(upright(2.1), upright(2.1), post)
  expect not is_clear(upright(1.9), upright(2.1), post)
}

test "the ladder can come within a micron of a corner, but not reach it" {
  gable = [Solid([point(1.0, 0.0), point(3.0, 0.0), point(2.0, 1.0)], :tiles)]
  expect is_clear(level(1.5), level(1.000001), gable)
  expect not is_clear(level(1.5), level(1.0), gable)
}

test "a corner can't cut through the middle of a swinging ladder" {
  crate = [block(2.0, 3.0, 0.0, 2.0, :wood)]
  steep = ladder(point(0.0, 0.1), point(1.0, 1.2))
  expect is_clear(steep, ladder(point(0.0, 0.1), point(1.0, 1.0)), crate)
  expect not is_clear(steep, ladder(point(0.0, 0.1), point(1.0, 0.9)), crate)
}

test "a ladder that's wholly inside a solid isn't clear of it" {
  expect not is_clear(level(1.0), level(1.0), [block(-9.0, 9.0, 0.0, 9.0, :brick)])
}

test "an upright ladder can swing just over the tip of a spike, but not through it" {
  spike = [Solid([point(1.9, 0.0), point(2.1, 0.0), point(2.0, 4.0)], :tiles)]
  way = point(-0.01, 1.0)
  expect is_clear(ladder(point(2.02, 4.2), way), ladder(point(1.98, 4.2), way), spike)
  expect not is_clear(ladder(point(2.02, 3.9), way), ladder(point(1.98, 3.9), way), spike)
}
