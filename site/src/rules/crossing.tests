import ../helpers/playing { play, played_in }
import ./ladder { Ladder }
import ./solid { block }
import ./space { point }

// The ladder lies on a long bench, with cobbles to its left and water to its right.
fn yard() -> Street {
  Street {
    solids: [block(-30.0, 11.0, -3.0, 0.0, :cobbles), block(-0.5, 11.0, 0.0, 0.5, :wood)],
    signs: [
      Sign { place: point(4.0, 3.07), words: "Near", hint: "" },
      Sign { place: point(-3.0, 9.0), words: "Too high", hint: "" },
      Sign { place: point(9.0, 3.0), words: "Last", hint: "" },
    ],
    start: Ladder.through(point(0.0, 0.64), 0.0, point(1.0, 0.0)) else panic("no direction"),
    start_along: 1.0,
    lowest: -0.9,
  }
}

fn played(moves: Str) -> Crossing { played_in(yard(), moves) }

test "the clock waits for the first press" {
  expect played("rest 2").ticks == 0
  expect played("rest 2, up 0.5, rest 1").ticks == 360
}

// His shoulders are 1.43 m below the sign, so it comes within 1.75 m when he's 1.01 m short of it.
test "a sign is painted when it comes within reach, and that pose is the checkpoint" {
  expect played("up 0.8").painted.is_empty()

  crossing = played("up 1.6")
  expect crossing.painted == [0] and crossing.stage == :moving
  expect crossing.checkpoint().pose.painter.along.is_near(3.0, 0.011)
}

test "a retry in the middle of a swing goes back to the checkpoint, and keeps the time" {
  var crossing = played("up 1.6, right 1.2")
  expect not crossing.pose.motion.is_still()
  crossing.retry()
  crossing.retry()
  expect crossing.pose.motion.ladder == yard().start and crossing.pose.motion.is_still()
  expect crossing.pose.painter.along.is_near(3.0, 0.011) and crossing.pose.painter.lean == 0.0
  expect crossing.ticks == 672 and crossing.retries == 1
}

test "the same moves after a retry have just the same outcome" {
  var crossing = played("up 1.6")
  crossing.retry()
  play(edit crossing, "up 0.8, right 1.5, down 0.3")
  first = copy crossing.pose
  crossing.retry()
  play(edit crossing, "up 0.8, right 1.5, down 0.3")
  expect crossing.pose == first
}

test "the last sign finishes the street, even if another was missed, and then nothing moves" {
  var crossing = played("up 1.6, right 3, up 2")
  expect crossing.stage == :finished and crossing.painted == [0, 2]

  finished = copy crossing
  play(edit crossing, "down+left 1")
  crossing.retry()
  expect crossing == finished
}

test "falling flat on the cobbles grounds him" {
  start = Ladder.through(point(-10.0, 0.14), 0.0, point(0.0, 1.0)) else panic("no direction")
  street = Street { ..yard(), start }
  var crossing = Crossing(street)
  play(edit crossing, "left 3")
  expect crossing.stage == :grounded
}

test "going off the quay drops him" {
  street = Street { ..yard(), signs: [Sign { place: point(50.0, 0.0), words: "Far", hint: "" }] }
  var crossing = Crossing(street)
  play(edit crossing, "up 1.6, right 3, up 2, right 4, rest 3")
  expect crossing.stage == :dropped
}

test "a retry keeps the paint from before the checkpoint, and no more" {
  var crossing = played("up 0.5, right 0.5, up 0.6")
  before = copy crossing.checkpoint().trail
  expect crossing.painted == [0] and not before.strokes.is_empty()

  play(edit crossing, "down 2, left 2")
  expect crossing.trail.length() > before.length() + 5.0
  crossing.retry()
  expect crossing.trail == before
}

test "nothing moves after a fall until he retries" {
  start = Ladder.through(point(-10.0, 0.14), 0.0, point(0.0, 1.0)) else panic("no direction")
  var crossing = Crossing(Street { ..yard(), start })
  play(edit crossing, "left 0.4, rest 9")
  expect crossing.stage == :grounded

  fallen = copy crossing
  play(edit crossing, "up+right 3")
  expect crossing == fallen
  crossing.retry()
  expect crossing.stage == :ready and crossing.pose.motion.ladder == start
}
