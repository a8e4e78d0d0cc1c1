import ../rules/crossing { Crossing }
import ../rules/ladder { End, Ladder }
import ../rules/motion { Motion }
import ../rules/painter { Held }
import ../rules/route
import ../rules/solid { Solid }
import ../rules/space { Point }
import ../rules/sweep

test "each job's route paints its sign, and the last finishes the street" {
  place = places[each(0..places.size)]
  street = place.street()
  var crossing = Crossing(street)
  expect crossing.pose.motion.is_still() and crossing.pose.motion.ladder == street.start
  expect sweep.is_clear(street.start, street.start, street.solids)

  for index, job in place.jobs {
    for held in route.tick_by_tick(job.route) { crossing.tick(street, held) }
    expect crossing.painted.size == index + 1 and crossing.painted[index] == index
  }

  expect crossing.stage == :finished
}

// The sweep check and the drawings both take this for granted.
test "every prop is convex, with its corners counterclockwise" {
  for prop in places[each(0..places.size)].props {
    for index in 0..prop.solid.corners.size {
      (from, to) = prop.solid.side(index)
      side = to.point() - from.point()
      expect side.length() > 0.0
      expect prop.solid.corners.all(corner => side.cross(corner.point() - from.point()) > -1e-9)
    }
  }
}

// Plays the routes of a street's first `jobs`, and then some other moves.
fn after(place: Place, jobs: Size, moves: Str) -> Crossing {
  street = place.street()
  var crossing = Crossing(street)
  for text in place.jobs[..jobs].map(job => job.route) + [moves] {
    for held in route.tick_by_tick(text) { crossing.tick(street, held) }
  }

  crossing
}

test "on Fish Street, the high signs can't be reached without leaning" {
  expect after(fish_street(), 0, "up 2, rest 2").painted.is_empty()
  expect after(fish_street(), 3, "right 2.5, up 2, rest 0.5, right 1.8, up 2, rest 3").painted.size
    == 3
}

test "on the canal, a fall from low down and a plain swing both end in the water" {
  expect after(canal(), 0, "up 0.6, right 4").stage == :dropped
  expect after(canal(), 3, "right 3, up 2, rest 3").stage == :dropped
}

test "on the rooftops, riding the slate at either end of the ladder ends in the alley" {
  expect after(
    rooftops(),
    2,
    each("right 2.4, up 2, rest 6", "right 2.4, up 2, rest 1, up 2, rest 6"),
  ).stage == :dropped
}

test "at the fair, a plain swing down the icy hill ends on the ground" {
  expect after(frost_fair(), 3, "right 2.9, down 2, right 5").stage == :grounded
}

// The ladder once counted as still on tick 1384, where it has no speed only because it's turning.
test "a sign isn't painted at the turn of a swing" {
  expect after(canal(), 0, "up 1.45, right 1.27, rest 3.05").painted.is_empty()

  var crossing = after(canal(), 0, "up 1.45, right 1.27, rest 4.52")
  expect crossing.painted == [0]
  crossing.retry()
  at_sign = copy crossing.pose.motion.ladder

  // Opposite controls cancel, so these start the clock and do nothing else.
  for held in route.tick_by_tick("up+down 3") { crossing.tick(canal().street(), held) }
  expect crossing.pose.motion.ladder == at_sign
}

// The rest of this file plays at random from each checkpoint, and checks the rules on every tick by
// plain arithmetic that shares nothing with the code that keeps them.

type Tenths = Int where 1 <= it <= 25

test "random play keeps the rules" (street_number: u8, jobs: u8, moves: [(Held, Tenths); 6]) {
  place = places[Int(street_number) % places.size]
  street = place.street()
  var crossing = after(place, Int(jobs) % place.jobs.size, "rest 0")
  for (held, tenths) in moves {
    for _ in 0..tenths * 24 {
      before = copy crossing.pose.motion.ladder
      crossing.tick(street, held)
      check_tick(before, crossing.pose.motion, street.solids)
    }
  }
}

fn check_tick(before: Ladder, now: Motion, solids: [Solid]) {
  expect now.progress != :refused

  (foot, head) = (now.ladder.foot.point(), now.ladder.head.point())
  expect (head - foot).length().is_near(5.0, 3e-6)

  // The ladder is drawn 0.14 m thick on each side, and nothing may be seen to sink into it.
  for solid in solids {
    for index in 0..solid.corners.size {
      (from, to) = solid.side(index)
      expect distance(from.point(), foot, head) > 0.13
      expect min(distance(foot, from.point(), to.point()), distance(head, from.point(), to.point()))
        > 0.13
    }
  }

  for end in End.all {
    if now.footing(end) is some(footing) and footing.percent() < 100 {
      expect now.ladder.end(end) == before.end(end)
    }
  }
}

// How far a place is from the line between two others.
fn distance(place: Point, from: Point, to: Point) -> F64 {
  share = ((place - from).dot(to - from) / (to - from).length_squared()).clamp(0.0, 1.0)
  (place - from.mix(to, share)).length()
}

// Random play found these. The solver went round in circles, and let an end sink into the roof.
test "an end that lands at a slant on a good grip doesn't sink" {
  var crossing = after(rooftops(), 1, "rest 0")
  street = rooftops().street()
  moves = each(
    "left 1.4, up+right 1.1, down+right 2, down+left 1.5, up 0.8, up+right 1.3, rest 2",
    "down+left 1.1, down 0.9, down+left 1.1, right 1.2, up 1.9, right 1.5, down+left 0.5, rest 2",
  )
  for held in route.tick_by_tick(moves) {
    before = copy crossing.pose.motion.ladder
    crossing.tick(street, held)
    check_tick(before, crossing.pose.motion, street.solids)
  }
}
