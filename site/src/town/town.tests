import ../rules/crossing { Crossing }
import ../rules/route

test "each job's route paints its sign, and the last finishes the street" {
  place = places[each(0..places.size)]
  street = place.street()
  var crossing = Crossing(street)
  expect crossing.pose.motion.is_still() and crossing.pose.motion.ladder == street.start

  for index, job in place.jobs {
    for held in route.tick_by_tick(job.route) { crossing.tick(street, held) }
    expect crossing.painted.size == index + 1 and crossing.painted[index] == index
  }

  expect crossing.stage == :finished
}

// The sweep check and the drawings both take this for granted.
test "every prop is convex, with its corners counterclockwise" {
  for prop in places[each(0..places.size)].props {
    for index in 0..prop.solid.corners.size {
      (from, to) = prop.solid.side(index)
      side = to.point() - from.point()
      expect side.length() > 0.0
      expect prop.solid.corners.all(corner => side.cross(corner.point() - from.point()) > -1e-9)
    }
  }
}

// Plays the routes of a street's first `jobs`, and then some other moves.
fn after(place: Place, jobs: Size, moves: Str) -> Crossing {
  street = place.street()
  var crossing = Crossing(street)
  for text in place.jobs[..jobs].map(job => job.route) + [moves] {
    for held in route.tick_by_tick(text) { crossing.tick(street, held) }
  }

  crossing
}

test "on Fish Street, the high signs can't be reached without leaning" {
  expect after(fish_street(), 0, "up 2, rest 2").painted.is_empty()
  expect after(fish_street(), 3, "right 2.5, up 2, rest 0.5, right 1.8, up 2, rest 3").painted.size
    == 3
}

test "on the canal, a fall from low down and a plain swing both end in the water" {
  expect after(canal(), 0, "up 0.6, right 4").stage == :dropped
  expect after(canal(), 3, "right 3, up 2, rest 3").stage == :dropped
}

test "on the rooftops, riding the slate at either end of the ladder ends in the alley" {
  expect after(
    rooftops(),
    2,
    each("right 2.4, up 2, rest 6", "right 2.4, up 2, rest 1, up 2, rest 6"),
  ).stage == :dropped
}

test "at the fair, a plain swing down the icy hill ends on the ground" {
  expect after(frost_fair(), 3, "right 2.9, down 2, right 5").stage == :grounded
}
