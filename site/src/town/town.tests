import ../rules/crossing { Crossing }
import ../rules/route

test "each job's route paints its sign, and the last finishes the street" {
  place = places[each(0..places.size)]
  street = place.street()
  var crossing = Crossing(street)
  expect crossing.pose.motion.is_still() and crossing.pose.motion.ladder == street.start

  for index, job in place.jobs {
    for press in route.presses(job.route) {
      for _ in 0..press.ticks { crossing.tick(street, press.held) }
    }

    expect crossing.painted.size == index + 1 and crossing.painted[index] == index
  }

  expect crossing.stage == :finished
}

// The sweep check and the drawings both take this for granted.
test "every prop is convex, with its corners counterclockwise" {
  for prop in places[each(0..places.size)].props {
    for index in 0..prop.solid.corners.size {
      (from, to) = prop.solid.side(index)
      side = to.point() - from.point()
      expect side.length() > 0.0
      expect prop.solid.corners.all(corner => side.cross(corner.point() - from.point()) > -1e-9)
    }
  }
}
