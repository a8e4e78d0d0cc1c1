// A demonstration of the way to one sign. It plays a route by the same rules as the player, on a
// crossing of its own.
import ./crossing { Crossing }
import ./motion
import ./painter { Held }
import ./route
import ./street { Street }

// It stands still for this long at each end, so that the watcher can see where he is.
const pause_ticks = motion.ticks_a_second

// `moves` has what's held on each tick of the route.
pub type Lesson {
  pub readonly crossing: Crossing,
  pub readonly sign: Size,
  moves: Frozen<List<Held>>,
  next_move: Int = -pause_ticks,
}

// `routes` has the way to each sign from the one before. The earlier ones are played at once.
pub fn Lesson.new(street: Street, routes: [Text], sign: Size) -> Lesson {
  var crossing = Crossing(street)
  for earlier in routes[..sign] {
    for held in route.tick_by_tick(earlier) { crossing.tick(held) }
  }

  Lesson { crossing, sign, moves: Frozen.of(route.tick_by_tick(routes[sign])) }
}

pub fn Lesson.held(self) -> Held { @moves.get(@next_move) else Held {} }

pub fn Lesson.is_over(self) -> Bool { @next_move >= @moves.size + pause_ticks }

pub fn Lesson.tick(edit self) {
  if @moves.get(@next_move) is some(held) { @crossing.tick(copy held) }
  @next_move += 1
}
