// A demonstration of the way to one sign. It plays a route by the same rules as the player, on a
// crossing of its own.
import ./crossing { Crossing }
import ./motion
import ./painter { Held }
import ./route { Route }
import ./street { Street }

// It stands still for this long at each end, so that the watcher can see where he is.
const pause_ticks = motion.ticks_a_second

// `moves` has what's held on each tick of the route.
pub type Lesson {
  pub readonly crossing: Crossing,
  pub readonly sign: Size,
  moves: Frozen<List<Held>>,
  next_move: Int = -pause_ticks,
}

// It shows the leg that paints the sign, which may come out of turn. The earlier ones are played at
// once. It's none if the route never paints that sign.
pub fn Lesson.of(street: Street, way: Route, sign: Size) -> Lesson? {
  var crossing = Crossing(street)
  for leg in way.legs {
    var start = copy crossing
    crossing.follow(leg)
    if not crossing.painted.has(sign) { continue }

    if leg.is_afresh { start.retry() }
    return Lesson { crossing: start, sign, moves: Frozen.of(leg.tick_by_tick()) }
  }

  none
}

pub fn Lesson.held(self) -> Held { @moves.get(@next_move) else Held {} }

pub fn Lesson.is_over(self) -> Bool { @next_move >= @moves.size + pause_ticks }

pub fn Lesson.tick(edit self) {
  if @moves.get(@next_move) is some(held) { @crossing.tick(copy held) }
  @next_move += 1
}
