import ../helpers/playing { play, play_ticks, played_in }
import ../rules/crossing { Crossing }
import ../rules/kept { Kept }
import ../rules/painter { Held }
import ../rules/route
import ../rules/sweep
import ./referee { play_checked, tick_checked }

test "each job's route paints its sign, and the last finishes the street" {
  place = places[each(0..places.size)]
  street = place.street()
  var crossing = Crossing(street)
  expect crossing.pose.motion.is_still() and crossing.pose.motion.ladder == street.start
  expect sweep.is_clear(street.start, street.start, street.solids)

  for index, job in place.jobs {
    play_checked(edit crossing, job.route)
    expect crossing.painted.size == index + 1 and crossing.painted[index] == index
    check_keeping(crossing)
  }

  expect crossing.stage == :finished
}

test "each street's routes take just as many ticks as they always have" {
  ticks = places.map(place => after(place, place.jobs.size, "rest 0").ticks)
  expect ticks == [7993, 6890, 7581, 10_083, 7788]
}

// The sweep check and the drawings both take this for granted.
test "every prop is convex, with its corners counterclockwise" {
  for prop in places[each(0..places.size)].props {
    for index in 0..prop.solid.corners.size {
      (from, to) = prop.solid.side(index)
      side = to.point() - from.point()
      expect side.length() > 0.0
      expect prop.solid.corners.all(corner => side.cross(corner.point() - from.point()) > -1e-9)
    }
  }
}

// Plays the routes of a street's first `jobs`, and then some other moves.
fn after(place: Place, jobs: Size, moves: Str) -> Crossing {
  played_in(place.street(), (place.jobs[..jobs].map(job => job.route) + [moves]).join(", "))
}

test "on Fish Street, the high signs can't be reached without leaning" {
  expect after(fish_street(), 0, "up 2, rest 2").painted.is_empty()
  expect after(fish_street(), 3, "right 2.5, up 2, rest 0.5, right 1.8, up 2, rest 3").painted.size
    == 3
}

test "on the canal, a fall from low down and a plain swing both end in the water" {
  expect after(canal(), 0, "up 0.6, right 4").stage == :dropped
  expect after(canal(), 3, "right 3, up 2, rest 3").stage == :dropped
}

test "on the rooftops, riding the slate at either end of the ladder ends in the alley" {
  expect after(
    rooftops(),
    2,
    each("right 2.4, up 2, rest 6", "right 2.4, up 2, rest 1, up 2, rest 6"),
  ).stage == :dropped
}

test "at the fair, a plain swing down the icy hill ends on the ground" {
  expect after(frost_fair(), 3, "right 2.9, down 2, right 5").stage == :grounded
}

// The ladder once counted as still on tick 1384, where it has no speed only because it's turning.
test "a sign isn't painted at the turn of a swing" {
  expect after(canal(), 0, "up 1.45, right 1.27, rest 3.05").painted.is_empty()

  var crossing = after(canal(), 0, "up 1.45, right 1.27, rest 4.52")
  expect crossing.painted == [0]
  crossing.retry()
  at_sign = copy crossing.pose.motion.ladder

  // Opposite controls cancel, so these start the clock and do nothing else.
  play(edit crossing, "up+down 3")
  expect crossing.pose.motion.ladder == at_sign
}

// The ladder lies flat from the stall to the crates, and its head has nothing to bear.
test "an end that's only lying on a stall doesn't read as slipping" {
  motion = after(
    market_row(),
    0,
    "rest 1.1, down+right 0.4, up+right 1.95, down+right 0.3, left 0.3, up+right 0.95, up+left 0.55, right 1.45",
  ).pose.motion
  expect motion.is_still() and motion.foot?.percent() == 0 and motion.head is none
}

test "a foot that holds with all of its grip in use doesn't read as slipping" {
  motion = after(fish_street(), 0, "down+right 0.5, left 2.5").pose.motion
  expect motion.is_still() and motion.foot?.percent() == 99
}

// The rest of this file plays from each checkpoint, with the referee watching every tick.

type Tenths = Int where 1 <= it <= 25

test "random play keeps the rules" (street_number: u8, jobs: u8, moves: [(Held, Tenths); 6]) {
  place = places[Int(street_number) % places.size]
  var crossing = after(place, Int(jobs) % place.jobs.size, "rest 0")
  for (held, tenths) in moves {
    for _ in 0..tenths * 24 { tick_checked(edit crossing, held) }
  }

  check_keeping(crossing)
}

// The leaps, the slide and the skate are rarely reached by chance, so this follows a route into
// them before it strays. Then it retries, and strays again.
test "straying from a route keeps the rules" (
  street_number: u8,
  jobs: u8,
  share: u8,
  moves: [(Held, Tenths); 3],
) {
  place = places[Int(street_number) % places.size]
  job = Int(jobs) % place.jobs.size
  var crossing = after(place, job, "rest 0")
  steps = route.tick_by_tick(place.jobs[job].route)
  play_ticks(edit crossing, steps[..steps.size * Int(share) / 256])

  for _ in 0..2 {
    for (held, tenths) in moves {
      for _ in 0..tenths * 24 { tick_checked(edit crossing, held) }
    }

    crossing.retry()
    check_checkpoint(crossing)
    check_keeping(crossing)
  }
}

// No crossing that was really played is taken for a damaged one, or changed by being stored.
fn check_keeping(left: Crossing) {
  stored = left.kept() else return
  expect Kept.from_text(stored.to_text()) == stored
  back = Crossing.resumed(stored, left.street.value)
  expect back?.checkpoints == left.checkpoints and back?.kept() == stored
}

// If he painted the sign standing upright, the ladder stays there when the clock starts again.
fn check_checkpoint(retried: Crossing) {
  if retried.stage != :ready or retried.pose.painter.lean != 0.0 { return }

  var crossing = copy retried
  play_checked(edit crossing, "up+down 0.1")
  expect crossing.pose.motion == retried.pose.motion
}

test "a checkpoint that's jammed in the alley can be kept" {
  jammed = after(rooftops(), 2, "right 2.4, up 2, rest 1.7, right 1, up 2")
  expect jammed.painted == [0, 1, 2]
  check_keeping(jammed)
}

// Random play found these. The solver went round in circles, and let an end sink into the roof.
test "an end that lands at a slant on a good grip doesn't sink" {
  var crossing = after(rooftops(), 1, "rest 0")
  moves = each(
    "left 1.4, up+right 1.1, down+right 2, down+left 1.5, up 0.8, up+right 1.3, rest 2",
    "down+left 1.1, down 0.9, down+left 1.1, right 1.2, up 1.9, right 1.5, down+left 0.5, rest 2",
  )
  play_checked(edit crossing, moves)
}

// Random play found this too. For one tick the foot barely slips, and the ladder's turning carries
// it 26 microns the other way.
test "the forces add up when the ladder lands on a corner as its foot is slipping" {
  var crossing = after(market_row(), 0, "rest 0")
  play_checked(edit crossing, "down 0.8, right 0.7, left 0.9, up+right 0.8")
}

// A long run of random play found these. With the ladder wedged, the solver never settled. The
// first sank 3.4 cm into the roof, and in the second a surface pushed an end that had left it.
test "a ladder that's wedged between two things keeps the rules" {
  (place, jobs, moves) = each(
    (3, 2, "right 2.4, up+left 2.3, left 0.1, down+right 2.4, up+left 1.9, up+right 0.4"),
    (2, 0, "up 1.5, right 1.5, up+left 1, down 1, left 2.3, right 1.1, up 0.7"),
  )
  var crossing = after(places[place], Size(jobs), "rest 0")
  play_checked(edit crossing, moves)
}
