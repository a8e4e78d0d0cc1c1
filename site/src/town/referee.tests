// Checks a tick of play from the outside. It finds what the ladder touches by its own geometry, and
// holds the ladder to Newton's laws, so it shares nothing with the code that keeps the rules.
import vectors { Vec3 }
import ../rules/crossing { Crossing, Pose }
import ../rules/ladder { End, Ladder }
import ../rules/motion { Motion }
import ../rules/painter { Held }
import ../rules/route
import ../rules/solid { Solid, Surface }
import ../rules/space { Point, point }

pub fn play_checked(edit crossing: Crossing, moves: Str) {
  for held in route.tick_by_tick(moves) { tick_checked(edit crossing, held) }
}

pub fn tick_checked(edit crossing: Crossing, held: Held) {
  (before, ticks) = (copy crossing.pose, crossing.ticks)
  crossing.tick(held)
  (now, street) = (crossing.pose, crossing.street)
  if crossing.ticks == ticks {
    expect now == before
    return
  }

  expect now.motion.progress != :refused
  expect (now.motion.ladder.head.point() - now.motion.ladder.foot.point()).length()
    .is_near(5.0, 3e-6)

  check_clearance(now.motion.ladder, street.solids)
  check_painter(crossing)

  places = near_places(before.motion.ladder, street.solids)
  check_travel(before.motion.ladder, now.motion, places)
  check_forces(before.motion, now, places)
  check_alarms(now.motion, places)
}

// The ladder is drawn 0.14 m thick on each side, and nothing may be seen to sink into it.
fn check_clearance(on: Ladder, solids: [Solid]) {
  for near in near_places(on, solids) { expect near.gap > -0.01 }

  // It's clear of every outline, so it's all outside if its foot is.
  for solid in solids {
    corners = solid.corners.map(corner => corner.point() - on.foot.point())
    turns = List.filled_by(corners.size, i => corners[i].cross(corners[(i + 1) % corners.size]))
    expect turns.any(turn => turn < 0.0)
  }
}

// He has fallen just when his boots are within 15 mm of the ground, or below the street's limit.
fn check_painter(crossing: Crossing) {
  on = crossing.pose.motion.ladder
  rung = on.foot.point().mix(on.head.point(), crossing.pose.painter.along / 5.0)

  var height = F64.infinity()
  for solid in crossing.street.solids {
    if solid.surface is not :cobbles | :wet_stone | :ice { continue }
    ground = nearest_on_outline(rung, solid.corners.map(corner => corner.point()))
    height = min(height, (rung - ground).length() - 0.14)
  }

  expect match crossing.stage {
    :grounded => height < 0.015001
    :dropped => rung.y < crossing.street.lowest + 1e-6
    else => height > 0.014999 and rung.y > crossing.street.lowest - 1e-6
  }
}

// Each end goes where its speed takes it, and one whose footing holds goes nowhere at all.
fn check_travel(before: Ladder, now: Motion, places: [Near]) {
  for end in End.all {
    expected = velocity_at(now, if end == :foot { 0.0 } else { 5.0 }) / 240.0
    expect (travel(before, now.ladder, end) - expected).length() <= slack(now, places)

    if now.footing(end) is some(footing) and footing.percent() < 100 {
      expect now.ladder.end(end) == before.end(end)
    }
  }
}

// The gauge doesn't cry wolf. Nothing is slipping on a ladder that stays where it is, and one that
// rests on level surfaces alone needs next to none of their grip.
fn check_alarms(now: Motion, places: [Near]) {
  if now.is_moving() { return }

  is_level = places.all(near => near.gap > 0.0021 or near.outward.y > 0.99999)
  for end in End.all {
    if now.footing(end) is some(footing) and footing.surface != :wall {
      expect footing.percent() <= if is_level and now.is_still() { 5 } else { 99 }
    }
  }
}

// The weight of the ladder and the painter, and any change in their speed, has to be accounted for.
// An end that's touching may give only what its gauge shows, and anything else what its grip
// allows.
fn check_forces(before: Motion, now: Pose, places: [Near]) {
  (on, painter) = (before.ladder, now.painter)
  center = (8.0 * 2.5 + 72.0 * painter.along) / 80.0
  speeding_up = (velocity_at(now.motion, center) - velocity_at(before, center)) * 240.0
  needed = (speeding_up + point(0.0, 7.0)) * 80.0

  // Turning forces are left out while it moves, when they include the drag of the air.
  turning = if now.motion.is_still() { 1.0 } else { 0.0 }
  middle = on.foot.point().mix(on.head.point(), center / 5.0)
  scale = Vec3 { x: 1.0, y: 1.0, z: turning }
  whole = Vec3.of(needed, 72.0 * 7.0 * painter.lean)

  // Something that's further off than the ladder went in this tick can't have pushed it.
  reach = 0.0021 + max(
    travel(on, now.motion.ladder, :foot).length(),
    travel(on, now.motion.ladder, :head).length(),
  )

  var least = F64.infinity()
  for foot in gauged_pushes(:foot, on, now.motion, places) {
    for head in gauged_pushes(:head, on, now.motion, places) {
      var others = List<Push>()
      for index, near in places {
        is_gauged = foot.index == index or head.index == index
        is_unloaded =
          near.end is some(end) and now.motion.footing(end) is none and near.gap < 0.0019
        if is_gauged or is_unloaded or near.gap > reach { continue }
        for way in [1.0, -1.0] {
          force = near.outward + near.outward.perpendicular() * (way * near.surface.grip)
          others.push(push(force, near.at - middle).times(scale))
        }
      }

      left = whole
        - push(foot.force, on.foot.point() - middle)
        - push(head.force, on.head.point() - middle)
      least = min(least, shortfall(left.times(scale), others))
    }
  }

  // In newtons, beside a weight of 560. Rounding to microns bends a huge blow by a little more,
  // and in a jam of 100 kN or more, the two microns in the ladder's length change an end's
  // leverage.
  pressure = End.all.sum(end => now.motion.footing(end)?.pressure else 0.0)
  play = if pressure >= 100_000.0 { turning * pressure * 2e-6 } else { 0.0 }
  expect least < 1.0 + needed.length() / 10_000.0 + play
}

// A force at one end, and the index of the near place that it comes from.
data Gauged { force: Point, index: Int? }

// The forces that an end's gauge could mean, since it doesn't say which solid or which way.
fn gauged_pushes(end: End, before: Ladder, now: Motion, places: [Near]) -> List<Gauged> {
  footing = now.footing(end) else return [Gauged { force: point(0.0, 0.0), index: none }]

  var pushes = List<Gauged>()
  for index, near in places {
    if near.end != end or near.gap > 0.0021 or near.surface != footing.surface { continue }

    // A surface presses only on an end that stays against it.
    if near.outward.dot(travel(before, now.ladder, end)).abs() > slack(now, places) { continue }

    side = near.outward.perpendicular()
    friction = min(footing.sideways, near.surface.grip * footing.pressure)
    for way in [side, -side] {
      // Friction never helps a slide along.
      if way.dot(travel(before, now.ladder, end)) > slack(now, places) { continue }
      pushes.push(Gauged { force: near.outward * footing.pressure + way * friction, index })
    }
  }

  // The gauge names a surface that the end is really on.
  expect not pushes.is_empty()
  pushes
}

// How far an end can get from the straight line of its velocity in a tick, in meters. The ladder's
// turning bends its path, it's eased back out if it has sunk in by over 4 mm, and its place is
// rounded to microns.
fn slack(motion: Motion, places: [Near]) -> F64 {
  turn = motion.spin() / 240.0
  5.0 * turn * turn + places.sum(near => max(-near.gap - 0.004, 0.0)) + 5e-6
}

fn travel(before: Ladder, after: Ladder, end: End) -> Point {
  after.end(end).point() - before.end(end).point()
}

fn velocity_at(motion: Motion, along: F64) -> Point {
  span = motion.ladder.head.point() - motion.ladder.foot.point()
  motion.velocity() + span.perpendicular() * (motion.spin() * along / 5.0)
}

// Where a solid comes near the ladder. `at` is on the ladder, and `end` is none at its side.
data Near { at: Point, outward: Point, gap: F64, surface: Surface, end: End? }

fn near_places(on: Ladder, solids: [Solid]) -> List<Near> {
  (foot, head) = (on.foot.point(), on.head.point())

  var places = List<Near>()
  for solid in solids {
    corners = solid.corners.map(corner => corner.point())
    for (end, at) in [(End.foot, foot), (End.head, head)] {
      away = at - nearest_on_outline(at, corners)
      outward = away / away.length()
      surface = if outward.y < 0.2 { Surface.wall } else { solid.surface }
      places.push(Near { at, outward, gap: away.length() - 0.14, surface, end })
    }

    for corner in corners {
      at = nearest_on_line(corner, foot, head)
      if (at - foot).length() < 1e-9 or (at - head).length() < 1e-9 { continue }
      away = at - corner
      outward = away / away.length()
      places.push(Near {
        at,
        outward,
        gap: away.length() - 0.14,
        surface: solid.surface,
        end: none,
      })
    }
  }

  places.filter(near => not (near.gap > 0.2))
}

fn nearest_on_outline(place: Point, corners: [Point]) -> Point {
  var nearest = corners[0]
  for index, corner in corners {
    other = nearest_on_line(place, corner, corners[(index + 1) % corners.size])
    if (other - place).length_squared() < (nearest - place).length_squared() { nearest = other }
  }

  nearest
}

fn nearest_on_line(place: Point, from: Point, to: Point) -> Point {
  from.mix(to, ((place - from).dot(to - from) / (to - from).length_squared()).clamp(0.0, 1.0))
}

// A force in x and y, and in z how hard it turns the ladder counterclockwise.
type Push = Vec3<F64>

fn push(force: Point, arm: Point) -> Push { Vec3.of(force, arm.cross(force)) }

// How near some amounts of the pushes can come to `wanted`, if none may pull. The best mix never
// needs more than three of them, so this tries every one, two and three.
fn shortfall(wanted: Push, pushes: [Push]) -> F64 {
  var least = wanted.length()
  for i, a in pushes {
    least = min(least, (wanted - a * max(wanted.dot(a) / a.dot(a), 0.0)).length())
    for j, b in pushes[..i] {
      normal = a.cross(b).normalize() else continue
      if wanted.cross(b).dot(normal) >= 0.0 and a.cross(wanted).dot(normal) >= 0.0 {
        least = min(least, wanted.dot(normal).abs())
      }

      for c in pushes[..j] {
        volume = a.cross(b).dot(c)
        shares = [b.cross(c), c.cross(a), a.cross(b)].map(face => face.dot(wanted) / volume)
        if volume.abs() > 1e-9 and shares.all(share => share >= 0.0) { return 0.0 }
      }
    }
  }

  least
}

test "pushes can be mixed, but can't pull" {
  (x, y, z) = (
    push(point(1.0, 0.0), point(0.0, 0.0)),
    push(point(0.0, 1.0), point(0.0, 0.0)),
    Vec3 { x: 0.0, y: 0.0, z: 1.0 },
  )
  wanted = Vec3 { x: 3.0, y: 4.0, z: 12.0 }
  expect shortfall(wanted, []) == 13.0 and shortfall(wanted, [-x, -y, -z]) == 13.0
  expect shortfall(wanted, [z]) == 5.0 and shortfall(wanted, [x, y, -z]) == 12.0
  expect shortfall(wanted, [x, y, z]) == 0.0
}
