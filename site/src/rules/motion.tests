import ./solid { Surface, block }
import ./wedge

fn floor(surface: Surface) -> Solid { block(-50.0, 50.0, -5.0, 0.0, surface) }

// A ladder at rest, with its foot on a floor at the origin.
fn standing(direction: Point) -> Motion {
  Motion { ladder: Ladder.through(point(0.0, 0.14), 0.0, direction) else panic("no direction") }
}

fn after(seconds: F64, start: Motion, load: Load, solids: [Solid]) -> Motion {
  var motion = start
  for _ in 0..(seconds * 240.0).to_int_clamped() { motion = motion.next(load, solids) }
  motion
}

// The ladder's foot is 3 m from this wall, and its head is 4 m up it.
fn leaning() -> Motion { standing(point(3.0, 4.0)) }
fn wall() -> Solid { block(3.14, 6.0, 0.0, 9.0, :brick) }

// The textbook's answer for that ladder, from the turning forces about its foot.
fn sideways_force(load: Load) -> F64 {
  (8.0 * 1.5 + 72.0 * (load.along * 0.6 + load.lean)) * 7.0 / 4.0
}

test "the forces on a leaning ladder are the textbook's" {
  load = Load { along: each(1.0, 2.5, 4.0), lean: each(-0.5, 0.0, 0.5) }
  motion = after(0.5, leaning(), load, [floor(:cobbles), wall()])
  foot = motion.foot else panic("the foot is in the air")
  expect foot.surface == :cobbles and motion.head?.surface == Surface.wall
  expect foot.pressure.is_near(80.0 * 7.0, 0.5)
  expect foot.sideways.is_near(sideways_force(load), 0.5)
  expect motion.ladder == leaning().ladder and motion.is_still()
}

// Wet stone takes 0.3 of 560 N, or 168 N, which the formula reaches 1.944 m up the ladder.
test "the foot holds just below the height where its grip runs out, and skids just above it" {
  yard = [floor(:wet_stone), wall()]
  below = after(3.0, leaning(), Load { along: 1.93, lean: 0.0 }, yard)
  expect below.ladder == leaning().ladder and below.foot?.percent() == 99

  above = after(3.0, leaning(), Load { along: 1.96, lean: 0.0 }, yard)
  expect above.ladder.foot.point().x < -0.5
}

test "leaning away from the wall lets him climb higher" {
  yard = [floor(:wet_stone), wall()]
  expect after(1.0, leaning(), Load { along: 3.3, lean: -0.9 }, yard).ladder == leaning().ladder
}

test "hanging off the end swings the ladder right over, round a foot that doesn't creep" {
  flat = standing(point(-1.0, 0.0))
  swung = after(4.0, flat, Load { along: 0.25, lean: 0.9 }, [floor(:wood)])
  expect swung.ladder.foot == flat.ladder.foot
  expect swung.ladder.head.point().x.is_near(5.0, 0.001)

  // From the second rung he hasn't the leverage.
  expect after(1.0, flat, Load { along: 0.7, lean: 0.9 }, [floor(:wood)]).ladder == flat.ladder
}

test "a bridge shares the weight between its ends, and needs no grip" {
  banks = [block(-2.0, 0.1, -5.0, 0.0, :ice), block(4.9, 7.0, -5.0, 0.0, :ice)]
  flat = standing(point(1.0, 0.0))
  expect after(1.0, flat, Load { along: 1.0, lean: 0.0 }, banks).ladder == flat.ladder
}

// The ladder's 8 kg are 0.5 m short of the rail, so 72 kg balance them 0.056 m past it.
test "the ladder tips over a rail once the weight has passed it" {
  rail = Solid([point(2.9, -1.0), point(3.1, -1.0), point(3.0, 0.0)], :railing)
  yard = [block(-2.0, 0.5, -5.0, 0.0, :wood), rail]
  flat = standing(point(1.0, 0.0))
  expect after(1.0, flat, Load { along: 3.04, lean: 0.0 }, yard).ladder == flat.ladder
  expect after(1.0, flat, Load { along: 3.08, lean: 0.0 }, yard).ladder.foot.point().y > 0.1
}

// Slate's grip is 0.25.
test "a ladder slides down a roof only if the slope is more than its grip" {
  slope = each(0.24, 0.26)
  roof = Solid([point(-20.0, 20.0 * slope), point(-20.0, -9.0), point(20.0, -20.0 * slope)], :slate)
  load = Load { along: 2.5, lean: 0.0 }
  settled = after(0.5, standing(point(1.0, -slope)), load, [roof])
  travel = after(2.0, settled, load, [roof]).ladder.foot.point().x - settled.ladder.foot.point().x
  expect if slope < 0.25 { travel == 0.0 } else { travel > 0.1 }
}

test "ends that share a slope are equally close to slipping, wherever he sits" {
  roof = Solid([point(-20.0, 4.1), point(-20.0, -9.0), point(20.0, -4.1)], :slate)
  settled =
    after(1.0, standing(point(1.0, -0.205)), Load { along: each(0.5, 4.0), lean: 0.0 }, [roof])
  expect settled.foot?.percent() is some(81..=82) and settled.head?.percent() is some(81..=82)
}

// The ladder leans to the right over a crate, whose corner is `corner_along` meters from its foot.
// He climbs until it moves. If that's a skid, this is what the foot's gauge read a centimeter
// before.
fn warning_of_skid(ground: Surface, degrees: F64, corner_along: F64, lean: F64) -> Int? {
  var motion = standing(point(degrees.to_radians().sin(), degrees.to_radians().cos()))
  corner = motion.ladder.at(corner_along) - motion.ladder.direction().perpendicular() * 0.14
  yard = [floor(ground), block(corner.x, corner.x + 3.0, -1.0, corner.y, :wood)]

  var reading: Int? = none
  for centimeters in 25..=475 {
    motion = motion.next(Load { along: F64(centimeters) / 100.0, lean }, yard)
    if motion.is_moving() {
      return if motion.foot?.percent() == 100 { reading } else { none }
    }

    reading = motion.foot?.percent() else 0
  }

  none
}

test "the gauge fills before the foot is levered out from beside a crate" {
  expect warning_of_skid(:cobbles, 6.75, 1.084, 0.85) == 99
}

// From the top rung the corner pushes with 7 * (8 * 0.434 + 72 * 1.275) / 1.8 = 370 N. That leaves
// the foot 365 N to hold, and wood takes 1.3 * 496 = 644 N.
test "a foot with grip to spare doesn't skid when he climbs past a corner" {
  expect warning_of_skid(:wood, 10.0, 1.8, 0.45) is none
}

type Degrees = Int where 5 <= it <= 60
type Decimeters = Int where 6 <= it <= 44
type Lean = Int where -9 <= it <= 9

// The gauge turns amber at 75.
test "however the ladder leans over a corner, the gauge warns of a skid" (
  degrees: Degrees,
  corner_along: Decimeters,
  lean: Lean,
) {
  for ground in [Surface.cobbles, :wet_stone, :wood] {
    warning = warning_of_skid(ground, F64(degrees), F64(corner_along) / 10.0, F64(lean) / 10.0)
    expect warning is none | some(75..=99)
  }
}

test "a ladder that's dropped from a height lands on a thin rail, and not through it" {
  rail = Solid([point(2.49, -40.0), point(2.51, -40.0), point(2.5, -30.0)], :railing)
  landed = after(3.5, standing(point(1.0, 0.0)), Load { along: 2.5, lean: 0.0 }, [rail])
  expect landed.ladder.at(2.5).y.is_near(-30.0 + 0.14, 0.005)
}

// At this speed it would cross the rail in one tick, before the forces had seen it coming.
test "a move that would pass through a rail is refused, and doesn't count as being still" {
  rail = Solid([point(2.49, -0.3), point(2.51, -0.3), point(2.5, -0.2)], :railing)
  hurled = Motion { ..standing(point(1.0, 0.0)), progress: :moving(point(0.0, -200.0), 0.0) }
  next = hurled.next(Load { along: 2.5, lean: 0.0 }, [rail])
  expect next.ladder == hurled.ladder and next.progress == :refused and not next.is_still()
}

// It holds on cobbles, skids on ice, and on wet stone does either.
test "trying every guess finds the same forces as taking the contacts in turn" {
  load = Load { along: each(1.0, 4.0), lean: each(0.0, 0.5) }
  yard = [floor(each(Surface.cobbles, :wet_stone, :ice)), wall()]
  in_turn = leaning().reaction(load, yard).supports
  blank = in_turn.map(each => Support { contact: each.contact })
  exact = wedge.solve(leaning().body(load, is_supported: true), blank, tick_seconds)
    else panic("no guess was lawful")

  expect exact.size == 2
  for index, support in exact {
    expect (support.impulse() - in_turn[index].impulse()).length() < 1e-4
    expect support.needed.is_near(in_turn[index].needed, 1e-4)
  }
}
