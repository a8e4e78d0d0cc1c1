// Where the painter's limbs go. This only poses the drawing, and has no effect on the ladder.
import ../rules/ladder { Ladder }
import ../rules/painter { Painter }
import ../rules/space { Point, point }

// In meters.
const leg_length = 0.7
const back_length = 0.48
const arm_length = 0.6
const stride = 0.13

// Each limb goes from the body, through a joint, to its tip. `hold` is the place on the ladder that
// he hangs from, by a strap if it's out of reach.
pub data Figure {
  hips: Point,
  spine: Point,
  head: Point,
  legs: List<List<Point>>,
  holding_arm: List<Point>,
  brush_arm: List<Point>,
  hold: Point,
}

pub fn Figure.new(man: Painter, on: Ladder) -> Figure {
  // He hangs with his hips out, as a sailor does.
  sway = man.lean / painter.longest_lean
  hips = man.boots(on) + point(0.6 * sway, 0.73 - 0.25 * sway * sway)
  spine = point(0.95 * sway, 1.0).normalize_or_zero()
  shoulders = hips + spine * back_length

  step = stride * (man.along * 5.2).cos()
  hold = on.at(on.closest_to(shoulders + point(-2.3 * man.lean, 0.15 + step)))
  brush = shoulders + point(0.42 + 0.1 * sway - 0.9 * min(sway, 0.0).abs(), 0.3 * sway.abs() - 0.05)

  Figure {
    hips,
    spine,
    head: shoulders + (spine + point(0.0, 0.7)).normalize_or_zero() * 0.27,
    legs: [step, -step].map(
      offset => limb(hips, on.at(man.along + offset) + point(0.0, 0.1), leg_length, 1.0)
    ),
    holding_arm: limb(shoulders, hold, arm_length, -1.0),
    brush_arm: limb(shoulders, brush, arm_length, if sway < -0.5 { 1.0 } else { -1.0 }),
    hold,
  }
}

// A limb of two equal bones that reaches toward `goal`, with its joint to the left if `bend` is 1,
// and to the right if it's -1.
fn limb(root: Point, goal: Point, length: F64, bend: F64) -> List<Point> {
  way = (goal - root).normalize_or_zero()
  reach = min((goal - root).length(), length)
  bulge = (length * length - reach * reach).sqrt() / 2.0
  [root, root + way * (reach / 2.0) + way.perpendicular() * (bulge * bend), root + way * reach]
}

test "a limb bends to reach what's near, and stops short of what's far" {
  origin = point(0.0, 0.0)
  expect limb(origin, point(6.0, 0.0), 10.0, 1.0) == [origin, point(3.0, 4.0), point(6.0, 0.0)]
  expect limb(origin, point(99.0, 0.0), 10.0, 1.0) == [origin, point(5.0, 0.0), point(10.0, 0.0)]
}
