// The check that keeps the ladder from passing through anything.
//
// It isn't enough to look at where a move ends, since a fast ladder could jump over a thin railing.
// So the check looks for a straight line that has all of a solid on one side, and the ladder's
// ends, both before and after the move, on the other.
import ./ladder { Ladder }
import ./solid { Solid }
import ./space { Spot }

// A direction, of any length.
data Axis { x: Step, y: Step }

type Step = Int where -2_000_000_000 <= it <= 2_000_000_000

// A weighted average of the ends before and after a move. Every point of the ladder, at every
// moment on its way from one pose to the next, is such an average.
pub spec data Blend { old_foot: Int, old_head: Int, new_foot: Int, new_head: Int }

// A weighted average of three corners. A solid is convex, so every point of it is one of these,
// whether it's a corner, on a side or inside.
pub spec data Shares { a: Int, b: Int, c: Int }

// Whether a point that the ladder sweeps is a point of the triangle `a`, `b`, `c`.
spec fn meets(
  from: Ladder,
  to: Ladder,
  blend: Blend,
  a: Spot,
  b: Spot,
  c: Spot,
  shares: Shares,
) -> Bool {
  Blend { old_foot, old_head, new_foot, new_head } = blend
  total = old_foot + old_head + new_foot + new_head
  x = old_foot * from.foot.x + old_head * from.head.x + new_foot * to.foot.x + new_head * to.head.x
  y = old_foot * from.foot.y + old_head * from.head.y + new_foot * to.foot.y + new_head * to.head.y

  old_foot >= 0
    and old_head >= 0
    and new_foot >= 0
    and new_head >= 0
    and total > 0
    and shares.a >= 0
    and shares.b >= 0
    and shares.c >= 0
    and shares.a + shares.b + shares.c == total
    and x == shares.a * a.x + shares.b * b.x + shares.c * c.x
    and y == shares.a * a.y + shares.b * b.y + shares.c * c.y
}

spec fn misses_triangle(from: Ladder, to: Ladder, a: Spot, b: Spot, c: Spot) -> Bool {
  every blend: Blend {
    every shares: Shares { not meets(from, to, blend, a, b, c, shares) }
  }
}

// No part of the ladder meets a corner of the solid, a side or its inside, at any moment of the
// move.
pub spec fn misses(from: Ladder, to: Ladder, solid: Solid) -> Bool {
  every a in solid.corners {
    every b in solid.corners {
      every c in solid.corners { misses_triangle(from, to, a, b, c) }
    }
  }
}

// No part of the ladder is in any of the solids, or on its outline.
pub spec fn is_outside(ladder: Ladder, solids: [Solid]) -> Bool {
  every solid in solids { misses(ladder, ladder, solid) }
}

pub fn is_clear(from: Ladder, to: Ladder, solids: [Solid]) -> Bool {
  claim if result {
    every solid in solids { misses(from, to, solid) }
  }

  claim if result { is_outside(to, solids) }

  solids.all(solid => is_clear_of(from, to, solid))
}

fn is_clear_of(from: Ladder, to: Ladder, solid: Solid) -> Bool {
  claim if result { misses(from, to, solid) and misses(to, to, solid) }

  // Most solids are simply further up or down the street.
  if divides(Axis { x: 1, y: 0 }, from, to, solid) { return true }
  if divides(Axis { x: -1, y: 0 }, from, to, solid) { return true }

  for index in 0..solid.corners.size {
    (start, end) = solid.side(index)
    if divides(square_to(start, end), from, to, solid) { return true }
  }

  if divides(square_to(to.foot, to.head), from, to, solid)
      or divides(square_to(to.head, to.foot), from, to, solid)
      or divides(square_to(from.foot, from.head), from, to, solid)
      or divides(square_to(from.head, from.foot), from, to, solid) {
    return true
  }

  // An end that points at the tip of a spike is beside none of those lines.
  for tip in solid.corners {
    if divides(toward(tip, to.foot), from, to, solid) { return true }
    if divides(toward(tip, to.head), from, to, solid) { return true }
  }

  false
}

fn toward(start: Spot, end: Spot) -> Axis { Axis { x: end.x - start.x, y: end.y - start.y } }

// The direction that's on your right as you go from `start` to `end`.
fn square_to(start: Spot, end: Spot) -> Axis { Axis { x: end.y - start.y, y: start.x - end.x } }

// Whether all four ends are further along the axis than every corner is.
fn divides(axis: Axis, from: Ladder, to: Ladder, solid: Solid) -> Bool {
  claim if result { misses(from, to, solid) and misses(to, to, solid) }

  least = min(
    min(axis.reach(from.foot), axis.reach(from.head)),
    min(axis.reach(to.foot), axis.reach(to.head)),
  )
  if solid.corners.any(corner => axis.reach(corner) >= least) { return false }

  proof line_divides(axis, least, from, to, solid)
  proof line_divides(axis, least, to, to, solid)
  true
}

fn Axis.reach(self, spot: Spot) -> Int { @x * spot.x + @y * spot.y }

// A move on one side of a line misses a solid whose corners are all on the other.
proof fn line_divides(axis: Axis, line: Int, from: Ladder, to: Ladder, solid: Solid) {
  require axis.reach(from.foot) >= line and axis.reach(from.head) >= line
  require axis.reach(to.foot) >= line and axis.reach(to.head) >= line
  require every corner in solid.corners { axis.reach(corner) < line }
  claim misses(from, to, solid)

  prove every a in solid.corners {
    every b in solid.corners {
      every c in solid.corners {
        every blend: Blend {
          every shares: Shares { not meets(from, to, blend, a, b, c, shares) }
        }
      }
    }
  } by {
    stays_across(axis, line, from, to, blend, a, b, c, shares)
  }
}

// An average of points on one side of a line is on that side too.
proof fn stays_across(
  axis: Axis,
  line: Int,
  from: Ladder,
  to: Ladder,
  blend: Blend,
  a: Spot,
  b: Spot,
  c: Spot,
  shares: Shares,
) {
  require axis.reach(from.foot) >= line and axis.reach(from.head) >= line
  require axis.reach(to.foot) >= line and axis.reach(to.head) >= line
  require axis.reach(a) < line and axis.reach(b) < line and axis.reach(c) < line
  claim not meets(from, to, blend, a, b, c, shares)

  if not meets(from, to, blend, a, b, c, shares) { return }
  Blend { old_foot, old_head, new_foot, new_head } = blend
  total = old_foot + old_head + new_foot + new_head
  swept = old_foot * axis.reach(from.foot)
    + old_head * axis.reach(from.head)
    + new_foot * axis.reach(to.foot)
    + new_head * axis.reach(to.head)
  fixed = shares.a * axis.reach(a) + shares.b * axis.reach(b) + shares.c * axis.reach(c)

  // The ladder's point is on one side of the line, and the solid's is on the other.
  prove swept >= total * line
  prove fixed < total * line

  // Yet they were supposed to be the same point.
  prove swept == fixed
}

// A slip in `meets` could leave `misses` true of anything. So this says by other arithmetic what a
// move can't do: end with its foot to the left of all three sides of a triangle of the corners.
pub proof fn never_ends_inside(from: Ladder, to: Ladder, solid: Solid, a: Spot, b: Spot, c: Spot) {
  require solid.corners.has(a) and solid.corners.has(b) and solid.corners.has(c)
  require turn(a, b, to.foot) > 0 and turn(b, c, to.foot) > 0 and turn(c, a, to.foot) > 0
  claim not misses(from, to, solid)

  shares = Shares { a: turn(b, c, to.foot), b: turn(c, a, to.foot), c: turn(a, b, to.foot) }
  blend = Blend { old_foot: 0, old_head: 0, new_foot: shares.a + shares.b + shares.c, new_head: 0 }
  prove meets(from, to, blend, a, b, c, shares)
  prove not misses_triangle(from, to, a, b, c)
}

// Nor can it swing the head over a corner, which is to its left before and to its right after.
pub proof fn never_jumps_a_corner(from: Ladder, to: Ladder, solid: Solid, corner: Spot) {
  require solid.corners.has(corner)
  require turn(from.foot, from.head, corner) > 0 and turn(from.foot, to.head, corner) < 0
  require turn(from.head, to.head, corner) > 0
  claim not misses(from, to, solid)

  blend = Blend {
    old_foot: turn(from.head, to.head, corner),
    old_head: -turn(from.foot, to.head, corner),
    new_foot: 0,
    new_head: turn(from.foot, from.head, corner),
  }

  shares = Shares { a: blend.old_foot + blend.old_head + blend.new_head, b: 0, c: 0 }
  prove meets(from, to, blend, corner, corner, corner, shares)
  prove not misses_triangle(from, to, corner, corner, corner)
}

// It's more than 0 if `place` is on your left as you go from `start` to `end`.
spec fn turn(start: Spot, end: Spot, place: Spot) -> Int {
  (end.x - start.x) * (place.y - start.y) - (end.y - start.y) * (place.x - start.x)
}
