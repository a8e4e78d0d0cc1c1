// The check that keeps the ladder from passing through anything.
//
// It isn't enough to look at where a move ends, since a fast ladder could jump over a thin railing.
// So the check looks for a straight line that has all of a solid on one side, and the ladder's
// ends, both before and after the move, on the other.
import ./ladder { Ladder }
import ./solid { Solid }
import ./space { Spot }

// A direction, of any length.
data Axis { x: Step, y: Step }

type Step = Int where -2_000_000_000 <= it <= 2_000_000_000

// A weighted average of the ends before and after a move. Every point of the ladder, at every
// moment on its way from one pose to the next, is such an average.
pub spec data Blend { old_foot: Int, old_head: Int, new_foot: Int, new_head: Int }

// Whether a point that the ladder sweeps lies on the line from `a` to `b`, with `share` of the
// weight on `a`. With all of the weight there, it's that corner itself.
spec fn meets(from: Ladder, to: Ladder, blend: Blend, a: Spot, b: Spot, share: Int) -> Bool {
  Blend { old_foot, old_head, new_foot, new_head } = blend
  total = old_foot + old_head + new_foot + new_head
  x = old_foot * from.foot.x + old_head * from.head.x + new_foot * to.foot.x + new_head * to.head.x
  y = old_foot * from.foot.y + old_head * from.head.y + new_foot * to.foot.y + new_head * to.head.y

  old_foot >= 0
    and old_head >= 0
    and new_foot >= 0
    and new_head >= 0
    and total > 0
    and 0 <= share <= total
    and x == share * a.x + (total - share) * b.x
    and y == share * a.y + (total - share) * b.y
}

// No part of the ladder meets a corner of the solid, or a side, at any moment of the move.
pub spec fn misses(from: Ladder, to: Ladder, solid: Solid) -> Bool {
  every a in solid.corners {
    every b in solid.corners {
      every blend: Blend {
        every share: Int { not meets(from, to, blend, a, b, share) }
      }
    }
  }
}

pub fn is_clear(from: Ladder, to: Ladder, solids: [Solid]) -> Bool {
  claim if result {
    every solid in solids { misses(from, to, solid) }
  }

  solids.all(solid => is_clear_of(from, to, solid))
}

fn is_clear_of(from: Ladder, to: Ladder, solid: Solid) -> Bool {
  claim if result { misses(from, to, solid) }

  // Most solids are simply further up or down the street.
  if divides(Axis { x: 1, y: 0 }, from, to, solid) { return true }
  if divides(Axis { x: -1, y: 0 }, from, to, solid) { return true }

  for index in 0..solid.corners.size {
    (start, end) = solid.side(index)
    if divides(square_to(start, end), from, to, solid) { return true }
  }

  divides(square_to(to.foot, to.head), from, to, solid)
    or divides(square_to(to.head, to.foot), from, to, solid)
    or divides(square_to(from.foot, from.head), from, to, solid)
    or divides(square_to(from.head, from.foot), from, to, solid)
}

// The direction that's on your right as you go from `start` to `end`.
fn square_to(start: Spot, end: Spot) -> Axis { Axis { x: end.y - start.y, y: start.x - end.x } }

// Whether all four ends are further along the axis than every corner is.
fn divides(axis: Axis, from: Ladder, to: Ladder, solid: Solid) -> Bool {
  claim if result { misses(from, to, solid) }

  least = min(
    min(axis.reach(from.foot), axis.reach(from.head)),
    min(axis.reach(to.foot), axis.reach(to.head)),
  )
  if solid.corners.any(corner => axis.reach(corner) >= least) { return false }

  prove every a in solid.corners {
    every b in solid.corners {
      every blend: Blend {
        every share: Int { not meets(from, to, blend, a, b, share) }
      }
    }
  } by {
    stays_across(axis, least, from, to, blend, a, b, share)
  }

  true
}

fn Axis.reach(self, spot: Spot) -> Int { @x * spot.x + @y * spot.y }

// An average of points on one side of a line is on that side too.
proof fn stays_across(
  axis: Axis,
  line: Int,
  from: Ladder,
  to: Ladder,
  blend: Blend,
  a: Spot,
  b: Spot,
  share: Int,
) {
  require axis.reach(from.foot) >= line and axis.reach(from.head) >= line
  require axis.reach(to.foot) >= line and axis.reach(to.head) >= line
  require axis.reach(a) < line and axis.reach(b) < line
  claim not meets(from, to, blend, a, b, share)

  if not meets(from, to, blend, a, b, share) { return }
  Blend { old_foot, old_head, new_foot, new_head } = blend
  total = old_foot + old_head + new_foot + new_head
  swept = old_foot * axis.reach(from.foot)
    + old_head * axis.reach(from.head)
    + new_foot * axis.reach(to.foot)
    + new_head * axis.reach(to.head)
  fixed = share * axis.reach(a) + (total - share) * axis.reach(b)

  // The ladder's point is on one side of the line, and the solid's is on the other.
  prove swept >= total * line
  prove fixed < total * line

  // Yet they were supposed to be the same point.
  prove swept == fixed
}
