// Finds where the ladder touches the town, or is about to.
import ./ladder { End, Ladder }
import ./solid { Solid, Surface }
import ./space { Point }

// How far the ladder's rails and shoes stand off from its center line, in meters.
pub const radius = 0.14

// A gap that's narrower than this counts as touching.
const touching_gap = 0.002

// This is further than any part of the ladder moves in a tick.
const lookahead = 0.15
const lookahead_microns = 300_000

// An end finds no grip on a side whose outward direction has less than this much up in it.
const least_footing = 0.2

// `along` is in meters from the foot, and `outward` points from the solid to the ladder. `end` is
// none where a corner meets the ladder's side.
pub data Contact { along: F64, outward: Point, gap: F64, surface: Surface, end: End? }

pub fn Contact.is_touching(self) -> Bool { @gap <= touching_gap }

pub fn contacts(of: Ladder, solids: [Solid]) -> List<Contact> {
  left = min(of.foot.x, of.head.x) - lookahead_microns
  right = max(of.foot.x, of.head.x) + lookahead_microns

  var found = List<Contact>()
  for solid in solids {
    if not solid.overlaps(left, right) { continue }
    for end in End.all {
      if at_end(of, end, solid) is some(contact) { found.push(contact) }
    }

    for corner in solid.corners {
      if at_corner(of, corner.point(), solid.surface) is some(contact) { found.push(contact) }
    }
  }

  found
}

fn at_end(of: Ladder, end: End, solid: Solid) -> Contact? {
  approach = solid.approach(of.end(end).point())
  gap = approach.distance - radius
  if gap > lookahead { return none }

  Contact {
    along: if end == :foot { 0.0 } else { ladder.length },
    outward: approach.outward,
    gap,
    surface: if approach.outward.y < least_footing { :wall } else { solid.surface },
    end,
  }
}

fn at_corner(of: Ladder, corner: Point, surface: Surface) -> Contact? {
  along = of.closest_to(corner)
  away = of.at(along) - corner
  gap = away.length() - radius
  if along == 0.0 or along == ladder.length or gap > lookahead { return none }

  Contact { along, outward: try away.normalize(), gap, surface, end: none }
}
