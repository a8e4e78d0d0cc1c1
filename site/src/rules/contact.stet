// Finds where the ladder touches the town, or is about to.
import ./ladder { End, Ladder }
import ./solid { Solid, Surface }
import ./space { Point }

// How far the ladder's rails and shoes stand off from its center line, in meters.
pub const radius = 0.14

// A gap that's narrower than this counts as touching.
const touching_gap = 0.002

// This is further than any part of the ladder moves in a tick.
const lookahead = 0.15
const lookahead_microns = 300_000

// An end finds no grip on a side whose outward direction has less than this much up in it.
const least_footing = 0.2

// `along` is in meters from the foot, and `outward` points from the solid to the ladder. `end` is
// none where a corner meets the ladder's side.
pub data Contact { along: F64, outward: Point, gap: F64, surface: Surface, end: End? }

pub fn Contact.is_touching(self) -> Bool { @gap <= touching_gap }

// Where there's still a gap, the ladder may come just fast enough to close it in a tick.
pub fn Contact.closing_speed(self, seconds: F64) -> F64 {
  if @is_touching() { 0.0 } else { @gap / seconds }
}

// The end's shoe is within 2 mm of the solid.
pub spec fn touches(of: Ladder, end: End, solid: Solid) -> Bool {
  solid.approach(of.end(end).point()).distance - radius <= 0.002
}

// Some of the solid is within a shoe's reach along the street, as it must be if they touch.
pub spec fn is_beside(of: Ladder, end: End, solid: Solid) -> Bool {
  (any corner in solid.corners { corner.x >= of.end(end).x - 142_000 })
    and (any corner in solid.corners { corner.x <= of.end(end).x + 142_000 })
}

// What the end finds there: the solid's own surface, unless that side is as steep as a wall.
pub spec fn surface_under(of: Ladder, end: End, solid: Solid) -> Surface {
  if solid.approach(of.end(end).point()).outward.y < 0.2 { :wall } else { solid.surface }
}

// This is where that end touches that solid.
pub spec fn Contact.joins(self, of: Ladder, end: End, solid: Solid) -> Bool {
  touches(of, end, solid)
    and @is_touching()
    and @end == end
    and @along == (if end == :foot { 0.0 } else { 5.0 })
    and @surface == surface_under(of, end, solid)
    and identical(@outward, solid.approach(of.end(end).point()).outward)
}

// If the end touches the solid, one of the contacts says so.
spec fn is_listed(found: [Contact], of: Ladder, end: End, solid: Solid) -> Bool {
  if is_beside(of, end, solid) and touches(of, end, solid) {
    any contact in found { contact.joins(of, end, solid) }
  }
}

// If the contact says that an end is touching, it's with one of the solids.
spec fn Contact.is_real(self, of: Ladder, solids: [Solid]) -> Bool {
  if @end is some(end) and @is_touching() {
    any solid in solids { @joins(of, end, solid) }
  }
}

pub fn contacts(of: Ladder, solids: [Solid]) -> List<Contact> {
  claim every solid in solids {
    is_listed(result, of, :foot, solid) and is_listed(result, of, :head, solid)
  }

  claim every contact in result { contact.is_real(of, solids) }

  left = min(of.foot.x, of.head.x) - lookahead_microns
  right = max(of.foot.x, of.head.x) + lookahead_microns

  var found = List<Contact>()
  for at, solid in solids {
    invariant every done in solids[..at] {
      is_listed(found, of, :foot, done) and is_listed(found, of, :head, done)
    }

    if solid.overlaps(left, right) { add_contacts(edit found, of, solid) }
  }

  found
}

fn add_contacts(edit found: List<Contact>, of: Ladder, solid: Solid) {
  claim found.size >= old found.size and identical(found[..old found.size], (old found)[..])
  claim is_listed(found, of, :foot, solid) and is_listed(found, of, :head, solid)
  claim every contact in found[old found.size..] {
    if contact.end is some(end) and contact.is_touching() { contact.joins(of, end, solid) }
  }

  if at_end(of, :foot, solid) is some(contact) { found.push(contact) }
  if at_end(of, :head, solid) is some(contact) { found.push(contact) }
  for corner in solid.corners {
    if at_corner(of, corner.point(), solid.surface) is some(contact) { found.push(contact) }
  }
}

fn at_end(of: Ladder, end: End, solid: Solid) -> Contact? {
  claim if touches(of, end, solid) { result is some(contact) and contact.joins(of, end, solid) }
  claim if result is some(contact) {
    contact.end == end and contact.is_touching() == touches(of, end, solid)
  }

  approach = solid.approach(of.end(end).point())
  gap = approach.distance - radius
  if gap > lookahead { return none }

  Contact {
    along: if end == :foot { 0.0 } else { ladder.length },
    outward: approach.outward,
    gap,
    surface: if approach.outward.y < least_footing { :wall } else { solid.surface },
    end,
  }
}

fn at_corner(of: Ladder, corner: Point, surface: Surface) -> Contact? {
  claim if result is some(contact) { contact.end is none }

  along = of.closest_to(corner)
  away = of.at(along) - corner
  gap = away.length() - radius
  if along == 0.0 or along == ladder.length or gap > lookahead { return none }

  Contact { along, outward: try away.normalize(), gap, surface, end: none }
}
