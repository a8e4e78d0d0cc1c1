// Moves the ladder on by one tick, under its own weight and its load.
import ./contact
import ./footing { Footing, footing_of }
import ./forces { Body, Support }
import ./ladder { End, Ladder }
import ./solid { Solid }
import ./space { Point, point }
import ./sweep

pub const ticks_a_second = 240
pub const tick_seconds = 1.0 / F64(ticks_a_second)

// Gravity is gentler than the Earth's, and the air is thicker, which gives a player time to react.
pub const gravity = 7.0
const steady_drag = 30.0
const swinging_drag = 90.0

// In kilograms.
const ladder_mass = 8.0
const load_mass = 72.0

// How the load resists being turned, in kilograms times meters squared.
const load_inertia = 12.0

// The painter's weight. It rides `along` meters from the foot, and hangs `lean` meters to the right
// of that rung.
pub data Load { along: F64, lean: F64 }

// Unlike `==`, this tells 0 from -0.
pub fn Load.is_exactly(self, other: Load) -> Bool {
  @along.bits() == other.along.bits() and @lean.bits() == other.lean.bits()
}

// How a tick ended. `velocity` is that of the ladder's foot.
// - A ladder that has just `stopped` may only be at the turn of a swing.
// - It's `balanced` if it began the tick with no speed, and the forces gave it none.
// - A move is `refused` if the forces call for it but it would break a rule, which should never
//   happen in the town.
pub type Progress = moving(velocity: Point, spin: F64) | stopped | balanced | refused

// The progress and the footings are those of the latest tick.
pub data Motion {
  ladder: Ladder,
  progress: Progress = :stopped,
  foot: Footing? = none,
  head: Footing? = none,
}

pub fn Motion.footing(self, end: End) -> Footing? {
  match end {
    :foot => @foot
    :head => @head
  }
}

pub fn Motion.velocity(self) -> Point {
  if @progress is :moving(velocity, _) { velocity } else { point(0.0, 0.0) }
}

pub fn Motion.spin(self) -> F64 {
  if @progress is :moving(_, spin) { spin } else { 0.0 }
}

pub fn Motion.is_moving(self) -> Bool { @progress is :moving(_, _) }

pub fn Motion.is_still(self) -> Bool { @progress is :balanced }

// An end that has a footing has only moved if the sideways force was more than its grip.
pub spec fn slips_fairly(before: Ladder, after: Motion) -> Bool {
  (after.ladder.foot == before.foot or may_move(after.foot))
    and (after.ladder.head == before.head or may_move(after.head))
}

spec fn may_move(footing: Footing?) -> Bool {
  if footing is some(it) { it.sideways > it.surface.grip * it.pressure }
}

// The same rule, from the solids and without the footings. Each solid that an end touches was asked
// how hard it pushes. If it pushes at all, the end has only moved if the sideways force there was
// more than that solid's own grip.
pub spec fn keeps_grip(
  before: Ladder,
  after: Ladder,
  supports: [Support],
  solids: [Solid],
) -> Bool {
  every solid in solids {
    every end: End {
      if contact.is_beside(before, end, solid) and contact.touches(before, end, solid) {
        grip = contact.surface_under(before, end, solid).grip
        (any each in supports { each.contact.joins(before, end, solid) })
          and every each in supports {
            if each.contact.joins(before, end, solid) and each.pressure > 0.0 {
              after.end(end) == before.end(end)
                or each.needed.abs() / tick_seconds > grip * (each.pressure / tick_seconds)
            }
          }
      }
    }
  }
}

// An end has a footing if anything presses on it. The footing has the surface of a solid that the
// end touches, and the forces at that very place.
pub spec fn gauges_truly(
  before: Ladder,
  after: Motion,
  supports: [Support],
  solids: [Solid],
) -> Bool {
  every end: End {
    if after.footing(end) is some(shown) {
      any each in supports {
        footing.bears(each, end)
          and identical(shown, footing.reading(each, tick_seconds))
          and any solid in solids { each.contact.joins(before, end, solid) }
      }
    } else {
      every each in supports { not footing.bears(each, end) }
    }
  }
}

// The ladder has missed every solid on its way, and ends outside them all.
pub spec fn moves_cleanly(before: Ladder, after: Ladder, solids: [Solid]) -> Bool {
  (every solid in solids { sweep.misses(before, after, solid) }) and sweep.is_outside(after, solids)
}

// Another tick with the same load changes nothing, not even the gauges. So nor does any number.
pub spec fn stays_put(motion: Motion, load: Load, solids: [Solid]) -> Bool {
  identical(motion.next(load, solids), motion)
}

pub fn Motion.next(self, load: Load, solids: [Solid]) -> Motion {
  spec pushes = @reaction(load, solids).supports
  claim slips_fairly(@ladder, result)
  claim keeps_grip(@ladder, result.ladder, pushes, solids)
  claim gauges_truly(@ladder, result, pushes, solids)

  // Even a ladder that stays where it is keeps this, unless it was in a solid to begin with.
  claim if result.ladder != @ladder or sweep.is_outside(@ladder, solids) {
    moves_cleanly(@ladder, result.ladder, solids)
  }

  // It's still just when it had no speed and the forces leave it so. A refused move doesn't count.
  claim result.is_still() == (not @is_moving() and @reaction(load, solids).body.is_at_rest())
  claim result.is_moving() or result.ladder == @ladder

  Reaction { body, supports } = @reaction(load, solids)
  stopped = Motion {
    ladder: @ladder,
    foot: footing_of(:foot, supports, tick_seconds),
    head: footing_of(:head, supports, tick_seconds),
  }

  if body.is_at_rest() {
    return Motion { ..stopped, progress: if @is_moving() { :stopped } else { :balanced } }
  }

  refused = Motion { ..stopped, progress: :refused }
  moved = stopped.destination(body, supports) else return refused
  if not sweep.is_clear(@ladder, moved, solids) { return refused }

  velocity = Body { ..body, direction: moved.direction() }.velocity_at(0.0)
  Motion { ..stopped, ladder: moved, progress: :moving(velocity, body.spin) }
}

// The forces on a ladder that's still follow from where it is, so they needn't be stored.
pub proof fn rests_one_way(a: Motion, b: Motion, load: Load, solids: [Solid]) {
  require a.is_still() and stays_put(a, load, solids)
  require b.is_still() and stays_put(b, load, solids)
  require a.ladder == b.ladder
  claim identical(a, b)
}

// How the town pushes on the ladder in one tick, and the body's velocity after those pushes.
pub data Reaction { body: Body, supports: List<Support> }

pub fn Motion.reaction(self, load: Load, solids: [Solid]) -> Reaction {
  claim forces.are_for(result.supports, contact.contacts(@ladder, solids))

  contacts = contact.contacts(@ladder, solids)
  var body = @body(load, is_supported: contacts.any(each => each.is_touching()))
  supports = forces.support(edit body, contacts, tick_seconds, not @is_moving())
  Reaction { body, supports }
}

// The ladder and its load, after a tick of gravity and drag.
fn Motion.body(self, load: Load, is_supported: Bool) -> Body {
  mass = ladder_mass + load_mass
  off_middle = load.along - ladder.length / 2.0
  center = ladder.length / 2.0 + off_middle * load_mass / mass
  inertia = ladder_mass * ladder.length * ladder.length / 12.0
    + load_inertia
    + off_middle * off_middle * ladder_mass * load_mass / mass

  // Someone who's falling has no weight to lean with.
  leaning = if is_supported { load_mass * gravity * load.lean } else { 0.0 }
  spin = @spin()
  drag = (steady_drag + swinging_drag * spin.abs()) * spin
  direction = @ladder.direction()
  velocity = @velocity() + direction.perpendicular() * (spin * center)

  Body {
    mass,
    inertia,
    center,
    direction,
    velocity: velocity - point(0.0, gravity * tick_seconds),
    spin: spin - (leaning + drag) / inertia * tick_seconds,
  }
}

// Where the body's velocity takes the ladder, or none if it can't go. An end that holds is pinned
// to its spot, so that it can't creep.
fn Motion.destination(self, body: Body, supports: [Support]) -> Ladder? {
  claim if result is some(moved) { slips_fairly(@ladder, Motion { ..self, ladder: moved }) }

  direction = body.direction + body.direction.perpendicular() * (body.spin * tick_seconds)
  match (holds(@foot), holds(@head)) {
    (true, true) => none
    (true, false) => @ladder.swung(:foot, direction)
    (false, true) => @ladder.swung(:head, direction)
    (false, false) => @slid(body, supports, direction)
  }
}

fn holds(footing: Footing?) -> Bool { footing is some(it) and it.holds() }

// How far a sliding ladder may sink into a surface before it's eased back out.
const deepest = 0.004

// Turning about the contact that bears the most keeps the ladder from drifting off it.
fn Motion.slid(self, body: Body, supports: [Support], direction: Point) -> Ladder? {
  pushing = supports.filter(each => each.pushes())
  pivot = pushing.max_by(each => each.pressure)?.contact.along else body.center
  var place = @ladder.at(pivot) + body.velocity_at(pivot) * tick_seconds
  for each in pushing {
    place += each.contact.outward * max(-each.contact.gap - deepest, 0.0)
  }

  Ladder.through(place, pivot, direction)
}
