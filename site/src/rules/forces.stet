// Works out how hard each contact pushes on the ladder during one tick.
//
// The amounts here are impulses: a force, times the length of a tick.
import ./contact { Contact }
import ./ladder
import ./space { Point }
import ./wedge

// The ladder and its load as one rigid body. `center` is their center of mass, in meters from the
// foot. `velocity` is that point's, and `spin` is in radians a second, counterclockwise.
pub data Body { mass: F64, inertia: F64, center: F64, direction: Point, velocity: Point, spin: F64 }

pub fn Body.velocity_at(self, along: F64) -> Point {
  @velocity + @direction.perpendicular() * (@spin * (along - @center))
}

// In meters a second. Anything slower is only the solver's rounding.
const least_speed = 0.00002

pub fn Body.is_at_rest(self) -> Bool {
  @velocity.length() + @spin.abs() * ladder.length < least_speed
}

fn Body.leverage(self, along: F64, way: Point) -> F64 { @direction.cross(way) * (along - @center) }

// How much speed one point of the body gains in the direction `way`, for each unit of impulse there
// in the direction `push`.
fn Body.response(self, along: F64, way: Point, push: Point) -> F64 {
  way.dot(push) / @mass + @leverage(along, way) * @leverage(along, push) / @inertia
}

fn Body.push(edit self, impulse: Point, along: F64) {
  @velocity += impulse / @mass
  @spin += @leverage(along, impulse) / @inertia
}

pub fn Body.pushed_by(self, supports: [Support]) -> Body {
  var body = self
  for each in supports { body.push(each.impulse(), each.contact.along) }
  body
}

// The further friction that would stop a contact's `sliding`, if its pressure changed to suit.
pub fn Body.friction_to_stop(self, contact: Contact, sliding: F64) -> F64 {
  (along, out, side) = (contact.along, contact.outward, contact.outward.perpendicular())
  across = @response(along, out, side)
  -sliding / (@response(along, side, side) - across * across / @response(along, out, out))
}

// `pressure` acts straight out of the surface, and `friction` along it. `needed` is the friction
// that it would take to stop the contact from sliding.
pub data Support { contact: Contact, pressure: F64 = 0.0, friction: F64 = 0.0, needed: F64 = 0.0 }

pub fn Support.pushes(self) -> Bool { @pressure > 0.0 }

// The most friction that the surface can give.
pub fn Support.grip(self) -> F64 { @contact.surface.grip * @pressure }

pub fn Support.impulse(self) -> Point {
  @contact.outward * @pressure + @contact.outward.perpendicular() * @friction
}

// There's one support for each contact, in the same order.
pub spec fn are_for(supports: [Support], contacts: [Contact]) -> Bool {
  supports.size == contacts.size
    and every i in 0..contacts.size { identical(supports[i].contact, contacts[i]) }
}

const most_rounds = 120
const close_enough = 1e-6

// In newtons. The solver leaves traces of force at a contact that bears nothing, and one trace's
// share of another could be anything.
const least_pressure = 0.1

// Changes the body's velocity so that it doesn't move into any contact during a tick of `seconds`.
// It returns what each contact did, which may be nothing.
pub fn support(
  edit body: Body,
  contacts: [Contact],
  seconds: F64,
  was_at_rest: Bool,
) -> List<Support> {
  claim are_for(result, contacts)

  free = copy body
  var supports = contacts.map(contact => Support { contact })
  var is_settled = false

  // Several contacts can often share the load in more than one way. Trying without friction first
  // finds a way that uses little of it, so that the gauge doesn't cry wolf.
  for has_friction in [false, true] {
    for _ in 0..most_rounds {
      var change = 0.0
      for edit each in supports {
        // Each contact in turn takes back its push, and gives the one that suits the others'.
        before = each.impulse()
        body.push(-before, each.contact.along)
        each = answer(body, each.contact, has_friction, seconds)
        body.push(each.impulse(), each.contact.along)
        change += (each.impulse() - before).length()
      }

      is_settled = change < close_enough
      if is_settled { break }
    }
  }

  // Now and then a wedged ladder sends that round in circles, and it would sink or chatter.
  if not is_settled
      and not body.is_at_rest()
      and wedge.solve(free, supports, seconds) is some(exact) {
    supports = exact
    body = free.pushed_by(supports)
  }

  // Over a corner it can be lawful both to stand and to slide, and a ladder that's standing stays.
  if was_at_rest
      and not body.is_at_rest()
      and wedge.prop_up(free, supports, seconds) is some(held) {
    supports = held
    body = free.pushed_by(supports)
  }

  if body.is_at_rest() { share_friction(edit supports, body.direction) }
  supports.map(each => each.without_rounding(body.is_at_rest(), seconds))
}

// Keeps the solver's rounding from being taken for a push or a slip.
fn Support.without_rounding(self, is_at_rest: Bool, seconds: F64) -> Support {
  if @pressure < least_pressure * seconds { return Support { contact: @contact } }
  if not is_at_rest or @grip() == 0.0 { return self }

  // A ladder at rest has all the friction that it needs, even if that's the very last of the grip.
  Support { ..self, needed: min(@friction.abs(), @grip() * (1.0 - 1e-9)).copysign(@friction) }
}

// What one contact has to do to the body. Pressure and friction are found together, since on a
// surface that grips well, finding them in turn can go round in circles.
fn answer(body: Body, contact: Contact, has_friction: Bool, seconds: F64) -> Support {
  (along, out, side) = (contact.along, contact.outward, contact.outward.perpendicular())
  sinking = -body.velocity_at(along).dot(out) - contact.closing_speed(seconds)
  sliding = body.velocity_at(along).dot(side)
  if sinking <= 0.0 { return Support { contact } }

  // This is the pair of impulses that would stop it both sinking and sliding.
  straight = body.response(along, out, out)
  across = body.response(along, out, side)
  sideways = body.response(along, side, side)
  determinant = straight * sideways - across * across
  holding = (sinking * sideways + sliding * across) / determinant
  needed = -(sliding * straight + sinking * across) / determinant

  grip = if has_friction { contact.surface.grip } else { 0.0 }
  if needed.abs() <= grip * holding {
    return Support { contact, pressure: holding, friction: needed, needed }
  }

  // That's more friction than the surface has, so it gives what it can, and the contact slides.
  pressure = sinking / (straight + grip.copysign(needed) * across)
  Support { contact, pressure, friction: grip.copysign(needed) * pressure, needed }
}

// Two contacts can squeeze or stretch the ladder between them without moving it. So the one that's
// nearer to slipping can give a little, and leave more of the load to the other.
fn share_friction(edit supports: List<Support>, direction: Point) {
  claim supports.size == old supports.size
  claim every i in 0..supports.size { identical(supports[i].contact, (old supports)[i].contact) }

  for second in 0..supports.size {
    for first in 0..second {
      (a, b) = (supports[first], supports[second])
      if a.grip() == 0.0 or b.grip() == 0.0 { continue }

      (giver, taker) = if a.strain() > b.strain() { (first, second) } else { (second, first) }
      (eased, loaded) = give_way(supports[giver], supports[taker], direction)
      supports[giver] = eased
      supports[taker] = loaded
    }
  }
}

// Moves load from the giver to the taker, until they're equally close to slipping. A contact can
// only give by shedding friction. Jamming the ladder harder between the two might hold it better,
// but nothing is there to jam it, so the gauge can't count on that.
fn give_way(giver: Support, taker: Support, direction: Point) -> (Support, Support) {
  claim identical(result.0.contact, giver.contact) and identical(result.1.contact, taker.contact)

  var shift = direction * (giver.pressure + taker.pressure)
  if shift.dot(giver.contact.outward.perpendicular()) * giver.friction > 0.0 { shift = -shift }

  var eased = giver, loaded = taker
  for _ in 0..20 {
    (less, more) = (eased.plus(shift), loaded.plus(-shift))
    if less.friction * giver.friction > 0.0 and more.strain() <= less.strain() < eased.strain() {
      eased = less
      loaded = more
    }

    shift = shift / 2.0
  }

  (eased, loaded)
}

fn Support.plus(self, impulse: Point) -> Support {
  friction = @friction + impulse.dot(@contact.outward.perpendicular())
  Support {
    ..self,
    pressure: @pressure + impulse.dot(@contact.outward),
    friction,
    needed: friction,
  }
}

// The share of its grip that a contact is using.
fn Support.strain(self) -> F64 {
  if @pressure > 0.0 { @friction.abs() / @grip() } else { F64.infinity() }
}
