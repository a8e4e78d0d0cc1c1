// Finds the forces on a wedged ladder, for the rare tick on which taking the contacts in turn never
// settles, or lets go of a ladder that could have stood.
//
// Each contact either lets go, holds, or slides one way or the other. Once that's guessed for them
// all, the forces follow from three equations at most, since the ladder has only three ways to
// move. So this tries every guess, and keeps those whose forces turn out to be lawful.
import vectors { Vec3 }
import ./contact { Contact }
import ./forces { Body, Support, are_for }
import ./space { Point }

// The contact at `index` pushes with some amount of `pressure` and `friction` together, and that's
// to leave the ladder there with `speed` in the direction `way`.
data Demand { index: Size, pressure: F64, friction: F64, way: Point, speed: F64 }

// In meters a second. Anything slower is only rounding.
const least_error = 1e-7

// A corner that's right beside a shoe touches the ladder at almost the same place as the shoe does,
// and no answer suits both exactly. This much error is two microns in a tick.
const most_error = 5e-4

// `free` is the body before anything has pushed it. If there's more than one lawful answer, this is
// the nearest to the `rough` one.
pub fn solve(free: Body, rough: [Support], seconds: F64) -> List<Support>? {
  claim if result is some(exact) { are_for(exact, rough.map(each => each.contact)) }

  if rough.size > most_contacts {
    solve_by_few(free, rough, seconds)
  } else {
    solve_whole(free, rough, seconds)
  }
}

// The guesses grow as the cube of the contacts, and a ladder on a fence can have sixty.
const most_contacts = 8
const most_swaps = 20

// This solves for the contacts that bear the most, as if there were no others. Then it brings in
// the one that the ladder would sink into fastest, until there's none.
fn solve_by_few(free: Body, rough: [Support], seconds: F64) -> List<Support>? {
  claim if result is some(exact) { are_for(exact, rough.map(each => each.contact)) }

  indexes = List.filled_by(rough.size, index => Size(index))
  var chosen = indexes.sorted_by(index => -rough[index].pressure)
  chosen.truncate(3)
  for _ in 0..most_swaps {
    few = try solve_whole(free, chosen.map(index => rough[index]), seconds)
    body = free.pushed_by(few)
    worst = try indexes
      .filter(index => not chosen.has(index))
      .min_by(index => rising_speed(body, rough[index].contact, seconds))
    if rising_speed(body, rough[worst].contact, seconds) >= -least_error {
      var supports = rough.map(each => Support { contact: each.contact })
      for at, index in chosen {
        supports[index] = Support { ..few[at], contact: rough[index].contact }
      }

      return supports
    }

    // No more than three of them push, so there's one that can make room.
    if chosen.size > 4 {
      _ = chosen.remove(try few.find_where(each => not each.pushes()))
    }

    chosen.push(worst)
  }

  none
}

fn solve_whole(free: Body, rough: [Support], seconds: F64) -> List<Support>? {
  claim if result is some(exact) { are_for(exact, rough.map(each => each.contact)) }

  found =
    try (nearest(free, rough, seconds, least_error) else nearest(free, rough, seconds, most_error))

  // Corners that are close together can hold a ladder still by pulling against each other, and the
  // gauge would cry wolf.
  if free.pushed_by(found).is_at_rest()
      and prop_up(free, rough, seconds) is some(held)
      and held.sum(each => each.friction.abs()) < found.sum(each => each.friction.abs()) {
    return held
  }

  found
}

fn nearest(free: Body, rough: [Support], seconds: F64, error: F64) -> List<Support>? {
  claim if result is some(exact) { are_for(exact, rough.map(each => each.contact)) }

  var best: List<Support>? = none
  var least_change = F64.infinity()
  for guess in guesses(rough, seconds) {
    supports = outcome(free, rough, guess, seconds, error) else continue
    var change = 0.0
    for index, each in supports { change += (each.impulse() - rough[index].impulse()).length() }
    if change < least_change {
      best = supports
      least_change = change
    }
  }

  best
}

// The textbook's answer for a leaning ladder, if it's lawful: one contact holds, and another props
// it up with no friction at all.
pub fn prop_up(free: Body, rough: [Support], seconds: F64) -> List<Support>? {
  claim if result is some(exact) { are_for(exact, rough.map(each => each.contact)) }

  for base, holder in rough {
    for prop, other in rough {
      if prop == base { continue }
      guess = [
        no_sinking(Size(base), holder.contact, seconds),
        no_sliding(Size(base), holder.contact),
        no_sinking(Size(prop), other.contact, seconds),
      ]

      supports = outcome(free, rough, guess, seconds, least_error) else continue
      if free.pushed_by(supports).is_at_rest() { return supports }
    }
  }

  none
}

fn guesses(supports: [Support], seconds: F64) -> List<List<Demand>> {
  var found: List<List<Demand>> = [[]]
  for index, each in supports {
    for earlier in copy found {
      for demands in ways_to_push(Size(index), each.contact, seconds) {
        if earlier.size + demands.size <= 3 { found.push(earlier + demands) }
      }
    }
  }

  found
}

// It slides with all of its grip in use, one way or the other, or else it holds.
fn ways_to_push(index: Size, contact: Contact, seconds: F64) -> List<List<Demand>> {
  (push, grip) = (no_sinking(index, contact, seconds), contact.surface.grip)
  [
    [Demand { ..push, friction: grip }],
    [Demand { ..push, friction: -grip }],
    [push, no_sliding(index, contact)],
  ]
}

fn no_sinking(index: Size, contact: Contact, seconds: F64) -> Demand {
  speed = -contact.closing_speed(seconds)
  Demand { index, pressure: 1.0, friction: 0.0, way: contact.outward, speed }
}

fn no_sliding(index: Size, contact: Contact) -> Demand {
  Demand { index, pressure: 0.0, friction: 1.0, way: contact.outward.perpendicular(), speed: 0.0 }
}

// The supports that meet the demands, if they're lawful.
fn outcome(
  free: Body,
  rough: [Support],
  guess: [Demand],
  seconds: F64,
  error: F64,
) -> List<Support>? {
  claim if result is some(exact) { are_for(exact, rough.map(each => each.contact)) }

  amounts = amounts_for(free, rough, guess)
  var supports = rough.map(each => Support { contact: each.contact })
  for at, demand in guess {
    supports[demand.index].pressure += demand.pressure * amounts[at]
    supports[demand.index].friction += demand.friction * amounts[at]
  }

  body = free.pushed_by(supports)
  for edit each in supports {
    sliding = body.velocity_at(each.contact.along).dot(each.contact.outward.perpendicular())
    if not is_lawful(each, rising_speed(body, each.contact, seconds), sliding, error) {
      return none
    }

    each.needed = each.friction + body.friction_to_stop(each.contact, sliding)
  }

  supports
}

// It's less than 0 if the ladder would sink into the contact.
fn rising_speed(body: Body, contact: Contact, seconds: F64) -> F64 {
  body.velocity_at(contact.along).dot(contact.outward) + contact.closing_speed(seconds)
}

// A contact never pulls, and nothing sinks into it. It pushes only while the ladder stays against
// it, and its friction is within its grip and never helps a slide along.
fn is_lawful(support: Support, rising: F64, sliding: F64, error: F64) -> Bool {
  if support.pressure == 0.0 and support.friction == 0.0 { return rising >= -error }

  support.pushes()
    and rising.abs() <= error
    and support.friction.abs() <= support.grip()
    and (sliding.abs() <= error or sliding * support.friction <= 0.0)
}

// How much of each demand's push it takes to meet them all, by Cramer's rule. If no amounts do,
// these aren't finite, and `is_lawful` turns them down.
fn amounts_for(free: Body, supports: [Support], guess: [Demand]) -> [F64; 3] {
  // A row for a demand that isn't there only says that its amount is 0.
  var effects = [[1.0, 0.0, 0.0], [0.0, 1.0, 0.0], [0.0, 0.0, 1.0]]
  var wanted = [0.0; 3]
  for row, demand in guess {
    along = supports[demand.index].contact.along
    wanted[row] = demand.speed - free.velocity_at(along).dot(demand.way)
    for column, cause in guess {
      unit = Support {
        contact: supports[cause.index].contact,
        pressure: cause.pressure,
        friction: cause.friction,
      }

      gained = free.pushed_by([unit]).velocity_at(along) - free.velocity_at(along)
      effects[column][row] = gained.dot(demand.way)
    }
  }

  (a, b, c, goal) = (vector(effects[0]), vector(effects[1]), vector(effects[2]), vector(wanted))
  volume = a.cross(b).dot(c)
  [b.cross(c).dot(goal) / volume, c.cross(a).dot(goal) / volume, a.cross(b).dot(goal) / volume]
}

fn vector(parts: [F64; 3]) -> Vec3<F64> { Vec3 { x: parts[0], y: parts[1], z: parts[2] } }
