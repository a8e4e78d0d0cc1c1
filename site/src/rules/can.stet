// The paint can, which swings on a cord from the ladder's top rung. It's too light to pull on the
// ladder.
import json { Json }
import ./ladder { Ladder }
import ./motion { gravity, tick_seconds }
import ./painter
import ./solid { Solid }
import ./space { Point, Spot, point }

// In meters.
const cord_length = 0.55
const radius = 0.17

// The share of its speed that it loses in a second, in the air and while it's being dragged.
const air_drag = 2.4
const scraping_drag = 12.0

pub data Can { place: Point, velocity: Point = point(0.0, 0.0) }
Can is Json

pub fn hook(on: Ladder) -> Point { on.at(painter.last_rung) }

pub fn Can.hanging_from(on: Ladder) -> Can { Can { place: hook(on) - point(0.0, cord_length) } }

// Whether it could be hanging from a ladder that's still. It's within the cord's reach, and it was
// a tick ago too.
pub fn Can.could_hang_from(self, on: Ladder) -> Bool {
  [@place, @place - @velocity * tick_seconds].all(
    it => (it - hook(on)).length() < cord_length + 1e-6
  )
}

// The can one tick later.
pub fn Can.next(self, on: Ladder, solids: [Solid]) -> Can {
  flown = @place + (@velocity - point(0.0, gravity * tick_seconds)) * tick_seconds
  clear = pushed_clear(flown, solids)
  drag = if clear == flown { air_drag } else { scraping_drag }

  cord = clear - hook(on)
  place = hook(on) + cord * min(1.0, cord_length / cord.length())
  Can { place, velocity: (place - @place) * (1.0 / tick_seconds - drag) }
}

fn pushed_clear(start: Point, solids: [Solid]) -> Point {
  (left, right) = (Spot.nearest(start - radius).x, Spot.nearest(start + radius).x)

  var place = start
  for solid in solids {
    if not solid.overlaps(left, right) { continue }
    approach = solid.approach(place)
    place += approach.outward * max(radius - approach.distance, 0.0)
  }

  place
}
