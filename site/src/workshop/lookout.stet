// The part of the street that the workshop shows. It has the whole height, and pans along.
import ../art/camera { Camera }
import ../built/piece { meters }
import ../built/plan { Thing }
import ../rules/crossing { Crossing }
import ../rules/space { point }
import ./shaping { Grip }

// In meters. A thing is in view if it's within `reach` of the middle, with room for its handles.
const opening = 5.0
const reach = 5.5

pub var along = opening
pub live camera = Camera { center: point(@along, 5.2), size: point(13.0, 15.8) }

// In tenths of a meter.
pub fn middle() -> Int { shaping.tenths(@along) }

// It opens a jump beyond his latest sign, or beyond the start.
pub fn reset(so_far: Crossing) {
  pan_to(
    opening + (so_far.painted.last().map(index => so_far.street.signs[index].place.x) else 0.0)
  )
}

pub fn pan_to(place: F64) { @along = place.clamp(0.0, meters(plan.farthest)) }

// Of a piece that's too long to show whole, it shows the end that was moved.
pub fn show(thing: Thing, grip: Grip) {
  (low, high) = shaping.bounds(thing)
  for end in if grip == :right { [low.x, high.x] } else { [high.x, low.x] } {
    pan_to(@along.clamp(end - reach, end + reach))
  }
}
