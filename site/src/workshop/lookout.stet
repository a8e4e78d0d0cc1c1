// The part of the street that the workshop shows. It has the whole height, and pans along.
import ../art/camera { Camera }
import ../built/piece { meters }
import ../built/plan { Thing }
import ../rules/space { point }
import ./shaping { Grip }

// In meters. A thing is in view if it's within `reach` of the middle, with room for its handles.
const opening = 5.0
const reach = 5.5

pub var along = opening
pub live camera = Camera { center: point(@along, 5.2), size: point(13.0, 15.8) }

// In tenths of a meter.
pub fn middle() -> Int { shaping.tenths(@along) }

pub fn reset() { @along = opening }

pub fn pan_to(place: F64) { @along = place.clamp(0.0, meters(plan.farthest)) }

// Of a piece that's too long to show whole, it shows the end that was moved.
pub fn show(thing: Thing, grip: Grip) {
  (low, high) = shaping.bounds(thing)
  for end in if grip == :right { [low.x, high.x] } else { [high.x, low.x] } {
    pan_to(@along.clamp(end - reach, end + reach))
  }
}
