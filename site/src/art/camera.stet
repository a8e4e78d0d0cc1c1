// The part of the street that's sure to be in view. A window of another shape shows more round it.
import ../rules/crossing { Pose }
import ../rules/ladder
import ../rules/space { Point, point }
import ../rules/street { Street }
import ../rules/trail { Trail }
import ./plot

// In meters.
pub data Camera { center: Point, size: Point }

// It keeps the whole of a swing in view, and looks a little way up the street. If the next sign is
// lower down it looks down too, so that the dashboard doesn't hide where he'll land.
pub fn Camera.following(pose: Pose, street: Street, next_sign: Size) -> Camera {
  on = pose.motion.ladder
  x = pose.painter.boots(on).mix(on.at(ladder.length / 2.0), 0.3).x
  lowest = max(min(on.foot.point().y, on.head.point().y), street.lowest)
  y = (street.signs[next_sign].place.y + 0.2).clamp(lowest + 1.2, lowest + 2.6)
  Camera { center: point(x + 1.5, y), size: point(12.0, 12.0) }
}

// It steps back to take in the whole street and all of its paint, with room below for a card.
pub fn Camera.surveying(street: Street, paint: Trail) -> Camera {
  var low = street.start.foot.point(), high = street.start.foot.point()
  drops = paint.strokes.flat_map(stroke => stroke.map(drop => drop.point()))
  for place in drops + street.signs.map(sign => sign.place) {
    low = low.min(place)
    high = high.max(place)
  }

  low = point(low.x - 3.0, min(low.y, 0.0) - 5.0)
  high += point(3.0, 3.0)

  // A long, low street is given more sky, since there's nothing to see underground.
  high.y = max(high.y, low.y + (high.x - low.x) * 0.5)
  Camera { center: low.mix(high, 0.5), size: high - low }
}

// It closes most of the distance in a second, and lands exactly, so that the page can go idle.
pub fn Camera.eased_toward(self, goal: Camera, seconds: F64) -> Camera {
  if (goal.center - @center).length() + (goal.size - @size).length() < 0.01 { return goal }

  share = 1.0 - (-3.0 * seconds).exp()
  Camera { center: @center.mix(goal.center, share), size: @size.mix(goal.size, share) }
}

pub fn Camera.view_box(self) -> Text {
  corner = @center + point(-@size.x, @size.y) / 2.0
  "{plot.pair(corner)} {plot.cm(@size.x)} {plot.cm(@size.y)}"
}

expect Camera { center: point(1.0, 2.0), size: point(8.0, 6.0) }.view_box() == "-300 -500 800 600"
