// The things that a ladder can rest on.
import ./space { Point, Spot, point }

// `grip` is how much sideways force a surface takes for each unit of force that presses on it.
// The painter won't touch a surface that `is_ground`.
pub table Surface | label: Str    | grip: F64 | is_ground: Bool {
  cobbles         | "Cobbles"     | 0.9       | true
  wet_stone       | "Wet stone"   | 0.3       | true
  ice             | "Ice"         | 0.08      | true
  wood            | "Wood"        | 1.3       | false
  brick           | "Brick"       | 1.4       | false
  railing         | "Railing"     | 2.0       | false
  tiles           | "Tiles"       | 1.2       | false
  slate           | "Slate"       | 0.25      | false
  wall            | "Smooth wall" | 0.0       | false
}

// A convex shape, with its corners in counterclockwise order. If it's a length that was cut from a
// longer block, `uncut_top` is that one's top side.
pub data Solid { corners: List<Spot>, surface: Surface, uncut_top: (Spot, Spot)? = none }

pub fn Solid.new(outline: [Point], surface: Surface) -> Solid {
  Solid { corners: outline.map(corner => Spot.nearest(corner)), surface }
}

pub fn block(left: F64, right: F64, bottom: F64, top: F64, surface: Surface) -> Solid {
  Solid([point(left, bottom), point(right, bottom), point(right, top), point(left, top)], surface)
}

// The part of a block that lies between two places along the street. Rounding depends on where a
// side ends, however far off that is, and a skid magnifies it. So the part is measured along the
// whole block's top, and it makes no difference to a ladder where it was cut further on.
pub fn Solid.cut(self, left: F64, right: F64) -> Solid {
  (low, high) = (@corners[0].point(), @corners[2].point())
  Solid { ..block(left, right, low.y, high.y, @surface), uncut_top: @side(2) }
}

// The side that begins at one of the corners.
pub fn Solid.side(self, index: Size) -> (Spot, Spot) {
  (@corners[index], @corners[(index + 1) % @corners.size])
}

// Whether any of the solid may lie between two places along the street.
pub fn Solid.overlaps(self, left: Int, right: Int) -> Bool {
  @corners.any(corner => corner.x >= left) and @corners.any(corner => corner.x <= right)
}

// `outward` is a unit vector that points away from the solid, and `distance` is negative inside it.
pub data Approach { distance: F64, outward: Point }

// How far a place is from the solid's outline, and which way.
pub fn Solid.approach(self, place: Point) -> Approach {
  if @uncut_top is some((from, to)) and place.y > from.point().y {
    (right, left) = @side(2)
    if left.point().x <= place.x <= right.point().x { return approach_side(from, to, place) }

    away = place - if place.x < left.point().x { left.point() } else { right.point() }
    return Approach { distance: away.length(), outward: away.normalize_or_zero() }
  }

  var nearest = Approach { distance: F64.infinity(), outward: point(0.0, 1.0) }
  var is_inside = true
  for index in 0..@corners.size {
    (from, to) = @side(index)
    if (to.point() - from.point()).cross(place - from.point()) < 0.0 { is_inside = false }

    found = approach_side(from, to, place)
    if found.distance < nearest.distance { nearest = found }
  }

  if is_inside and nearest.distance > 0.0 {
    return Approach { distance: -nearest.distance, outward: -nearest.outward }
  }

  nearest
}

fn approach_side(from: Spot, to: Spot, place: Point) -> Approach {
  (side, offset) = (to.point() - from.point(), place - from.point())
  away = offset - side * (offset.dot(side) / side.length_squared()).clamp(0.0, 1.0)
  outward = away.normalize() else -side.perpendicular().normalize_or_zero()
  Approach { distance: away.length(), outward }
}

// How far a place is from the nearest solid whose surface `counts`, or `within` if none is nearer.
pub fn clearance(place: Point, solids: [Solid], within: F64, counts: fn(Surface) -> Bool) -> F64 {
  (left, right) = (Spot.nearest(place - within).x, Spot.nearest(place + within).x)

  var least = within
  for solid in solids {
    if counts(solid.surface) and solid.overlaps(left, right) {
      least = min(least, solid.approach(place).distance)
    }
  }

  least
}

test "a place is measured from the nearest side or corner" {
  crate = block(0.0, 2.0, 0.0, 1.0, :wood)
  expect crate.approach(point(1.0, 1.5)) == Approach { distance: 0.5, outward: point(0.0, 1.0) }
  expect crate.approach(point(1.0, 1.0)) == Approach { distance: 0.0, outward: point(0.0, 1.0) }
  expect crate.approach(point(0.25, 0.5)) == Approach { distance: -0.25, outward: point(-1.0, 0.0) }

  past_corner = crate.approach(point(5.0, 5.0))
  expect past_corner.distance == 5.0 and (past_corner.outward - point(0.6, 0.8)).length() < 1e-12
}

test "a part of a block is measured as a block of its own would be" (x: i8, y: i8) {
  place = point(F64(x) / 16.0, F64(y) / 16.0)
  part = block(-100.0, 160.0, -9.0, 0.0, :cobbles).cut(-2.0, 3.0).approach(place)
  alone = block(-2.0, 3.0, -9.0, 0.0, :cobbles).approach(place)
  expect part.distance.is_near(alone.distance, 1e-9)
  expect (part.outward - alone.outward).length() < 1e-9
}
