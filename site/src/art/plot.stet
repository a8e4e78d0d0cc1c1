// The picture is in centimeters with y pointing down, where the rules use meters with y up.
import ../rules/solid { Solid }
import ../rules/space { Point }

pub fn cm(meters: F64) -> F64 { (meters * 1000.0).round() / 10.0 + 0.0 }

pub fn x(place: Point) -> F64 { cm(place.x) }
pub fn y(place: Point) -> F64 { cm(-place.y) }

pub fn pair(place: Point) -> Text { "{x(place)} {y(place)}" }

pub fn move_to(place: Point) -> Text { "translate({pair(place)})" }

// Moves to a place, and turns so that the x axis points along `direction`.
pub fn aim(place: Point, direction: Point) -> Text {
  "{move_to(place)} rotate({(-direction.y).atan2(direction.x).to_degrees().round_to(2) + 0.0})"
}

// A path through some places.
pub fn line(places: [Point]) -> Text { "M" + places.map(pair).join("L") }

pub fn outline(solid: Solid) -> Text { line(solid.corners.map(corner => corner.point())) + "Z" }
