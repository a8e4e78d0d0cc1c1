// Two ways to say where something is. In both, x runs along the street and y points up.
import json { Json }
import vectors { Vec2 }

// A position in meters, or a velocity or a direction. Forces are worked out with these.
pub type Point = Vec2<F64>

pub fn point(x: F64, y: F64) -> Point { Vec2 { x, y } }

// A kilometer each way is far more than a street needs, and keeps products from overflowing.
const farthest = 1_000_000_000
const microns_a_meter = 1e6

pub type Microns = Int where -farthest <= it <= farthest

// A position in whole microns. The ladder and the corners are kept as these, so that the rules
// about them are exact, with no rounding to argue about.
pub data Spot { x: Microns, y: Microns }
Spot is Json

pub fn Spot.nearest(to: Point) -> Spot { Spot { x: microns(to.x), y: microns(to.y) } }

pub fn Spot.point(self) -> Point { point(F64(@x), F64(@y)) / microns_a_meter }

fn microns(meters: F64) -> Microns {
  (meters * microns_a_meter).round().to_int_clamped(-farthest, farthest)
}

expect Spot.nearest(point(1.5, -0.0000026)) == Spot { x: 1_500_000, y: -3 }
expect Spot { x: 250_000, y: -2_000_000 }.point() == point(0.25, -2.0)
