// The ladder, which never changes length.
import json { Json }
import ./space { Point, Spot }

// In meters.
pub const length = 5.0

// The foot is the end that starts on the ground, and the head has the paint can. They keep their
// names when the ladder turns over.
pub type End = foot | head
End is Json

pub fn End.other(self) -> End {
  if self == :foot { :head } else { :foot }
}

// The two ends of the ladder's center line.
pub type Ladder { pub readonly foot: Spot, pub readonly head: Spot }
  // It's five meters long, give or take the two microns that rounding its ends can cost.
  claim 4_999_998 * 4_999_998 <= squared_distance(@foot, @head) <= 5_000_002 * 5_000_002

pub Ladder is Json

spec fn squared_distance(a: Spot, b: Spot) -> Int {
  (a.x - b.x) * (a.x - b.x) + (a.y - b.y) * (a.y - b.y)
}

// This is the only way to make a ladder. It's none if the ends are the wrong distance apart.
pub fn Ladder.between(foot: Spot, head: Spot) -> Ladder? {
  claim if result is some(ladder) { ladder.foot == foot and ladder.head == head }
  claim if squared_distance(foot, head) == 5_000_000 * 5_000_000 { result is not none }

  (run, rise) = (head.x - foot.x, head.y - foot.y)
  squared = run * run + rise * rise
  if squared < 4_999_998 * 4_999_998 or squared > 5_000_002 * 5_000_002 { return none }
  Ladder { foot, head }
}

// The ladder that points along `direction`, and is at `place` when you're `along` it from the foot.
pub fn Ladder.through(place: Point, along: F64, direction: Point) -> Ladder? {
  unit = try direction.normalize()
  foot = place - unit * along
  Ladder.between(Spot.nearest(foot), Spot.nearest(foot + unit * length))
}

// The ladder swung round one end, which stays exactly where it is.
pub fn Ladder.swung(self, pivot: End, direction: Point) -> Ladder? {
  claim if result is some(ladder) { ladder.end(pivot) == @end(pivot) }

  span = (try direction.normalize()) * length
  match pivot {
    :foot => Ladder.between(@foot, Spot.nearest(@foot.point() + span))
    :head => Ladder.between(Spot.nearest(@head.point() - span), @head)
  }
}

pub fn Ladder.end(self, end: End) -> Spot {
  match end {
    :foot => @foot
    :head => @head
  }
}

// A unit vector from the foot toward the head.
pub fn Ladder.direction(self) -> Point { (@head.point() - @foot.point()) / length }

// The point that's `along` meters from the foot.
pub fn Ladder.at(self, along: F64) -> Point { @foot.point() + @direction() * along }

// How far from the foot the ladder comes closest to `place`.
pub fn Ladder.closest_to(self, place: Point) -> F64 {
  (place - @foot.point()).dot(@direction()).clamp(0.0, length)
}
