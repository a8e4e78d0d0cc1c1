// The painter, whose weight is the only control.
import json { Json }
import ./contact
import ./ladder { End, Ladder }
import ./motion { Load, tick_seconds }
import ./solid { Solid }
import ./space { Point, point }

pub type Control = up | down | left | right

// The controls that the player is holding.
pub data Held { up: Bool = false, down: Bool = false, left: Bool = false, right: Bool = false }

// It's written as one small number, which keeps a route's link short.
pub Held is StandIn {
  fn stand_in(self) -> Int { Int(@up) + 2 * Int(@down) + 4 * Int(@left) + 8 * Int(@right) }

  fn from_stand_in(take bits: Int) -> Held? {
    if not (0 <= bits < 16) { return none }
    Held { up: bits % 2 == 1, down: bits / 2 % 2 == 1, left: bits / 4 % 2 == 1, right: bits >= 8 }
  }
}

pub fn Held.of(controls: [Control]) -> Held {
  Held {
    up: controls.has(:up),
    down: controls.has(:down),
    left: controls.has(:left),
    right: controls.has(:right),
  }
}

// In meters, and meters a second.
pub const first_rung = 0.25
pub const last_rung = ladder.length - first_rung
pub const longest_lean = 0.9
const climbing_speed = 2.4
const leaning_speed = 2.7
const shoulder_height = 1.0
const elbow_room = 0.2

// He has touched the ground if his boots are nearer to it than the first of these, and he won't
// climb down nearer than the second.
const touching_height = contact.radius + 0.015
const daring_height = contact.radius + 0.11

// A ladder that rises less than this for each meter of its length counts as level.
const level_rise = 0.2

// A climb keeps going toward the same end for as long as its key is held, even if the ladder tips.
pub data Climb { is_up: Bool, toward: End }
Climb is Json

// `along` is in meters from the foot, and `lean` in meters to the right of his boots.
pub type Painter { pub readonly along: F64, pub readonly lean: F64 = 0.0, pub climb: Climb? = none }
  // He stays on the rungs, and leans no further than his strap lets him.
  claim 0.25 <= @along <= 4.75
  claim -0.9 <= @lean <= 0.9

pub Painter is Json

// He's standing upright, `along` meters from the foot. It's none if there's no rung there.
pub fn Painter.standing(along: F64) -> Painter? {
  if first_rung <= along <= last_rung { Painter { along } } else { none }
}

pub fn Painter.load(self) -> Load { Load { along: @along, lean: @lean } }

pub fn Painter.boots(self, on: Ladder) -> Point { on.at(@along) }

pub fn Painter.shoulders(self, on: Ladder) -> Point { @boots(on) + point(@lean, shoulder_height) }

// There's ground within `gap` meters of the rung that he's on, which is 0.14 m round.
pub spec fn Painter.is_near_ground(self, gap: F64, on: Ladder, solids: [Solid]) -> Bool {
  any solid in solids {
    solid.surface is :cobbles | :wet_stone | :ice
      and solid.approach(on.at(@along)).distance < 0.14 + gap
  }
}

pub fn Painter.touches_ground(self, on: Ladder, solids: [Solid]) -> Bool {
  claim result == @is_near_ground(0.015, on, solids)

  boots = @boots(on)
  solids.any(solid => solid.surface.is_ground and solid.approach(boots).distance < touching_height)
}

// The end that "up" leads to. On a level ladder that's the right-hand one, which is the way on.
pub fn upper_end(of: Ladder) -> End {
  direction = of.direction()
  rise = if direction.y.abs() < level_rise { direction.x } else { direction.y }
  if rise > 0.0 { :head } else { :foot }
}

// The painter one tick later.
pub fn Painter.next(self, held: Held, on: Ladder, solids: [Solid]) -> Painter {
  // He climbs only when he's told to, and doesn't lean by himself.
  claim if held.up == held.down { result.along == @along }
  claim if held.left == held.right { result.lean.abs() <= @lean.abs() }

  climb = @climb_for(held, on)
  along = if climb is some(it) { @step_toward(it.toward, on, solids) } else { @along }
  Painter { along, lean: @lean_for(held, on, solids), climb }
}

fn Painter.climb_for(self, held: Held, on: Ladder) -> Climb? {
  if held.up == held.down { return none }
  if @climb is some(climb) and climb.is_up == held.up { return climb }

  Climb { is_up: held.up, toward: if held.up { upper_end(on) } else { upper_end(on).other() } }
}

fn Painter.step_toward(self, end: End, on: Ladder, solids: [Solid]) -> F64 {
  along = toward(@along, if end == :head { last_rung } else { first_rung }, climbing_speed)
  height = height_above_ground(on.at(along), solids)
  refuses = height < daring_height and height < height_above_ground(@boots(on), solids)
  if refuses { @along } else { along }
}

fn Painter.lean_for(self, held: Held, on: Ladder, solids: [Solid]) -> F64 {
  wanted =
    (if held.right { longest_lean } else { 0.0 }) - (if held.left { longest_lean } else { 0.0 })
  lean = toward(@lean, wanted, leaning_speed)
  if lean == 0.0 or lean.abs() < @lean.abs() { return lean }

  (room, room_before) = (Painter { ..self, lean }.room(on, solids), @room(on, solids))
  if room == elbow_room or room > room_before { return lean }

  // He can't lean into a wall, and one that the ladder carries him into straightens him up.
  if room_before == elbow_room { @lean } else { toward(@lean, 0.0, leaning_speed) }
}

fn Painter.room(self, on: Ladder, solids: [Solid]) -> F64 {
  solid.clearance(@shoulders(on), solids, elbow_room, _ => true)
}

fn height_above_ground(place: Point, solids: [Solid]) -> F64 {
  solid.clearance(place, solids, daring_height, surface => surface.is_ground)
}

// Where something gets to in a tick, on its way to a goal.
fn toward(from: F64, goal: F64, speed: F64) -> F64 {
  proved require from.abs() <= 5.0 and goal.abs() <= 5.0 and 1.0 <= speed <= 5.0
  claim min(from, goal) <= result <= max(from, goal)

  goal.clamp(from - speed * tick_seconds, from + speed * tick_seconds)
}
