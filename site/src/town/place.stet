// A street as it's designed and drawn. The rules see only its solids and signs.
import ../rules/contact
import ../rules/ladder { Ladder }
import ../rules/route { Leg, Route }
import ../rules/solid { Solid, Surface }
import ../rules/space { point }
import ../rules/street { Sign, Street }

pub table Kind | surface: Surface {
  cobbles      | :cobbles
  wet_stone    | :wet_stone
  ice          | :ice
  wall         | :brick
  barrels      | :wood
  barge        | :wood
  jetty        | :wood
  post         | :wood
  bridge       | :brick
  tiles        | :tiles
  slate        | :slate
  house        | :brick
  crates       | :wood
  stall        | :wood
  railing      | :railing
}

// A prop is drawn from its solid's own corners, so what you see is what the ladder meets.
pub data Prop { kind: Kind, solid: Solid }

pub fn box(kind: Kind, left: F64, right: F64, bottom: F64, top: F64) -> Prop {
  Prop { kind, solid: solid.block(left, right, bottom, top, kind.surface) }
}

// The corners go counterclockwise.
pub fn shape(kind: Kind, corners: [(F64, F64)]) -> Prop {
  Prop { kind, solid: Solid(corners.map(((x, y)) => point(x, y)), kind.surface) }
}

// The ground goes down further than the camera ever looks.
pub fn ground(kind: Kind, left: F64, right: F64) -> Prop { box(kind, left, right, -99.0, 0.0) }

// A sign, and in the town a `route` that gets there from the one before.
pub data Job { x: F64, y: F64, words: Text, hint: Text, route: Text = "" }

// style.css has the colors for each.
pub type Weather = morning | rain | afternoon | dusk | snow

// What there is to drop into. He can't climb out of the alleys once he's below `lowest`.
pub type Hazard = nothing | canal(left: F64, right: F64) | alleys(lowest: F64)

pub data Place {
  name: Text,
  weather: Weather,
  hazard: Hazard = :nothing,
  props: List<Prop>,
  jobs: List<Job>,
  start: Ladder,
  start_along: F64,
  built_id: Text? = none,
}

// What its record and its kept crossing go by. A built street may have any name, even another's.
pub fn Place.id(self) -> Text { @built_id else @name }

pub fn Place.is_built(self) -> Bool { @built_id is not none }

// The height at which his boots are under the canal's water.
const wet_feet = -0.9

pub fn Place.street(self) -> Street {
  Street {
    solids: @props.map(prop => prop.solid),
    signs: @jobs.map(job => Sign { place: point(job.x, job.y), words: job.words, hint: job.hint }),
    lowest: if @hazard is :alleys(lowest) { lowest } else { wet_feet },
    start: @start,
    start_along: @start_along,
  }
}

// The way across one of the town's streets.
pub fn Place.route(self) -> Route {
  Route { legs: @jobs.map(job => Leg { presses: route.presses(job.route) }) }
}

// A ladder with its foot on a floor at (x, y), and its head against a wall that's to the left.
pub fn leaning_back(x: F64, y: F64, wall: F64) -> Ladder {
  run = wall + contact.radius - x
  rise = (ladder.length * ladder.length - run * run).sqrt()
  Ladder.through(point(x, y + contact.radius), 0.0, point(run, rise))
    else panic("the wall is too far")
}
