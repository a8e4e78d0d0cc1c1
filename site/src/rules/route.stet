// A way across a street, written as the controls to hold and for how many seconds:
// "right 1.2, up+left 0.5, rest 1".
import ./motion
import ./painter { Control, Held }

pub data Press { held: Held, ticks: Int }

// Routes are only written in the source, so one that can't be read is a bug.
pub fn presses(route: Str) -> List<Press> {
  route.split(',').list().map(text => parse(text.trim()) else panic("not a press: {text}"))
}

// What's held on each tick of a route.
pub fn tick_by_tick(route: Str) -> List<Held> {
  presses(route).flat_map(press => List.filled(press.ticks, press.held))
}

fn parse(text: Str) -> Press? {
  (names, some(number)) = text.cut(' ') else return none
  ticks = try ((try number.to_float()) * F64(motion.ticks_a_second)).round().to_int()

  var controls = List<Control>()
  for name in names.split('+') {
    if name != "rest" { controls.push(try Control.from_name(name)) }
  }

  Press { held: Held.of(controls), ticks }
}

expect presses("up+left 0.5, rest 2") == [
  Press { held: Held { up: true, left: true }, ticks: 120 },
  Press { held: Held {}, ticks: 480 },
]

expect parse("jump 1") is none
