// A way across a street, as the controls to hold and for how long.
import ./crossing { Crossing }
import ./motion
import ./painter { Control, Held }
import ./street { Street }

pub data Press { held: Held, ticks: u32 }

// The moves from one checkpoint to the next. One that `is_afresh` began with him waiting there, as
// after a retry, so a climb that was under way doesn't carry on into it.
pub data Leg { presses: List<Press> = [], is_afresh: Bool = false }

pub fn Leg.ticks(self) -> Int { @presses.sum(press => Int(press.ticks)) }

pub fn Leg.tick_by_tick(self) -> List<Held> {
  @presses.flat_map(press => List.filled(press.ticks, press.held))
}

// Adds one tick.
pub fn Leg.add(edit self, held: Held) {
  if @presses.last() is some(last) and last.held == held and last.ticks < u32.max_value() {
    @presses[@presses.size - 1].ticks += 1
  } else {
    @presses.push(Press { held, ticks: 1 })
  }
}

// It has a leg for each sign, in the order that they're painted.
pub data Route { legs: List<Leg> }

pub fn Route.ticks(self) -> Int { @legs.sum(leg => leg.ticks()) }

// A route that takes longer than five minutes doesn't count.
pub const most_ticks = 5 * 60 * motion.ticks_a_second

pub fn Route.played(self, on: Street) -> Crossing {
  var crossing = Crossing(on)
  for leg in @legs { crossing.follow(leg) }
  crossing
}

// Whether it paints every sign, in just its own time and with no move to spare.
pub fn Route.crosses(self, on: Street) -> Bool {
  claim if result {
    @ticks() <= 72_000
      and @played(on).ticks == @ticks()
      and every index in 0..on.signs.size { @played(on).painted.has(index) }
  }

  if @ticks() > most_ticks or @legs.size != on.signs.size { return false }

  end = @played(on)
  for index in 0..on.signs.size {
    if not end.painted.has(Size(index)) { return false }
  }

  end.ticks == @ticks() and end.route() == self
}

// The town's routes give each press in seconds: "right 1.2, up+left 0.5, rest 1". They're only
// written in the source, so one that can't be read is a bug.
pub fn presses(route: Str) -> List<Press> {
  route.split(',').list().map(text => parse(text.trim()) else panic("not a press: {text}"))
}

// What's held on each tick of a route.
pub fn tick_by_tick(route: Str) -> List<Held> { Leg { presses: presses(route) }.tick_by_tick() }

fn parse(text: Str) -> Press? {
  (names, some(number)) = text.cut(' ') else return none
  ticks = try ((try number.to_float()) * F64(motion.ticks_a_second)).round().to_int()

  var controls = List<Control>()
  for name in names.split('+') {
    if name != "rest" { controls.push(try Control.from_name(name)) }
  }

  Press { held: Held.of(controls), ticks: try u32.of(ticks) }
}

expect presses("up+left 0.5, rest 2") == [
  Press { held: Held { up: true, left: true }, ticks: 120 },
  Press { held: Held {}, ticks: 480 },
]

expect parse("jump 1") is none
