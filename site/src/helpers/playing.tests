// Ways for tests to play a crossing by the rules alone, with no page.
import ../rules/can { Can }
import ../rules/crossing { Crossing }
import ../rules/kept { KeptSign }
import ../rules/ladder { Ladder }
import ../rules/painter { Held }
import ../rules/route
import ../rules/space { point }
import ../rules/street { Street }

// The moves are written as the town's routes are: "right 1.2, up+left 0.5, rest 1".
pub fn play(edit crossing: Crossing, moves: Str) {
  play_ticks(edit crossing, route.tick_by_tick(moves))
}

pub fn play_ticks(edit crossing: Crossing, ticks: [Held]) {
  for held in ticks { crossing.tick(held) }
}

pub fn played_in(street: Street, moves: Str) -> Crossing {
  var crossing = Crossing(street)
  play(edit crossing, moves)
  crossing
}

// A kept sign, with its ladder and its can moved by so many meters.
pub fn shifted(sign: KeptSign, right: F64, up: F64) -> KeptSign {
  by = point(right, up)
  ladder = Ladder.through(sign.ladder.at(0.0) + by, 0.0, sign.ladder.direction())
    else panic("no direction")
  KeptSign { ..sign, ladder, can: Can { ..sign.can, place: sign.can.place + by } }
}
