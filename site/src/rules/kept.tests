import ../helpers/playing { play, shifted }
import ../town/referee { play_checked }
import ../town/town
import ./crossing { Crossing }
import ./solid { block }
import ./street { Street }
import ./trail { Drop }

// The Rooftops, with Hats and Pianos painted, and one retry.
fn left_on_roofs() -> Crossing {
  var crossing = Crossing(roofs)
  for job in town.places[3].jobs[..2] { play(edit crossing, job.route) }
  crossing.retry()
  crossing
}

const roofs: Street = town.places[3].street()

fn two_signs() -> Kept { left_on_roofs().kept() else panic("nothing is kept") }

test "a crossing that's stored and resumed is the same crossing" {
  read_back = Kept.from_text(two_signs().to_text()) else panic("it's unreadable")
  expect Crossing.resumed(read_back, roofs) == left_on_roofs()
}

test "a change to any character is noticed, and so is a missing end" (place: u16, shift: u8) {
  text = two_signs().to_text()
  at = Int(place) % text.size
  other = Char(u8(32 + (Int(text[at]) - 32 + 1 + Int(shift) % 94) % 95))
  expect Kept.from_text("{text[..at]}{other}{text[at + 1..]}") is none
  expect Kept.from_text(text[..at]) is none
}

test "a ladder of the wrong length, or a painter off its rungs, isn't read" {
  body = json.encode(two_signs())
  (real, wrong) = each((`"foot":{"x":`, `"foot":{"x":1`), (`"along":`, `"along":1`))
  expect body.contains(real) and Kept.from_text(sealed(body.replace(real, wrong))) is none
}

test "a crossing is refused if any one of its signs couldn't have been painted so" {
  var altered = two_signs()
  at = each(0, 1)
  edit sign = altered.signs[at]
  match each(0..10) {
    0 => sign = shifted(sign, 0.0, -0.3)   // It's inside the roof.
    1 => sign = shifted(sign, 0.0, -0.05)  // Only its rails are.
    2 => sign = shifted(sign, 0.0, 0.2)    // It's in the air.
    3 => sign.index = 2
    4 => sign.index = Size(each(3, 4, 1000))
    5 => sign = two_signs().signs[1 - at]
    6 => sign.can.place.x = each(1e300, F64.nan())
    7 => sign.can.velocity.y = each(1e300, F64.nan())
    8 => sign.trail.strokes.push([])
    else => sign.trail.strokes.push([Drop { x: 0, y: 0 }])
  }

  expect Crossing.resumed(altered, roofs) is none
}

test "a crossing is refused if it has no signs, or a count that play could overflow" {
  real = two_signs()
  altered = each(
    Kept { ..real, signs: [] },
    Kept { ..real, ticks: Size.largest() },
    Kept { ..real, retries: Int.max_value() },
    Kept { ..real, retries: -1 },
  )
  expect Crossing.resumed(altered, roofs) is none
}

test "a crossing is refused if its street has changed under it" {
  changed = each(
    Street { ..roofs, solids: roofs.solids + [block(11.0, 11.5, 0.0, 12.0, :brick)] },
    Street { ..roofs, signs: roofs.signs[..2] },
    town.places[0].street(),
  )
  expect Crossing.resumed(two_signs(), changed) is none
}

test "whatever is resumed can be played by the rules" (right: i8, up: i8, along: u8) {
  var altered = two_signs()
  altered.signs[1] = shifted(altered.signs[1], F64(right) / 100.0, F64(up) / 20_000.0)
  altered.signs[1].painter = Painter.standing(4.75 - F64(along) / 100.0) else panic("no rung")
  var crossing = Crossing.resumed(altered, roofs) else return
  play_checked(edit crossing, "up+right 0.3")
  crossing.back_a_sign()
  play_checked(edit crossing, "up+right 0.1")
}
