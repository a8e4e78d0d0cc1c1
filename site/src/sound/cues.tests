import ../rules/route
import ../town/town

fn heard(place_index: Size, moves: Str) -> List<Cue> {
  street = town.places[place_index].street()
  var crossing = Crossing(street)
  var cues = List<Cue>()
  for held in route.tick_by_tick(moves) {
    before = Instant.of(crossing)
    crossing.tick(held)
    if between(before, Instant.of(crossing)) is some(cue) { cues.push(cue) }
  }

  cues
}

test "a climb taps every other rung" { expect heard(0, "up 0.8, rest 1") == [:rung, :rung, :rung] }

test "the ladder knocks as it lands, and a sign chimes once" {
  expect heard(0, "right 1").is_empty() and heard(0, "right 2").last() == Cue.knock
  expect heard(0, "right 2, up 1, rest 3").count(cue => cue == :sign) == 1
}

test "a skid is heard as it begins, and a fall as it ends" {
  expect heard(1, "up 0.45").last() == Cue.skid
  expect heard(1, "down 1, right 9").last() == Cue.fall
}
