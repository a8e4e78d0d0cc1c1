import ../helpers/playing { play_ticks }
import ../rules/painter { Held }
import ../rules/route { Leg, Press }
import ./piece { Piece }
import ./plan { Board }
import ./samples {
  block, crates, crossed, pear_lane, pears, plain_way, played, plums, quick_way, stall,
}

fn dare_of(design: Plan, moves: Str) -> Dare {
  Dare.checked(design, played(design, moves).route()) else panic("it doesn't cross")
}

// A well-formed code, whatever it holds.
pub fn forged(street: Draft, way: Route) -> Text { Letter { street, route: way }.to_code() }

test "a link gives back its street and its route" {
  dare = dare_of(pear_lane(), plain_way)
  expect Dare.from_code(dare.to_code()) == dare
}

// They're of Tile Hill as far as Hats, without and with ice at its far end.
test "links from before the cobbles were cut from one length still open" {
  code = each(
    "gltyBI2EbC3fMNNxpcBJVGlsZSBIaWxsoQaNJVA7BlUsex-HOv4AwNyhGEUQwGhOGDXAEP2hA4ut-LI99hhMF0RIYXRzgUEvoQK2GiJ6AaQC230PoBjYCRngAQgY8AAZAwIJLqCOEQ",
    "gltyBI2EbC3fMNNxpcBJVGlsZSBIaWxsogaNJVA7BlUsex-HOv4AwNyhGEUQwGhOGDUAwGCKGU4CAMAADRkmAsAQ_aEDi634sj32GEwXREhhdHOBQS-hArYaInoBpALbfQ-gGNgJGeABCBjwABkDAgmugVgQ",
  )
  expect Dare.from_code(code).route == played(samples.tile_hill(), samples.up_the_hill).route()
}

test "a change to any character of a link is noticed, and so is a missing end" {
  code = dare_of(pear_lane(), plain_way).to_code()
  for at in 0..code.size {
    other = if code[at] == 'A' { "B" } else { "A" }
    expect Dare.from_code("{code[..at]}{other}{code[at + 1..]}") fails Refusal.damaged
    expect Dare.from_code(code[..at]) fails Refusal.damaged
  }
}

test "a well-formed link is refused if it breaks a limit, or its moves don't paint every sign" {
  (lane, plain) = (pear_lane().draft, dare_of(pear_lane(), plain_way).route)
  endless = Leg { presses: List.filled(99, Press { held: Held {}, ticks: u32.max_value() }) }
  (code, refusal) = match each(0..5) {
    0 => (
      forged(lane, Route { legs: [Leg { presses: route.presses("right 1.8") }] }),
      Refusal.does_not_cross,
    )
    1 => (
      forged(Draft { ..lane, signs: [pears, Board { ..plums, y: 120 }] }, plain),
      Refusal.does_not_cross,
    )
    2 => (
      forged(Draft { ..lane, pieces: [block(:wall, -5, 5, 0, 20)] }, plain),
      Refusal.breaks_a_limit(:too_far_along),
    )
    3 => (forged(Draft { ..lane, signs: [] }, Route { legs: [] }), Refusal.breaks_a_limit(:no_sign))
    else => (forged(lane, Route { legs: [endless, endless] }), Refusal.too_slow)
  }

  _ = Dare.from_code(code) catch found {
    expect found == refusal
    return
  }

  panic("it was accepted")
}

type Slight = Int where -2 <= it <= 2

test "a link that's been meddled with is refused, or else still crosses in its time" (
  shift: Slight,
  at: u8,
  longer: Slight,
) {
  var way = dare_of(pear_lane(), plain_way).route
  way.legs[1].presses[Int(at) % 4].ticks = u32(Int(way.legs[1].presses[Int(at) % 4].ticks) + longer)
  street = Draft { ..pear_lane().draft, pieces: [stall, Piece { ..crates, right: 110 + shift }] }
  dare = Dare.from_code(forged(street, way)) catch _ { return }

  var crossing = played(dare.plan, "rest 0")
  play_ticks(edit crossing, dare.route.legs.flat_map(leg => leg.tick_by_tick()))
  expect crossing.painted == [0, 1] and crossing.ticks == dare.route.ticks()
}

// Each press is followed by a rest, and each sign cuts one in two.
test "ten pieces, four signs and fifty key presses fit in a link, with the longest of words" {
  street = Draft {
    name: "🍐".repeat(20),
    weather: :afternoon,
    pieces: List.filled(10, block(:barrels, 580, 600, 100, 120)),
    signs: List.filled(4, Board { x: 600, y: 120, words: "🍐".repeat(12) }),
  }

  press = Press { held: Held { up: true, down: true, left: true, right: true }, ticks: 690 }
  way = Route { legs: List.filled(4, Leg { presses: List.filled(26, press), is_afresh: true }) }

  // That leaves 400 for the site's address.
  expect forged(street, way).size <= 1600
}

test "taking up a link keeps the record and the quicker route" {
  (plain, quick) = (dare_of(pear_lane(), plain_way), dare_of(pear_lane(), quick_way))
  had = crossed(pear_lane(), plain_way)
  expect plain.taken_up(none) == Own { plan: pear_lane(), route: plain.route }
  expect quick.taken_up(had) == Own { ..had, route: quick.route }
  expect plain.taken_up(quick.taken_up(had)) == quick.taken_up(had)

  tie = dare_of(pear_lane(), plain_way.replace("rest 1", "up+down 1"))
  expect tie.taken_up(had) == had
}
