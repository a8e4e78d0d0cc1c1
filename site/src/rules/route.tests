import ../helpers/playing { play, played_in }
import ../town/town
import ./kept { Kept }

// Market Row as far as Bakery.
const two_shops: Street = Street {
  ..town.places[0].street(),
  signs: town.places[0].street().signs[..2],
}

fn reloaded(crossing: Crossing) -> Crossing {
  text = crossing.kept()?.to_text() else return Crossing(crossing.street.value)
  Crossing.resumed(Kept.from_text(text) else panic("it's unreadable"), crossing.street.value)
    else panic("it's refused")
}

fn plain_way() -> Route {
  crossing = played_in(two_shops, "rest 3, right 1.8, up 1.4, rest 1, right 2.7, up 2")
  expect crossing.route().ticks() == crossing.ticks
  crossing.route()
}

test "a route begins at the first press, and has a leg that ends at each sign" {
  [first, second] = plain_way().legs else panic("not two legs")
  expect first.presses[0] == presses("right 1.8")[0]
    and (F64(first.ticks()) / 240.0).is_near(2.9, 0.05)
  expect second.presses[1..3] == presses("rest 1, right 2.7") and not second.is_afresh
  expect plain_way().crosses(two_shops)
}

test "a route leaves out what was retried or taken back, and outlasts a reload" {
  var crossing = Crossing(two_shops)
  play(edit crossing, "left 1, right 2.8, up 2")
  expect crossing.painted == [0]
  crossing.back_a_sign()
  play(edit crossing, "right 1.8, up 1.4, rest 1, down 3.5")
  crossing.retry()
  crossing = reloaded(crossing)
  play(edit crossing, "rest 2, up 0.5, right 2.7, up 2")

  [first, second] = crossing.route().legs else panic("not two legs")
  expect first == plain_way().legs[0] and second.presses[..2] == presses("up 0.5, right 2.7")
  expect crossing.route().crosses(two_shops)
}

test "a route doesn't cross if it stops short, has a move to spare, or misses a sign" {
  var altered = plain_way(), street = two_shops
  match each(0..5) {
    0 => altered.legs[1].presses[3].ticks -= 1
    1 => altered.legs[1].presses[3].ticks += 1
    2 => altered.legs[0].presses.insert(0, presses("rest 1")[0])
    3 => altered.legs = []
    else => street.signs.insert(0, town.places[3].street().signs[0])
  }

  expect not altered.crosses(street)
}

test "a route of five minutes counts, and one a tick longer doesn't" {
  set_time_limit(120s)
  over = each(0, 1)
  var slow = plain_way()
  dawdle = Press { held: Held { up: true, down: true }, ticks: u32(72_000 - slow.ticks() + over) }
  slow.legs[0].presses.insert(0, dawdle)
  expect slow.crosses(two_shops) == (over == 0)
}

// Rope is painted as he climbs toward a head that has tipped down. If he holds on he keeps going
// that way, but after a retry the same key takes him toward the foot.
test "a route knows a climb that carried on past a sign from one that was begun again" {
  canal = town.places[2]
  street = Street { ..canal.street(), signs: canal.street().signs[..3] }
  var crossing = Crossing(street)
  for held in tick_by_tick("{canal.jobs[0].route}, {canal.jobs[1].route}") {
    if crossing.painted.size < 2 { crossing.tick(held) }
  }

  var replayed = crossing.route().played(street)
  is_afresh = each(false, true)
  if is_afresh { crossing.retry() }
  play(edit crossing, "up 0.3")
  expect (crossing.pose.painter.climb?.toward == :foot) == is_afresh

  replayed.follow(Leg { presses: presses("up 0.3"), is_afresh })
  expect replayed.pose == crossing.pose
}

type Step = hold(Held, u8) | onward | retry | back | reload

test "whatever he does, his route leads to just his checkpoint" (steps: [Step; 8]) {
  here = town.places[0]
  var crossing = Crossing(here.street())
  play(edit crossing, here.jobs[0].route)
  for step in steps {
    match step {
      :hold(held, time) => for _ in 0..Int(time) * 2 { crossing.tick(held) }
      :onward => play(edit crossing, "up 0.5, {here.jobs[crossing.next_sign()].route}")
      :retry => crossing.retry()
      :back => crossing.back_a_sign()
      :reload => crossing = reloaded(crossing)
    }
  }

  again = crossing.route().played(here.street())
  expect again.checkpoints == crossing.checkpoints and again.ticks == crossing.route().ticks()
}
