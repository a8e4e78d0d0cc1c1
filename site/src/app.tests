import test_tabs { BrowserTab, css, open_tab, role, wait }
import ./helpers/drawn { drawn_curve, drawn_ends, drawn_pose, is_near, numbers }
import ./helpers/tabs { cross, follow, hold, open_quietly, open_street }
import ./rules/space { point }
import ./town/town

with test_tabs

// The wall is 0.7 m to the left of the foot, and each end is 0.14 m round.
test "the ladder starts against the wall, and stays there while nothing is held" {
  tab = open_quietly()
  wait(2s)
  (foot, head) = drawn_ends(tab)
  expect foot == point(0.0, 0.14) and is_near(head, point(-0.56, 5.109), 0.002)
}

// The stall's corner is at (3, 1.2), which a ladder 0.14 m thick clears at 22 degrees.
test "leaning right tips the ladder onto the stall, by an arrow or a letter" {
  tab = open_quietly()
  hold(tab, each("right", "d"), 2s)
  expect is_near(drawn_ends(tab).1, point(4.64, 2.01), 0.03)
}

test "the ladder goes as far in two seconds on a slow screen as on a fast one" {
  tab = open_quietly()
  tab.set_frame_rate(each(15, 144))
  hold(tab, "right", 2s)
  expect is_near(drawn_ends(tab).1, point(4.64, 2.01), 0.03)
}

test "leaving the tab lets go of the keys" {
  tab = open_quietly()
  tab.key_down("left")
  wait(1s)
  tab.key_up("left")
  tab.key_down("right")
  tab.hide()
  tab.show()
  wait(3s)
  expect drawn_ends(tab).1.x < 0.0 and tab.count(css(".strap")) == 0
}

test "a sign is lettered when he climbs to it, and the next one is pointed out" {
  tab = open_quietly()
  expect tab.texts(css(".sign.next")) == ["Apples"] and tab.count(css(".sign.painted")) == 0
  hold(tab, "right", 2s)
  hold(tab, "up", 1.4s)
  wait(1s)
  expect tab.texts(css(".sign.painted")) == ["Apples"]
  expect tab.texts(css(".sign.next")) == ["Bakery"]
}

test "a prop's outline is that of its solid" {
  tab = open_quietly()
  expect tab.attribute(css(".railing .edge"), "d") == "M1250 0L1270 0L1270 -155L1250 -155Z"
}

// He's 0.4 of the way up a ladder whose head is 0.56 m to the left and 4.969 m up. So the wall
// pushes with 7 * (8 * 0.28 + 72 * 0.224) / 4.969 = 25.9 N, and cobbles take 0.9 * 560 = 504 N.
test "the gauge starts at the share of the grip that's worked out by hand" {
  tab = open_quietly()
  expect tab.texts(css(".gauge strong")) == ["5%", "No grip"]
  expect tab.texts(css(".gauge .surface")) == ["Cobbles", "Smooth wall"]
  expect tab.attribute(css(".gauge.foot .needle"), "transform") == "rotate(9)"
  expect tab.attribute(css(".ring.foot .used"), "stroke-dasharray") == "5 100"
  expect tab.count(css(".ring.head")) == 0
}

// At the top rung it's 7 * (8 * 0.28 + 72 * 0.532) / 4.969 = 57.1 N.
test "the gauge rises as he climbs, and an end in the air has no reading" {
  tab = open_quietly()
  hold(tab, "up", 2s)
  expect tab.texts(css(".gauge.foot strong")) == ["11%"]
  expect tab.attribute(css(".gauge.foot svg"), "aria-valuenow") == "11"

  hold(tab, "right", 1s)
  expect tab.texts(css(".gauge.head strong, .gauge.head .surface")) == ["Free", "In the air"]
}

test "the up key is drawn on the side that it leads to" {
  tab = open_quietly()
  hold(tab, "right", 2s)
  wait(1s)
  expect numbers(tab, ".key.up", "transform")[0] > numbers(tab, ".key:not(.up)", "transform")[0]
}

test "the nameplate counts signs and seconds, and the hint moves on" {
  tab = open_quietly()
  wait(5s)
  expect tab.texts(css(".plate span")) == ["0 of 4 signs", "0:00"]
  expect tab.has_text(role(:status), "until the ladder tips")
  reach_first_sign(tab)
  expect tab.texts(css(".plate span")) == ["1 of 4 signs", "0:04"]
  expect tab.has_text(role(:status), "very last rung")
}

// He stops climbing before the ladder settles, so this ends in the pose that he paints from.
fn reach_first_sign(tab: BrowserTab) {
  hold(tab, "right", 2s)
  hold(tab, "up", 1s)
  wait(1.4s)
}

test "a retry, by its key or its button, draws just the pose in which he painted the last sign" {
  tab = open_quietly()
  expect tab.is_disabled("Retry")
  reach_first_sign(tab)
  at_sign = drawn_pose(tab)
  hold(tab, "right", 1.5s)
  expect drawn_pose(tab) != at_sign
  expect tab.attribute(css(".chalk"), "transform") == at_sign[0]

  if each(true, false) { tab.press("r") } else { tab.click("Retry") }
  expect drawn_pose(tab) == at_sign
  wait(2s)
  expect drawn_pose(tab) == at_sign and tab.texts(css(".sign.painted")) == ["Apples"]
}

test "a key that's still down at a retry doesn't set him off until it's pressed again" {
  tab = open_quietly()
  start = drawn_pose(tab)
  tab.key_down("right")
  wait(1s)
  tab.press("r")
  tab.key_repeat("right")
  wait(1s)
  expect drawn_pose(tab) == start

  tab.key_up("right")
  hold(tab, "right", 1s)
  expect drawn_pose(tab) != start
}

// A test's tab has only a US keyboard, so this makes the event by hand.
fn shortcut_at(code: Str, letter: Str) -> Shortcut? {
  var listener = shortcuts.Listener()
  shortcut_of(edit listener, KeyEvent { code, key: letter })
}

test "on a Colemak keyboard, the key that climbs down doesn't retry, though it types an R" {
  expect shortcut_at("KeyS", "r") is none
}

test "whatever letter a key types, one that moves him is no shortcut, and R, B and M can be found" {
  letter = each("r", "R", "b", "m", "p", "h", ",", "к", "ь")
  for code in ["KeyW", "KeyA", "KeyS", "KeyD"] { expect shortcut_at(code, letter) is none }

  // A key goes by its letter if that's a shortcut, and otherwise by its place.
  by_letter = shortcut_at("KeyO", letter)
  expect shortcut_at("KeyR", letter) == (by_letter else Shortcut.retry)
  expect shortcut_at("KeyB", letter) == (by_letter else Shortcut.back)
  expect shortcut_at("KeyM", letter) == (by_letter else Shortcut.map)
  expect shortcut_at("KeyO", "r") == Shortcut.retry
}

test "starting over wipes the signs and the clock" {
  tab = open_quietly()
  start = drawn_pose(tab)
  reach_first_sign(tab)
  tab.click("Start over")
  tab.click("Yes, start over")
  expect drawn_pose(tab) == start and tab.texts(css(".plate span")) == ["0 of 4 signs", "0:00"]
}

type Errand = retry | lesson | sound | hide | map_and_escape | map_and_close | map_and_same_street

fn run_errand(tab: BrowserTab, errand: Errand) {
  steps: List<Str> = match errand {
    :retry => return tab.press("r")
    :lesson => ["Show me", "My turn"]
    :sound => ["Sound", "Sound"]
    :map_and_close => ["Town", "Close"]
    :map_and_same_street => ["Town", "Market Row"]
    :map_and_escape => {
      tab.press("m")
      return tab.press("escape")
    }
    :hide => {
      tab.hide()
      return tab.show()
    }
  }

  for label in steps { tab.click(label) }
}

test "no errand takes away a painted sign" {
  tab = open_quietly()
  tab.set_frame_rate(20)
  reach_first_sign(tab)
  at_sign = drawn_pose(tab)
  run_errand(tab, Errand.all[each(0..Errand.all.size)])
  expect tab.texts(css(".sign.painted")) == ["Apples"] and drawn_pose(tab) == at_sign
}

// The can hangs 0.55 m from a hook that's 4.75 m from the foot, which barely moves as it tips.
test "the drawn curve follows the can round the foot, and a retry wipes it off" {
  tab = open_quietly()
  hold(tab, "right", 2s)
  curve = drawn_curve(tab)
  expect is_near(curve[0], point(-0.53, 4.31), 0.02) and curve.any(drop => drop.x > 4.0)
  expect curve.all(drop => 4.15 < (drop - point(0.0, 0.14)).length() < 5.35)

  tab.press("r")
  expect tab.count(css(".curve")) == 0
}

test "a retry draws the paint and the can just as they were at the last sign" {
  tab = open_quietly()
  reach_first_sign(tab)
  tab.press("r")
  (curve, can) = (drawn_curve(tab), numbers(tab, ".can", "transform"))
  expect is_near(curve[0], point(-0.53, 4.31), 0.02)
  expect is_near(curve[curve.size - 1], point(can[0], -can[1]) / 100.0, 0.13)

  follow(tab, "down 2, left 2")
  longer = drawn_curve(tab)
  expect longer.size > curve.size + 20 and longer[..curve.size] == curve

  tab.press("r")
  expect drawn_curve(tab) == curve and numbers(tab, ".can", "transform") == can
}

test "a finished street is shown whole, with all of its paint and how it went" {
  tab = open_quietly()
  tab.set_frame_rate(20)
  hold(tab, "right", 2s)
  tab.press("r")
  cross(tab, town.places[0])
  wait(4s)
  expect tab.is_visible("Market Row, without touching the ground")

  curve = drawn_curve(tab)
  [left, top, width, height] = numbers(tab, ".scene", "viewBox") else panic("an odd view box")
  expect curve[0].x < 0.0 and curve[curve.size - 1].x > 27.0
  expect curve.all(it => left < it.x * 100.0 < left + width and top < -it.y * 100.0 < top + height)

  // The route takes 33.7 s, less the last 0.4 s of its climb, and the false start took 2 s.
  var meters = 0.0
  for i in 1..curve.size { meters += (curve[i] - curve[i - 1]).length() }
  expect tab.texts(css(".finish dd")) == ["0:35", "4 of 4", "1", "{meters.to_fixed(0)} m"]

  tab.press("r")
  expect tab.is_visible("Cross it again")
  tab.click("Cross it again")
  expect tab.count(css(".curve")) == 0 and not tab.is_visible("Cross it again")
}

// The head is 2.06 m out and 4.556 m up, and wet stone takes 0.3 * 560 = 168 N. The wall's push is
// 7 * (8 * 1.03 + 72 * 0.412 * along) / 4.556, which is 122 N at the start, and 168 N at 3.41 m.
test "on wet stone the foot stays put until the gauge is full, and then it skids" {
  tab = open_street("Fish Street")
  expect tab.texts(css(".gauge.foot strong, .gauge.foot .surface")) == ["72%", "Wet stone"]

  hold(tab, "up", 400ms)
  wait(1s)
  expect tab.count(css(".gauge.foot.hard")) == 1 and drawn_ends(tab).0 == point(0.0, 0.14)

  hold(tab, "up", 200ms)
  wait(300ms)
  expect tab.texts(css(".gauge.foot strong")) == ["Slipping"] and drawn_ends(tab).0.x > 0.0
}

test "a fall stops the clock and the controls, and Enter tries again" {
  tab = open_street("Fish Street")
  start = drawn_pose(tab)
  follow(tab, "down 1, right 4")
  expect tab.is_visible("He touched the ground!") and tab.is_focused(css(".advice button"))

  // The fall is called only when the ladder is all but flat.
  expect drawn_ends(tab).1.y < 0.5 and tab.count(css(".scuff")) == 1

  (fallen, time) = (drawn_pose(tab), tab.texts(role(:timer)))
  follow(tab, "up+left 2")
  expect drawn_pose(tab) == fallen and tab.texts(role(:timer)) == time

  tab.press("enter")
  expect drawn_pose(tab) == start and not tab.is_visible("He touched the ground!")
}

test "the title hangs over the first street until he sets off" {
  tab = open_quietly()
  expect tab.has_text(css(".title:not(.raised)"), "Travel by Ladder")
  hold(tab, "up", 200ms)
  expect tab.count(css(".title.raised")) == 1
}

test "the ladder lands just the same with the sound on" {
  tab = open_tab("/")
  hold(tab, "right", 2s)
  expect is_near(drawn_ends(tab).1, point(4.64, 2.01), 0.03) and tab.browser_messages().is_empty()
}

test "turning the sound off is remembered" {
  tab = open_tab("/")
  expect tab.attribute("Sound", "aria-pressed") == "true"
  tab.click("Sound")
  tab.reload()
  expect tab.attribute("Sound", "aria-pressed") == "false"
}

test "clicking and typing at random never breaks the page" {
  set_time_limit(120s)
  tab = open_tab("/")
  tab.set_frame_rate(10)
  tab.run_random_steps(60)
}
