import test_tabs { BrowserTab, becomes_true, css, open_tab, wait }
import ../built/plan { Draft }
import ../built/samples { crossed, pear_lane, plain_way, planned }
import ../helpers/drawn { drawn_ends, is_near }
import ../helpers/screens {
  check_fit, is_clear_of, is_on_screen, middle, open_on_phone, phones, tap_at,
}
import ../helpers/stored { store_own }
import ../helpers/tabs { choose_street, follow }
import ../rules/space { point }
import ../town/town

with test_tabs

fn lit(tab: BrowserTab) -> List<Str> {
  ["Lean left", "Lean right", "Climb down", "Climb up"].filter(
    label => tab.attribute(label, "aria-pressed") == "true"
  )
}

test "holding a button tips the ladder, and letting go anywhere releases it" {
  tab = open_tab("/")
  tab.point_at("Lean right", 10.0, 10.0)
  tab.pointer_down()
  wait(2s)
  expect lit(tab) == ["Lean right"] and is_near(drawn_ends(tab).1, point(4.64, 2.01), 0.03)

  tab.point_at(css(".plate"), 5.0, 5.0)
  tab.pointer_up()
  expect lit(tab).is_empty()
}

test "two thumbs hold two buttons, and a canceled touch holds none" {
  tab = open_on_phone(390, 800)
  tab.finger_down("Lean right", 10.0, 10.0, finger: 1)
  tab.finger_down("Climb up", 10.0, 10.0, finger: 2)
  expect lit(tab) == ["Lean right", "Climb up"]
  tab.finger_up(finger: 1)
  expect lit(tab) == ["Climb up"]
  tab.cancel_touch()
  expect lit(tab).is_empty()
}

// Plays Market Row up to the very frame in which its last sign is painted.
fn finish_first_street(tab: BrowserTab) {
  tab.set_frame_rate(20)
  for job in town.places[0].jobs[..3] { follow(tab, job.route) }
  follow(tab, "right 2.6, up 2, rest 0.7, right 2.6, up 2, rest 1, right 2.7")
  tab.key_down("up")
  expect becomes_true(3s, () => tab.count(css(".finish")) == 1)
  tab.key_up("up")
}

test "a tap that was meant for the pad doesn't leave the street as it's finished" {
  set_time_limit(120s)
  tab = open_on_phone(844, 390)
  key = tab.bounding_box("Climb down")
  finish_first_street(tab)
  wait(200ms)
  tap_at(tab, point(middle(key).x, key.y + key.height - 10.0))
  expect tab.texts(css("h1")) == ["Market Row"]
}

// Without its animation, the card is in its final place from the start.
test "none of the finish card's buttons takes a tap at first, but they soon do" {
  set_time_limit(120s)
  tab = open_on_phone(390, 800)
  tab.set_reduced_motion(true)
  finish_first_street(tab)
  buttons = tab.bounding_boxes(css(".finish button"))
  wait(700ms)
  for box in buttons { tap_at(tab, middle(box)) }

  expect tab.texts(css("h1, .progress")) == ["Market Row", "4 of 4 signs"]

  wait(500ms)
  tab.tap("On to Fish Street")
  expect tab.texts(css("h1")) == ["Fish Street"]
}

test "a control stays held until both of its keys are up" {
  tab = open_tab("/")
  tab.key_down("left")
  tab.key_down("a")
  tab.key_up("left")
  expect lit(tab) == ["Lean left"]
  tab.key_up("a")
  expect lit(tab).is_empty()
}

test "on a phone, either way up, the panels fit and don't cover each other or the painter" {
  set_time_limit(120s)
  tab = open_on_phone(360, 700)
  tab.click("Town")
  tab.click(town.places[each(0..town.places.size)].name)
  check_every_phone(tab, "{panels}, .painter")
}

const panels = ".plate, .tools, .gauges, .advice, .pair"

fn check_every_phone(tab: BrowserTab, selector: Str) {
  for (width, height) in phones {
    tab.resize(width, height)
    check_fit(tab, selector)
    expect not tab.overflows_horizontally(css(".gauge, .advice"))
  }
}

test "on any phone, a finger can go back a sign" {
  set_time_limit(120s)
  tab = open_on_phone(360, 700)
  tab.set_frame_rate(10)
  for (width, height) in phones {
    tab.resize(width, height)
    follow(tab, town.places[0].jobs[0].route)
    expect tab.texts(css(".progress")) == ["1 of 4 signs"]
    button = tab.bounding_box("Back a sign")
    expect button.width >= 32.0 and button.height >= 32.0
    tap_at(tab, middle(button))
    expect tab.texts(css(".progress")) == ["0 of 4 signs"]
  }
}

// The way to Laundry has the longest hint in town.
test "on any phone, the panels still fit when he has signs painted and seems stuck" {
  set_time_limit(120s)
  tab = open_on_phone(360, 700)
  tab.set_frame_rate(10)
  tab.click("Town")
  tab.click("The Rooftops")
  for job in town.places[3].jobs[..2] { follow(tab, job.route) }
  wait(11s)
  expect tab.has_text(css(".advice"), "Slate won't") and tab.has_text(css(".advice"), "Stuck?")
  check_every_phone(tab, panels)
}

test "on a small phone on its side, the hint doesn't hide the ladder" {
  tab = open_on_phone(640, 360)
  tab.click("Town")
  tab.click("Tanners' Canal")
  expect is_clear_of(tab, ".advice", ".ladder")
}

test "on any phone, the finish card leaves the street's curves in view" {
  set_time_limit(120s)
  tab = open_on_phone(360, 700)
  tab.set_reduced_motion(true)
  finish_first_street(tab)
  wait(3s)
  for (width, height) in phones {
    tab.resize(width, height)
    expect is_on_screen(tab, ".curve") and is_clear_of(tab, ".finish", ".curve")
  }
}

test "on any phone, a built street's panels and its finish card fit, with the longest of names" {
  set_time_limit(120s)
  name = "W".repeat(20)
  tab = open_on_phone(360, 700)
  tab.set_reduced_motion(true)
  tab.set_frame_rate(10)
  store_own(tab, 1, crossed(planned(Draft { ..pear_lane().draft, name }), plain_way))
  choose_street(tab, name)
  check_every_phone(tab, "{panels}, .painter")

  follow(tab, "{plain_way}, rest 3")
  for (width, height) in phones {
    tab.resize(width, height)
    expect not tab.overflows_horizontally(css(".finish"))
    expect is_clear_of(tab, ".finish", ".curve, .plate, .tools")
  }
}
