// The questions that come before anything is lost.
import test_tabs { BrowserTab, css, role, wait }
import ./built/piece { Piece }
import ./built/plan { Plan }
import ./built/samples { changed, crossed, fig_lane, one_more_jump, plain_way, played }
import ./helpers/building {
  edit_at_plums, the_barrels, the_pears, the_plums, the_stall, warning_shown,
}
import ./helpers/drawn { map_notes }
import ./helpers/screens { desktop, is_on_screen, middle, open_on_phone, phones, tap_at }
import ./helpers/stored { store_crossing, store_own, stored_plans }
import ./helpers/tabs { choose_street, is_asking }
import ./rules/space { Point, point }

with test_tabs

const all_there: List<Text> = ["3 of 3 signs in 0:13", "Time to beat: 0:13", "2 of 3 signs so far"]

// The street has a record, a route and two painted signs.
fn open_with_much_to_lose(design: Plan) -> BrowserTab {
  tab = open_on_phone(667, 375)
  tab.set_reduced_motion(true)
  tab.set_frame_rate(10)
  store_own(tab, 1, crossed(design, "{plain_way}, {one_more_jump}"))
  store_crossing(tab, 1, played(design, plain_way))
  choose_street(tab, "Fig Lane")
  tab
}

fn decline(tab: BrowserTab) {
  if is_asking(tab) { tab.press("escape") }
}

test "tapping on at a nudge button loses nothing, but one tap on the yes makes the change" {
  set_time_limit(120s)
  tab = open_with_much_to_lose(fig_lane())
  tab.tap("Edit")
  tab.type("Selected", the_stall)
  spot = middle(tab.bounding_box("Bottom: 0.1 m more"))
  for (taps, gap) in [(2, 600ms), (10, 250ms), (10, 2s)] {
    for _ in 0..taps {
      tap_at(tab, spot)
      wait(gap)
    }

    decline(tab)
    expect map_notes(tab)[5] == all_there and stored_plans(tab) == [fig_lane()]
  }

  tap_at(tab, spot)
  wait(600ms)
  tap_at(tab, middle(tab.bounding_box("Yes, change it")))
  expect tab.value("Bottom (m)") == "0.1" and map_notes(tab)[5] == ["Not crossed yet"]
}

// In pixels. A finger doesn't come down twice in just the same place.
const finger_room = 30.0

// A question is open, and all of its yes is on the screen and well away from the spot.
fn check_yes_is_clear_of(tab: BrowserTab, spot: Point) {
  yes = tab.bounding_box(css(".confirm .danger"))
  (low, high) = (point(yes.x, yes.y), point(yes.x + yes.width, yes.y + yes.height))
  expect is_on_screen(tab, ".confirm .danger")
  expect (spot.max(low).min(high) - spot).length() >= finger_room
}

// Stet drops a tap on a button that has only just appeared.
fn tap_and_check(tab: BrowserTab, spot: Point) {
  wait(600ms)
  tap_at(tab, spot)
  check_yes_is_clear_of(tab, spot)
}

fn check_button(tab: BrowserTab, target: Str) {
  tab.focus(target)
  tap_and_check(tab, middle(tab.bounding_box(target)))
  decline(tab)
}

test "on any screen, no button raises a question whose yes is near the finger" {
  set_time_limit(120s)
  tab = open_with_much_to_lose(fig_lane())
  (width, height) = each(phones + [desktop])
  tab.resize(width, height)
  check_button(tab, "Start over")

  tab.tap("Edit")
  tab.type("Selected", the_stall)
  check_button(tab, "Remove")
  for measure in ["From", "Width", "Height"] {
    for way in ["less", "more"] { check_button(tab, "{measure}: 0.1 m {way}") }
  }

  check_button(tab, "Bottom: 0.1 m more")
  tab.type("Selected", the_pears)
  for measure in ["Along", "Up"] {
    for way in ["less", "more"] { check_button(tab, "{measure}: 0.1 m {way}") }
  }

  for item in ["Sign", "Wall", "Stretch of ice"] {
    tab.tap("Add")
    tap_and_check(tab, middle(tab.bounding_box(role(:menuitem, item))))
    decline(tab)
  }

  tab.tap("Town")
  check_button(tab, "Delete Fig Lane")
  tab.tap("Close")
  expect map_notes(tab)[5] == all_there
}

// A number is taken when he taps elsewhere, so any spot can raise a question.
test "wherever a tap or the end of a drag raises a question, its yes is somewhere else" {
  set_time_limit(120s)
  tab = open_with_much_to_lose(fig_lane())
  (width, height) = each((320, 400), (360, 640), (667, 375), desktop)
  tab.resize(width, height)
  tab.tap("Edit")
  frame = tab.bounding_box(css("#picture"))
  for across in [0.1, 0.4, 0.49, 0.51, 0.6, 0.7, 0.9] {
    for down in [0.3, 0.55] {
      tab.type("Selected", the_stall)
      tab.type("Bottom (m)", "1")
      spot = point(frame.x + frame.width * across, frame.y + frame.height * down)
      wait(600ms)

      // The question opens as the finger goes down, so even this tap can land on an answer.
      tab.finger_down(css("#game"), spot.x, spot.y)
      check_yes_is_clear_of(tab, spot)
      tab.finger_up()
      decline(tab)
    }
  }

  // These are in centimeters, with y down.
  for x in [1400.0, 1800.0, 2000.0] {
    tab.type("Selected", the_barrels)
    tab.type("Pan along the street", "16")
    tab.finger_down(css("#picture"), 1420.0, -60.0)
    tab.finger_move(css("#picture"), x, -300.0)
    barrels = tab.bounding_box(css(".selection > :first-child"))
    tab.finger_up()
    check_yes_is_clear_of(tab, point(barrels.x + barrels.width / 4.0, middle(barrels).y))
    decline(tab)
  }

  expect map_notes(tab)[5] == all_there
}

// On this screen, the list has an end in each half.
test "a question that's raised from the list of shapes has its yes somewhere else" {
  set_time_limit(120s)
  slope = Piece { kind: :tiles, form: :rising, left: 300, right: 320, top: 10 }
  tab = open_with_much_to_lose(changed(fig_lane(), none, :piece(slope)))
  tab.resize(480, 320)
  tab.tap("Edit")
  tab.type("Selected", "Slope of tiles, 30.0 to 32.0 m")
  field = tab.bounding_box("Shape")
  tap_at(tab, point(field.x + 10.0, middle(field).y))
  falls = tab.bounding_box(css("option", text: "Falls"))
  tap_and_check(tab, point(falls.x + falls.width - 10.0, middle(falls).y))
}

test "a question that a yes raises has its own yes somewhere else" {
  set_time_limit(120s)
  tab = open_with_much_to_lose(fig_lane())
  tab.tap("Edit")
  tab.type("Selected", the_stall)
  tab.tap("Remove")

  // Another tab goes back a sign, so the change would now cost something else.
  store_crossing(tab, 1, played(fig_lane(), "right 1.8, up 1.4"))
  tap_and_check(tab, middle(tab.bounding_box("Yes, change it")))
  expect tab.has_text(css(".confirm"), "1 sign would go blank")
}

test "Enter answers no to a question that a key raised" {
  tab = edit_at_plums()
  tab.type("Selected", the_plums)
  tab.press_in(css("#picture"), "delete")
  expect warning_shown(tab) == "1 sign would go blank."
  wait(1s)
  tab.press("enter")
  expect not is_asking(tab) and stored_plans(tab) == [fig_lane()]
  expect map_notes(tab)[5] == ["Not crossed yet", "2 of 3 signs so far"]
}

test "a double tap on Try it costs no sign, though Back a sign takes its place" {
  set_time_limit(120s)
  tab = open_with_much_to_lose(fig_lane())
  tab.resize(390, 844)
  tab.tap("Edit")
  wait(1s)
  try_it = tab.bounding_box("Try it")
  tap_at(tab, middle(try_it))
  wait(300ms)
  expect tab.bounding_box("Back a sign").overlaps(try_it)
  tap_at(tab, middle(try_it))
  expect map_notes(tab)[5] == all_there
}
