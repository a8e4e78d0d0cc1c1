import test_tabs { BrowserTab, css, role, wait }
import ../built/plan { Board, Draft }
import ../built/samples { block, changed, crates, pear_lane, stall }
import ../helpers/building { open_workshop }
import ../helpers/drawn { numbers }
import ../helpers/screens { open_on_phone }
import ../helpers/stored { stored_plans }

with test_tabs

const picture = css("#picture")

// In meters, with y up.
fn point_to(tab: BrowserTab, x: F64, y: F64) { tab.point_at(picture, x * 100.0, y * -100.0) }

fn drag(tab: BrowserTab, path: [(F64, F64)]) {
  point_to(tab, path[0].0, path[0].1)
  tab.pointer_down()
  for (x, y) in path[1..] { point_to(tab, x, y) }
  tab.pointer_up()
}

test "a drag moves a piece, a handle resizes it, and each is one step to undo" {
  tab = open_workshop(pear_lane())
  drag(tab, [(9.0, 0.5), (5.0, 0.5), (8.0, 6.0), (10.0, -1.0)])
  moved = changed(pear_lane(), :piece(crates), :piece(block(:crates, 96, 120, 0, 12)))
  expect stored_plans(tab) == [moved]

  drag(tab, [(10.8, 1.85), (11.5, 2.5), (11.0, 2.85)])
  drag(tab, [(8.95, 1.1), (7.95, 3.0)])
  expect stored_plans(tab)[0].draft.pieces == [stall, block(:crates, 86, 120, 0, 22)]
  for _ in 0..2 { tab.click("Undo") }
  expect stored_plans(tab) == [moved]
  tab.click("Undo")
  expect stored_plans(tab) == [pear_lane()] and tab.is_disabled("Undo")
}

test "a drag that breaks a limit says so, and changes nothing" {
  tab = open_workshop(pear_lane())
  point_to(tab, 9.0, 0.5)
  tab.pointer_down()
  point_to(tab, 6.0, 0.5)
  expect tab.count(css(".selection.refused")) == 1
  tab.pointer_up()
  expect tab.texts(role(:alert)) == ["Pieces may touch, but not overlap."]
  expect stored_plans(tab) == [pear_lane()] and tab.is_disabled("Undo")
}

test "a number that's half typed goes to its own piece, though another is clicked" {
  tab = open_workshop(pear_lane())
  drag(tab, [(9.0, 0.5)])
  tab.type("Height (m)", "2")
  drag(tab, [(4.0, 0.5)])
  expect stored_plans(tab)[0].draft.pieces == [stall, block(:crates, 86, 110, 0, 20)]
  expect tab.value("From (m)") == "3.0"
}

test "the picture pans by a drag of the sky, the wheel, its slider and the arrow keys" {
  tab = open_workshop(pear_lane())
  left = numbers(tab, "#picture", "viewBox")[0]
  match each(0..4) {
    0 => drag(tab, [(9.0, 9.0), (6.0, 9.0)])
    1 => tab.scroll_by(picture, 0.0, 141.0)
    2 => tab.type("Pan along the street", "8")
    else => for _ in 0..3 { tab.press("right") }
  }

  expect numbers(tab, "#picture", "viewBox")[0].is_near(left + 300.0, 5.0)
  expect stored_plans(tab) == [pear_lane()]
}

fn tab_to(tab: BrowserTab, target: Str) {
  for _ in 0..20 {
    if tab.is_focused(target) { return }
    tab.press("tab")
  }

  expect tab.is_focused(target)
}

fn enter(tab: BrowserTab, field: Str, text: Str) {
  tab_to(tab, field)
  tab.type(field, text)
  tab.press("enter")
}

fn add_by_keys(tab: BrowserTab, position: Int) {
  while not tab.is_focused("Add") { tab.press("shift+tab") }
  tab.press("enter")
  for _ in 0..position { tab.press("down") }
  tab.press("enter")
}

test "Pear Lane can be built by the keyboard alone" {
  set_time_limit(120s)
  tab = open_on_phone(1280, 800)
  tab.press("m")
  while not tab.is_focused("Build a street") { tab.press("shift+tab") }
  tab.press("enter")
  enter(tab, "Name", "Pear Lane")
  tab_to(tab, "Selected")
  tab.press("down")
  enter(tab, "Along (m)", "9.8")
  enter(tab, "Words", "Plums")
  add_by_keys(tab, 0)
  enter(tab, "Along (m)", "4.6")
  enter(tab, "Words", "Pears")
  add_by_keys(tab, 2)
  enter(tab, "From (m)", "8.5")
  tab.press("up")
  add_by_keys(tab, 1)
  enter(tab, "From (m)", "3.1")
  while not tab.is_focused(picture) { tab.press("shift+tab") }
  tab.press("left")
  add_by_keys(tab, 4)
  tab_to(tab, picture)
  tab.press("delete")
  expect stored_plans(tab) == [pear_lane()]
}

fn slide(tab: BrowserTab, from: (F64, F64), to: (F64, F64)) {
  tab.finger_down(picture, from.0 * 100.0, from.1 * -100.0)
  tab.finger_move(picture, to.0 * 100.0, to.1 * -100.0)
  expect is_in_view(tab)
  tab.finger_up()
}

// The selected thing is in the picture, and no panel covers it.
fn is_in_view(tab: BrowserTab) -> Bool {
  (frame, box) = (tab.bounding_box(picture), tab.bounding_box(css(".selection path:first-child")))
  (x, y) = (box.x + box.width / 2.0, box.y + box.height / 2.0)
  frame.x <= x <= frame.x + frame.width
    and frame.y <= y <= frame.y + frame.height
    and tab.bounding_boxes(css(".bar, .inspector, .refusal")).all(panel => not panel.overlaps(box))
}

fn add_by_finger(tab: BrowserTab, what: Str) {
  tab.tap("Add")
  tab.tap(role(:menuitem, what))
  expect is_in_view(tab)
}

fn open_small_workshop() -> BrowserTab {
  (width, height) = each((360, 640), (568, 320))
  tab = open_on_phone(width, height)
  tab.tap("Town")
  tab.tap("Build a street")
  tab
}

test "Pear Lane can be built by a finger alone on a small phone, with each thing in view" {
  set_time_limit(120s)
  tab = open_small_workshop()
  tab.type("Name", "Pear Lane")
  slide(tab, (4.6, 3.8), (9.8, 3.8))
  tab.type("Words", "Plums")
  add_by_finger(tab, "Sign")
  for _ in 0..4 { tab.tap("Along: 0.1 m less") }
  tab.type("Words", "Pears")
  add_by_finger(tab, "Crates")
  slide(tab, (5.0, 0.6), (9.8, 0.0))
  add_by_finger(tab, "Stall")
  slide(tab, (5.0, 0.6), (5.0, 6.6))
  slide(tab, (5.0, 6.6), (4.6, 0.0))
  add_by_finger(tab, "Stretch of ice")
  tab.tap("Remove")
  expect stored_plans(tab) == [pear_lane()]
    and not tab.overflows_horizontally(css(".bar, .inspector"))
}

test "a thing stays in view as it's held at the edge, or sent far away by a number" {
  set_time_limit(120s)
  tab = open_small_workshop()
  add_by_finger(tab, "Crates")
  tab.finger_down(picture, 500.0, -60.0)
  tab.finger_move(picture, 1340.0, -60.0)
  wait(2s)
  expect is_in_view(tab)
  tab.finger_up()
  expect stored_plans(tab)[0].draft.pieces[0].left > 250 and is_in_view(tab)

  tab.type("From (m)", "57.6")
  tab.press("enter")
  expect is_in_view(tab)
}

test "a second finger, or a touch that's canceled, puts the thing back" {
  tab = open_on_phone(360, 640)
  tab.tap("Town")
  tab.tap("Build a street")
  tab.finger_down(picture, 460.0, -380.0)
  tab.finger_move(picture, 900.0, -380.0)
  if each(true, false) {
    tab.cancel_touch()
  } else {
    tab.finger_down(picture, 300.0, -900.0, finger: 2)
    tab.finger_move(picture, 800.0, -380.0)
    for finger in 1..=2 { tab.finger_up(finger: finger) }
  }

  expect stored_plans(tab) == [Plan.blank()] and tab.count(css(".selection.refused")) == 0
}
