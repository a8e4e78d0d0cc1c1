// The gauges, the buttons and the painter, on screens down to the smallest.
import test_tabs { BrowserTab, css, wait }
import ../built/own { Own }
import ../built/plan { Board, Draft }
import ../built/samples { crossed, pear_lane, plain_way, planned }
import ../helpers/drawn { drawn_pose, plate }
import ../helpers/screens {
  are_apart, check_fit, every_screen, is_clear_of, is_within, middle, open_on_phone,
}
import ../helpers/stored { store_own }
import ../helpers/tabs { choose_street }
import ../town/town

with test_tabs

// Each gauge holds a dial that's large enough to read, and its three lines of words.
fn check_gauges(tab: BrowserTab) {
  parts = tab.bounding_boxes(css(".gauge svg, .gauge p > *"))
  expect parts.size == 8 and not tab.overflows_horizontally(css(".gauge, .gauge p"))
  for i, gauge in tab.bounding_boxes(css(".gauge")) {
    expect parts[4 * i].width >= 40.0
    expect parts[4 * i..4 * i + 4].all(part => is_within(part, gauge, slack: 0.5))
  }

  expect are_apart(parts)
}

test "on a short screen the gauges can be read, and he can climb down" {
  set_time_limit(120s)
  tab = open_on_phone(360, 511)
  tab.set_frame_rate(10)
  choose_street(tab, "Fish Street")
  for (width, height) in every_screen {
    if width > 480 or height >= 512 { continue }
    tab.resize(width, height)
    expect tab.texts(css(".gauge strong, .surface"))
      == ["72%", "Wet stone", "No grip", "Smooth wall"]
    check_gauges(tab)

    (start, spot) = (drawn_pose(tab), middle(tab.bounding_box("Climb down")))
    tab.finger_down(css("#game"), spot.x, spot.y)
    wait(2.3s)
    tab.finger_up()
    expect plate(tab)[2] == "0:02" and drawn_pose(tab) != start
    tab.click("Start over")
  }
}

// The title and the rain take no touches, so only another of these could lie over a button.
const panels = ".painter, .pair, .gauge, .advice, .plate, .tools button"

fn check_every_screen(tab: BrowserTab) {
  has_title = tab.count(css(".title")) > 0
  for (width, height) in every_screen {
    tab.resize(width, height)
    check_gauges(tab)
    check_fit(tab, panels)
    expect tab.bounding_boxes(css(".pad button")).all(key => min(key.width, key.height) >= 44.0)
    if has_title { expect is_clear_of(tab, ".title", ".painter") }
  }
}

test "on any screen, a street of the town's starts with him, the gauges and the buttons clear" {
  set_time_limit(120s)
  tab = open_on_phone(360, 700)
  choose_street(tab, town.places[each(0..town.places.size)].name)
  check_every_screen(tab)
}

// The first sign's height aims the camera, and the words and the time to beat lengthen the hint.
test "so does a built street, with the longest of words and its sign at any height" {
  set_time_limit(120s)
  name = "W".repeat(20)
  signs: List<Board> = [Board { x: 46, y: each(0, 120), words: "W".repeat(12) }]
  design = planned(Draft { ..pear_lane().draft, name, signs })
  tab = open_on_phone(360, 700)
  store_own(tab, 1, Own { ..crossed(pear_lane(), plain_way), plan: design })
  choose_street(tab, name)
  check_every_screen(tab)
}
