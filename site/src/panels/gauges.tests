// The gauges, the buttons and the painter, on screens down to the smallest.
import test_tabs { BoundingBox, BrowserTab, css, wait }
import ../built/own { Own }
import ../built/plan { Board, Draft }
import ../built/samples { crossed, pear_lane, plain_way, planned }
import ../helpers/drawn { drawn_pose, plate }
import ../helpers/screens { middle, open_on_phone }
import ../helpers/stored { store_own }
import ../helpers/tabs { choose_street }
import ../town/town

with test_tabs

const short_screens: List<(Int, Int)> = [
  (360, 511), (320, 400), (320, 454), (320, 488), (375, 500), (390, 400), (412, 430), (480, 320),
]

fn is_within(inner: BoundingBox, outer: BoundingBox) -> Bool {
  outer.x <= inner.x
    and inner.x + inner.width <= outer.x + outer.width + 0.5
    and outer.y <= inner.y
    and inner.y + inner.height <= outer.y + outer.height + 0.5
}

// Each gauge holds a dial that's large enough to read, and its three lines of words.
fn check_gauges(tab: BrowserTab) {
  parts = tab.bounding_boxes(css(".gauge svg, .gauge p > *"))
  expect parts.size == 8 and not tab.overflows_horizontally(css(".gauge, .gauge p"))
  for i, gauge in tab.bounding_boxes(css(".gauge")) {
    expect parts[4 * i].width >= 40.0
    expect parts[4 * i..4 * i + 4].all(part => is_within(part, gauge))
  }

  for i, part in parts { expect parts[..i].all(other => not other.overlaps(part)) }
}

test "on a short screen the gauges can be read, and he can climb down" {
  set_time_limit(120s)
  tab = open_on_phone(360, 511)
  tab.set_frame_rate(10)
  choose_street(tab, "Fish Street")
  for (width, height) in short_screens {
    tab.resize(width, height)
    expect tab.texts(css(".gauge strong, .surface"))
      == ["72%", "Wet stone", "No grip", "Smooth wall"]
    check_gauges(tab)

    (start, spot) = (drawn_pose(tab), middle(tab.bounding_box("Climb down")))
    tab.finger_down(css("#game"), spot.x, spot.y)
    wait(2.3s)
    tab.finger_up()
    expect plate(tab)[2] == "0:02" and drawn_pose(tab) != start
    tab.click("Start over")
  }
}

// A layout is tightest at the least width and height at which it's used, so these have both sides
// of each size at which one changes.
const widths = [320, 359, 360, 479, 480, 639, 640, 703, 704, 799, 800, 1151, 1152, 1400]
const heights = [320, 399, 400, 511, 512, 639, 640, 900]

// The title and the rain take no touches, so only another of these could lie over a button.
const panels = ".painter, .pair, .gauge, .advice, .plate, .tools button"

fn check_every_screen(tab: BrowserTab) {
  for width in widths {
    for height in heights {
      if width < 480 and height < 400 { continue }
      tab.resize(width, height)
      check_gauges(tab)

      screen = BoundingBox { x: 0.0, y: 0.0, width: F64(width), height: F64(height) }
      boxes = tab.bounding_boxes(css(panels))
      for i, box in boxes {
        expect is_within(box, screen) and boxes[..i].all(other => not other.overlaps(box))
      }

      expect tab.bounding_boxes(css(".pad button")).all(key => min(key.width, key.height) >= 44.0)
      if tab.count(css(".title")) > 0 {
        expect not tab.bounding_box(css(".title")).overlaps(tab.bounding_box(css(".painter")))
      }
    }
  }
}

test "on any screen, a street of the town's starts with him, the gauges and the buttons clear" {
  set_time_limit(120s)
  tab = open_on_phone(360, 700)
  choose_street(tab, town.places[each(0..town.places.size)].name)
  check_every_screen(tab)
}

// The first sign's height aims the camera, and the words and the time to beat lengthen the hint.
test "so does a built street, with the longest of words and its sign at any height" {
  set_time_limit(120s)
  name = "W".repeat(20)
  signs: List<Board> = [Board { x: 46, y: each(0, 120), words: "W".repeat(12) }]
  design = planned(Draft { ..pear_lane().draft, name, signs })
  tab = open_on_phone(360, 700)
  store_own(tab, 1, Own { ..crossed(pear_lane(), plain_way), plan: design })
  choose_street(tab, name)
  check_every_screen(tab)
}
