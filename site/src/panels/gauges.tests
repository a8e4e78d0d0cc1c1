// The gauges, the buttons and the painter, on screens down to the smallest.
import test_tabs { BoundingBox, BrowserTab, css, wait }
import ../helpers { choose_street, drawn_pose, middle, open_on_phone, plate }

with test_tabs

const short_screens: List<(Int, Int)> = [
  (360, 511), (320, 400), (320, 454), (320, 488), (375, 500), (390, 400), (412, 430), (480, 320),
]

fn is_within(inner: BoundingBox, outer: BoundingBox) -> Bool {
  outer.x <= inner.x
    and inner.x + inner.width <= outer.x + outer.width + 0.5
    and outer.y <= inner.y
    and inner.y + inner.height <= outer.y + outer.height + 0.5
}

// Each gauge holds a dial that's large enough to read, and its three lines of words.
fn check_gauges(tab: BrowserTab) {
  parts = tab.bounding_boxes(css(".gauge svg, .gauge p > *"))
  expect parts.size == 8 and not tab.overflows_horizontally(css(".gauge, .gauge p"))
  for i, gauge in tab.bounding_boxes(css(".gauge")) {
    expect parts[4 * i].width >= 40.0
    expect parts[4 * i..4 * i + 4].all(part => is_within(part, gauge))
  }

  for i, part in parts { expect parts[..i].all(other => not other.overlaps(part)) }
}

test "on a short screen the gauges can be read, and he can climb down" {
  set_time_limit(120s)
  tab = open_on_phone(360, 511)
  tab.set_frame_rate(10)
  choose_street(tab, "Fish Street")
  for (width, height) in short_screens {
    tab.resize(width, height)
    expect tab.texts(css(".gauge strong, .surface"))
      == ["72%", "Wet stone", "No grip", "Smooth wall"]
    check_gauges(tab)

    (start, spot) = (drawn_pose(tab), middle(tab.bounding_box("Climb down")))
    tab.finger_down(css("#game"), spot.x, spot.y)
    wait(2.3s)
    tab.finger_up()
    expect plate(tab)[2] == "0:02" and drawn_pose(tab) != start
    tab.click("Start over")
  }
}
