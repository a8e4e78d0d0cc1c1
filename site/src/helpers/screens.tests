// The sizes of screen that are tried, and ways to touch one.
import test_tabs { BoundingBox, BrowserTab, css, open_blank_tab }
import ../rules/space { Point, point }

pub const phones: List<(Int, Int)> = [
  (360, 640), (360, 700), (568, 320), (640, 360), (667, 375), (740, 360), (844, 390),
]

pub fn open_on_phone(width: Int, height: Int) -> BrowserTab {
  tab = open_blank_tab()
  tab.add_touch_screen()
  tab.resize(width, height)
  tab.visit("/")
  tab
}

pub fn middle(box: BoundingBox) -> Point {
  point(box.x + box.width / 2.0, box.y + box.height / 2.0)
}

// Taps a spot on the screen, whatever is there.
pub fn tap_at(tab: BrowserTab, spot: Point) {
  front = ["dialog.confirm", "dialog", "#game"].first_where(it => tab.count(css(it)) > 0)
    else panic("there's no page")
  box = tab.bounding_box(css(front))
  tab.finger_down(css(front), spot.x - box.x, spot.y - box.y)
  tab.finger_up()
}
