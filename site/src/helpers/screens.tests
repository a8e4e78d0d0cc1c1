// The sizes of screen that are tried, and ways to touch one and to see what fits on it.
import test_tabs { BoundingBox, BrowserTab, css, open_blank_tab }
import ../rules/space { Point, point }

// In pixels, a width and then a height. Slow tests try just these, which end with the smallest.
pub const phones: List<(Int, Int)> = [
  (360, 640), (360, 700), (568, 320), (640, 360), (667, 375), (740, 360), (844, 390), (320, 400),
  (480, 320),
]

pub const desktop = (1280, 800)

// A layout is tightest at the least width and height at which it's used. So this has both sides of
// the sizes at which one begins in site/layouts.css, and some real screens that lie between.
pub const every_screen: List<(Int, Int)> = phones + at_the_edges() + [
  (320, 454), (320, 488), (375, 500), (375, 553), (390, 400), (390, 844), (412, 430), (430, 932),
  (600, 600), (768, 1024), (800, 360), (833, 600), (932, 430), (1024, 511), (1024, 600),
  (1024, 768), (1151, 700), (1152, 600), (1247, 650), (1248, 600), (1280, 720), (1366, 640),
  (1664, 800), (1920, 1080),
]

fn at_the_edges() -> List<(Int, Int)> {
  widths = [320, 359, 360, 479, 480, 639, 640, 703, 704, 799, 800, 1151, 1152, 1400]
  heights = [320, 399, 400, 511, 512, 639, 640, 900]
  widths
    .flat_map(width => heights.map(height => (width, height)))
    .filter(
      ((width, height)) => (width >= 480 or height >= 400) and not phones.has((width, height))
    )
}

pub fn open_on_phone(width: Int, height: Int) -> BrowserTab {
  tab = open_blank_tab()
  tab.add_touch_screen()
  tab.resize(width, height)
  tab.visit("/")
  tab
}

pub fn middle(box: BoundingBox) -> Point {
  point(box.x + box.width / 2.0, box.y + box.height / 2.0)
}

// Taps a spot on the screen, whatever is there.
pub fn tap_at(tab: BrowserTab, spot: Point) {
  front = ["dialog.confirm", "dialog", "#game"].first_where(it => tab.count(css(it)) > 0)
    else panic("there's no page")
  box = tab.bounding_box(css(front))
  tab.finger_down(css(front), spot.x - box.x, spot.y - box.y)
  tab.finger_up()
}

pub fn is_on_screen(tab: BrowserTab, selector: Str) -> Bool {
  screen = tab.bounding_box(css("#game"))
  tab.bounding_boxes(css(selector)).all(box => is_within(box, screen))
}

// It may stick out to the right or below by the `slack`, in pixels.
pub fn is_within(inner: BoundingBox, outer: BoundingBox, slack: F64 = 0.0) -> Bool {
  outer.x <= inner.x
    and inner.x + inner.width <= outer.x + outer.width + slack
    and outer.y <= inner.y
    and inner.y + inner.height <= outer.y + outer.height + slack
}

// Whether one thing overlaps none of the others.
pub fn is_clear_of(tab: BrowserTab, selector: Str, others: Str) -> Bool {
  box = tab.bounding_box(css(selector))
  tab.bounding_boxes(css(others)).all(other => not other.overlaps(box))
}

pub fn are_apart(boxes: [BoundingBox]) -> Bool {
  for i, box in boxes {
    if boxes[..i].any(other => other.overlaps(box)) { return false }
  }

  true
}

// These are all on the screen, and none covers another.
pub fn check_fit(tab: BrowserTab, selector: Str) {
  expect is_on_screen(tab, selector)
  expect are_apart(tab.bounding_boxes(css(selector)))
}
