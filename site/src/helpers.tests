// Ways for page tests to play, and to read the picture back.
import test_tabs { BoundingBox, BrowserTab, css, open_blank_tab, open_tab, wait }
import ./built/own { Own }
import ./built/plan { Plan }
import ./rules/motion
import ./rules/route
import ./rules/space { Point, point }
import ./town/place { Place }

// Sound needs a real browser, and the simulated one is much quicker.
pub fn open_quietly() -> BrowserTab {
  tab = open_tab("/")
  tab.store(:local, "muted", "true")
  tab
}

pub const phones: List<(Int, Int)> = [
  (360, 640), (360, 700), (568, 320), (640, 360), (667, 375), (740, 360), (844, 390),
]

pub fn open_on_phone(width: Int, height: Int) -> BrowserTab {
  tab = open_blank_tab()
  tab.add_touch_screen()
  tab.resize(width, height)
  tab.visit("/")
  tab
}

pub fn middle(box: BoundingBox) -> Point {
  point(box.x + box.width / 2.0, box.y + box.height / 2.0)
}

// Taps a spot on the screen, whatever is there.
pub fn tap_at(tab: BrowserTab, spot: Point) {
  front = ["dialog.confirm", "dialog", "#game"].first_where(it => tab.count(css(it)) > 0)
    else panic("there's no page")
  box = tab.bounding_box(css(front))
  tab.finger_down(css(front), spot.x - box.x, spot.y - box.y)
  tab.finger_up()
}

pub fn open_street(name: Str) -> BrowserTab {
  tab = open_quietly()
  tab.set_frame_rate(20)
  choose_street(tab, name)
  tab
}

pub fn choose_street(tab: BrowserTab, name: Str) {
  tab.click("Town")
  tab.click(name)
}

// Stores a street as another tab would. The map lists them by their numbers.
pub fn store_street(tab: BrowserTab, number: Int, design: Plan) {
  tab.store(:local, "built/{number.zero_pad(2)}", Own { plan: design }.to_text())
}

pub fn stored_plans(tab: BrowserTab) -> List<Plan> {
  tab.stored_keys(:local)
    .filter(key => key.starts_with("built/"))
    .sorted()
    .filter_map(key => Own.from_text(tab.stored(:local, key) else "")?.plan)
}

pub fn open_built(design: Plan) -> BrowserTab {
  tab = open_quietly()
  tab.set_frame_rate(20)
  store_street(tab, 1, design)
  choose_street(tab, design.draft.name)
  tab
}

// What the map says of each street.
pub fn map_notes(tab: BrowserTab) -> List<List<Text>> {
  tab.click("Town")
  notes = List.filled_by(
    tab.count(css(".street")),
    i => tab.texts(css("li:nth-child({i + 1}) .street small")),
  )
  tab.click("Close")
  notes
}

pub fn hold(tab: BrowserTab, key: Str, time: Duration) {
  tab.key_down(key)
  wait(time)
  tab.key_up(key)
}

// Holds the keys that a route names, for as long as it says.
pub fn follow(tab: BrowserTab, moves: Str) {
  for press in route.presses(moves) {
    held = press.held
    keys = [
      ("up", held.up),
      ("down", held.down),
      ("left", held.left),
      ("right", held.right),
    ].filter(((_, is_held)) => is_held)
    for (key, _) in keys { tab.key_down(key) }
    wait(1s * press.ticks / motion.ticks_a_second)
    for (key, _) in keys { tab.key_up(key) }
  }
}

pub fn cross(tab: BrowserTab, place: Place) {
  for job in place.jobs { follow(tab, job.route) }
}

// All the numbers in an attribute, such as a transform or a path.
pub fn numbers(tab: BrowserTab, selector: Str, name: Str) -> List<F64> {
  text = tab.attribute(css(selector), name) else panic("{selector} has no {name}")
  spaced = text.bytes.map(c => if c is '0'..='9' | '.' | '-' { c } else { ' ' }).utf8_lossy()
  spaced.words().list().map(word => word.to_float() else panic("{word} isn't a number"))
}

// Where the ladder's foot and head are drawn, in meters with y up.
pub fn drawn_ends(tab: BrowserTab) -> (Point, Point) {
  [x, y, degrees] = numbers(tab, ".player .ladder", "transform") else panic("an odd transform")
  length = numbers(tab, ".player .shoe.head", "cx")[0] / 100.0
  foot = point(x, -y) / 100.0
  (foot, foot + point(degrees.to_radians().cos(), -degrees.to_radians().sin()) * length)
}

pub fn drawn_pose(tab: BrowserTab) -> List<Text?> {
  [
    tab.attribute(css(".player .ladder"), "transform"),
    tab.attribute(css(".player .face"), "transform"),
  ]
}

// All that a checkpoint restores, as it's drawn.
pub data Picture { pose: List<Text?>, can: Text?, curve: List<Point>, signs: List<Text> }

pub fn picture(tab: BrowserTab) -> Picture {
  Picture {
    pose: drawn_pose(tab),
    can: tab.attribute(css(".can"), "transform"),
    curve: drawn_curve(tab),
    signs: tab.texts(css(".sign.painted")),
  }
}

// The street, the count of signs and the clock.
pub fn plate(tab: BrowserTab) -> List<Text> { tab.texts(css(".plate h1, .plate span")) }

// Every point of the paint trail in the street, in meters with y up.
pub fn drawn_curve(tab: BrowserTab) -> List<Point> {
  var curve = List<Point>()
  for stroke in 1..=tab.count(css(".scene .curve")) {
    path = numbers(tab, ".scene .trail g:nth-child({stroke}) .curve", "d")
    curve.append(path.chunks(2).map(xy => point(xy[0], -xy[1]) / 100.0))
  }

  curve
}

pub fn is_near(a: Point, b: Point, meters: F64) -> Bool { (a - b).length() <= meters }
