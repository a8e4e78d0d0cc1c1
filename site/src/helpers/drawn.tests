// Ways for page tests to read back what the page shows.
import test_tabs { BrowserTab, css }
import ../rules/space { Point, point }

// What the map says of each street.
pub fn map_notes(tab: BrowserTab) -> List<List<Text>> {
  tab.click("Town")
  notes = List.filled_by(
    tab.count(css(".street")),
    i => tab.texts(css("li:nth-child({i + 1}) .street small")),
  )
  tab.click("Close")
  notes
}

// All the numbers in an attribute, such as a transform or a path.
pub fn numbers(tab: BrowserTab, selector: Str, name: Str) -> List<F64> {
  text = tab.attribute(css(selector), name) else panic("{selector} has no {name}")
  spaced = text.bytes.map(c => if c is '0'..='9' | '.' | '-' { c } else { ' ' }).utf8_lossy()
  spaced.words().list().map(word => word.to_float() else panic("{word} isn't a number"))
}

// Where the ladder's foot and head are drawn, in meters with y up.
pub fn drawn_ends(tab: BrowserTab) -> (Point, Point) {
  [x, y, degrees] = numbers(tab, ".player .ladder", "transform") else panic("an odd transform")
  length = numbers(tab, ".player .shoe.head", "cx")[0] / 100.0
  foot = point(x, -y) / 100.0
  (foot, foot + point(degrees.to_radians().cos(), -degrees.to_radians().sin()) * length)
}

pub fn drawn_pose(tab: BrowserTab) -> List<Text?> {
  [
    tab.attribute(css(".player .ladder"), "transform"),
    tab.attribute(css(".player .face"), "transform"),
  ]
}

// All that a checkpoint restores, as it's drawn.
pub data Picture { pose: List<Text?>, can: Text?, curve: List<Point>, signs: List<Text> }

pub fn picture(tab: BrowserTab) -> Picture {
  Picture {
    pose: drawn_pose(tab),
    can: tab.attribute(css(".can"), "transform"),
    curve: drawn_curve(tab),
    signs: tab.texts(css(".sign.painted")),
  }
}

// The street, the count of signs and the clock.
pub fn plate(tab: BrowserTab) -> List<Text> { tab.texts(css(".plate h1, .plate span")) }

// Every point of the paint trail in the street, in meters with y up.
pub fn drawn_curve(tab: BrowserTab) -> List<Point> {
  var curve = List<Point>()
  for stroke in 1..=tab.count(css(".scene .curve")) {
    path = numbers(tab, ".scene .trail g:nth-child({stroke}) .curve", "d")
    curve.append(path.chunks(2).map(xy => point(xy[0], -xy[1]) / 100.0))
  }

  curve
}

pub fn is_near(a: Point, b: Point, meters: F64) -> Bool { (a - b).length() <= meters }
