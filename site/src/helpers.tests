// Ways for page tests to play, and to read the picture back.
import test_tabs { BrowserTab, css, wait }
import ./rules/space { Point, point }

pub fn hold(tab: BrowserTab, key: Str, time: Duration) {
  tab.key_down(key)
  wait(time)
  tab.key_up(key)
}

// All the numbers in an attribute, such as a transform or a path.
pub fn numbers(tab: BrowserTab, selector: Str, name: Str) -> List<F64> {
  text = tab.attribute(css(selector), name) else panic("{selector} has no {name}")
  spaced = text.bytes.map(c => if c is '0'..='9' | '.' | '-' { c } else { ' ' }).utf8_lossy()
  spaced.words().list().map(word => word.to_float() else panic("{word} isn't a number"))
}

// Where the ladder's foot and head are drawn, in meters with y up.
pub fn drawn_ends(tab: BrowserTab) -> (Point, Point) {
  [x, y, degrees] = numbers(tab, ".player .ladder", "transform") else panic("an odd transform")
  length = numbers(tab, ".player .shoe.head", "cx")[0] / 100.0
  foot = point(x, -y) / 100.0
  (foot, foot + point(degrees.to_radians().cos(), -degrees.to_radians().sin()) * length)
}

pub fn is_near(a: Point, b: Point, meters: F64) -> Bool { (a - b).length() <= meters }
