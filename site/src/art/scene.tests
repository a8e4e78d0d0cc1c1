import test_tabs { BrowserTab, css }
import ../helpers { drawn_ends, follow, is_near, numbers, open_street }
import ../rules/space { Point, point }
import ../town/town

with test_tabs

// Where a transform puts something, in meters with y up.
fn drawn_at(tab: BrowserTab, selector: Str) -> Point {
  transform = numbers(tab, selector, "transform")
  point(transform[0], -transform[1]) / 100.0
}

test "the sign, the can and the gauge's ring and arc are drawn where they belong" {
  tab = open_street("Market Row")
  expect drawn_at(tab, ".sign.next") == point(4.6, 3.8)
  expect is_near(drawn_at(tab, ".can"), point(-0.53, 4.31), 0.01)
  expect drawn_at(tab, ".ring.foot") == point(0.0, 0.14)
  expect tab.attribute(css(".gauge.foot .used"), "stroke-dasharray") == "5 100"
}

// The ladder rises 0.911 and goes back 0.412 for each meter, and it stays against the wall.
test "the painter is drawn where he has climbed to, and on the side that he leans to" {
  tab = open_street("Fish Street")
  upright = drawn_at(tab, ".face")
  expect is_near(upright, point(-0.99, 2.33 + 1.48), 0.02)

  follow(tab, "down 0.25, rest 0.2")
  lower = drawn_at(tab, ".face")
  expect is_near(lower - upright, point(0.412, -0.911) * 0.6, 0.13)

  tab.key_down("right")
  follow(tab, "rest 0.4")
  expect drawn_at(tab, ".face").x - lower.x > 0.9
}

test "the camera keeps the whole ladder in view along the street" {
  tab = open_street("Market Row")
  for job in town.places[0].jobs[..3] {
    follow(tab, job.route)
    [left, top, width, height] = numbers(tab, ".scene", "viewBox") else panic("an odd view box")
    (foot, head) = drawn_ends(tab)
    for end in [foot * 100.0, head * 100.0] {
      expect left < end.x < left + width and top < -end.y < top + height
    }
  }
}
