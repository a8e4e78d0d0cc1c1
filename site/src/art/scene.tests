import test_tabs { BrowserTab, css }
import ../built/piece { Form, Piece, can_be_built }
import ../built/plan { Draft }
import ../built/samples { pear_lane, planned }
import ../helpers/drawn { drawn_ends, is_near, numbers }
import ../helpers/tabs { follow, open_built, open_street }
import ../rules/space { Point, point }
import ../town/place { Kind }
import ../town/town

with test_tabs

// Where a transform puts something, in meters with y up.
fn drawn_at(tab: BrowserTab, selector: Str) -> Point {
  transform = numbers(tab, selector, "transform")
  point(transform[0], -transform[1]) / 100.0
}

test "the sign, the can and the gauge's ring and arc are drawn where they belong" {
  tab = open_street("Market Row")
  expect drawn_at(tab, ".sign.next") == point(4.6, 3.8)
  expect is_near(drawn_at(tab, ".can"), point(-0.53, 4.31), 0.01)
  expect drawn_at(tab, ".ring.foot") == point(0.0, 0.14)
  expect tab.attribute(css(".gauge.foot .used"), "stroke-dasharray") == "5 100"
}

// The ladder rises 0.911 and goes back 0.412 for each meter, and it stays against the wall.
test "the painter is drawn where he has climbed to, and on the side that he leans to" {
  tab = open_street("Fish Street")
  upright = drawn_at(tab, ".face")
  expect is_near(upright, point(-0.99, 2.33 + 1.48), 0.02)

  follow(tab, "down 0.25, rest 0.2")
  lower = drawn_at(tab, ".face")
  expect is_near(lower - upright, point(0.412, -0.911) * 0.6, 0.13)

  tab.key_down("right")
  follow(tab, "rest 0.4")
  expect drawn_at(tab, ".face").x - lower.x > 0.9
}

test "the camera keeps the whole ladder in view along the street" {
  tab = open_street("Market Row")
  for job in town.places[0].jobs[..3] {
    follow(tab, job.route)
    [left, top, width, height] = numbers(tab, ".scene", "viewBox") else panic("an odd view box")
    (foot, head) = drawn_ends(tab)
    for end in [foot * 100.0, head * 100.0] {
      expect left < end.x < left + width and top < -end.y < top + height
    }
  }
}

// A railing is left out, since the rest of it is meant to recede behind the post.
test "a built piece of any size is drawn within its bounds" {
  (width, height) = each((2, 2), (2, 120), (35, 2), (35, 30))
  var pieces = List<Piece>()
  for kind in Kind.all {
    for form in Form.all {
      if not can_be_built(kind, form) or kind == :railing { continue }
      left = 10 + 36 * pieces.size
      pieces.push(Piece {
        kind,
        form,
        left,
        right: left + width,
        top: if form == :stretch { 0 } else { height },
      })
    }
  }

  tab = open_built(planned(Draft { ..pear_lane().draft, pieces }))
  edges = tab.bounding_boxes(css(".prop .edge"))
  for i, whole in tab.bounding_boxes(css(".prop")) {
    expect whole.width < edges[i].width + 1.0 and whole.height < edges[i].height + 1.0
  }
}
