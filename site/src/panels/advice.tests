import test_tabs { css, wait }
import ../helpers/drawn { drawn_ends, is_near }
import ../helpers/tabs { follow, hold, open_street }
import ../rules/space { point }
import ../town/town

with test_tabs

test "a lesson shows the way to the next sign with its keys, and leaves the player's go as it was" {
  tab = open_street("Market Row")
  follow(tab, town.places[0].jobs[0].route)
  (before, plate) = (drawn_ends(tab), tab.texts(css(".plate span")))

  tab.click("Show me")
  wait(2s)
  expect tab.attribute("Lean right", "aria-pressed") == "true"
  wait(4s)
  expect is_near(drawn_ends(tab).0, point(9.76, 1.34), 0.05)
  expect tab.texts(css(".sign.painted")) == ["Apples", "Bakery"]
  expect tab.texts(css(".plate span")) == plate

  wait(1s)
  expect drawn_ends(tab) == before and tab.texts(css(".sign.painted")) == ["Apples"]
}

test "the player can take over from a lesson at any time" {
  tab = open_street("Market Row")
  start = drawn_ends(tab)
  tab.click("Show me")
  wait(2.5s)
  expect drawn_ends(tab) != start

  match each(0..4) {
    0 => tab.click("My turn")
    1 => hold(tab, "up", 200ms)
    2 => tab.press("r")
    else => tab.click("Start over")
  }

  expect drawn_ends(tab) == start and tab.is_visible("Show me")
}

test "watching the last lesson doesn't finish the street" {
  tab = open_street("Market Row")
  for job in town.places[0].jobs[..3] { follow(tab, job.route) }
  tab.click("Show me")
  wait(17s)
  expect tab.count(css(".sign.painted")) == 4
  wait(3s)
  tab.click("Town")
  expect tab.is_visible("0 of 5 streets crossed")
}

test "after a long rest, the hint mentions Retry and Back a sign" {
  tab = open_street("Market Row")
  hold(tab, "right", 2s)
  wait(8s)
  expect not tab.has_text(css(".advice"), "Stuck?")
  wait(3s)
  expect ["Stuck?", "Retry", "Back a sign"].all(words => tab.has_text(css(".advice"), words))
  tab.click("Retry")
  expect not tab.has_text(css(".advice"), "Stuck?")
}
