import test_tabs { css, wait }
import ../helpers/drawn { drawn_ends }
import ../helpers/stored { album_key }
import ../helpers/tabs { cross, follow, open_quietly, open_street }

with test_tabs

test "a crossing is remembered, with its curves, and the next visit starts at the next street" {
  tab = open_street("Market Row")
  cross(tab, town.places[0])
  first_stroke = tab.attribute(css(".scene .trail g:first-child .curve"), "d")
  strokes = tab.count(css(".curve"))

  if each(true, false) { tab.reload() } else { tab.press("enter") }
  expect tab.texts(css(".plate h1, .plate span")) == ["Fish Street", "0 of 4 signs", "0:00"]

  tab.press("m")
  expect tab.is_visible("1 of 5 streets crossed")
  expect tab.texts(css(".street small"))[..2] == ["4 of 4 signs in 0:33", "Not crossed yet"]
  expect tab.attribute(css(".street.morning .trail g:first-child .curve"), "d") == first_stroke
  expect tab.count(css(".street .curve")) == strokes
}

test "the map stops the ladder and the clock, and lets go of the keys" {
  tab = open_quietly()
  tab.key_down("right")
  wait(1.2s)
  tab.press("m")
  falling = drawn_ends(tab)
  tab.key_up("right")
  wait(5s)
  expect drawn_ends(tab) == falling and tab.texts(css("[role=timer]")) == ["0:01"]

  tab.press("escape")
  wait(2s)
  expect drawn_ends(tab).1.x > 4.0 and tab.count(css(".strap")) == 0
}

// The map opens with the focus on that street.
test "choosing the street that he's in goes back to it, with his signs and his time" {
  tab = open_street("Market Row")
  follow(tab, town.places[0].jobs[0].route)
  before = drawn_ends(tab)

  tab.press("m")
  tab.press("enter")
  expect tab.texts(css(".plate span")) == ["1 of 4 signs", "0:03"] and drawn_ends(tab) == before
}

test "M closes the map too, and the crossing carries on with its sign" {
  tab = open_street("Market Row")
  follow(tab, town.places[0].jobs[0].route)
  tab.press("m")
  expect tab.is_visible("The town")
  tab.press("m")
  expect not tab.is_visible("The town")
  follow(tab, town.places[0].jobs[1].route)
  expect tab.texts(css(".sign.painted")) == ["Apples", "Bakery"]
}

test "wherever the focus is, each press of M turns the map on or off once, and R and B wait" {
  tab = open_street("Market Row")
  follow(tab, town.places[0].jobs[0].route)
  before = drawn_ends(tab)
  for target in ["Close"] + town.places.map(place => place.name) {
    for is_open in [true, false] {
      tab.key_down("m")
      tab.key_repeat("m")
      tab.key_up("m")
      expect tab.is_visible("The town") == is_open
      if not is_open { continue }

      tab.focus(target)
      for key in ["r", "b"] { tab.press(key) }
    }
  }

  expect tab.texts(css(".plate span")) == ["1 of 4 signs", "0:03"] and drawn_ends(tab) == before
  expect not tab.is_disabled("Retry")
}

test "the last street leads to the map, where it can be begun again" {
  set_time_limit(120s)
  tab = open_street("Frost Fair")
  tab.set_frame_rate(60)
  cross(tab, town.places[4])
  wait(1s)
  tab.click("See the whole town")
  expect tab.is_visible("1 of 5 streets crossed")

  tab.click("Frost Fair")
  expect tab.texts(css(".plate span")) == ["0 of 4 signs", "0:00"]
}

test "a damaged album doesn't stop the game" {
  tab = open_quietly()
  tab.store(:local, album_key, `{"best": 7}`)
  tab.reload()
  tab.click("Town")
  expect tab.is_visible("0 of 5 streets crossed")
}

test "each way of dropping says where he went" {
  canal = open_street("Tanners' Canal")
  follow(canal, "up 0.6, right 4")
  expect canal.is_visible("Into the canal!") and canal.count(css(".water + g .splash")) == 1

  roofs = open_street("The Rooftops")
  for job in town.places[3].jobs[..2] { follow(roofs, job.route) }
  follow(roofs, "right 2.4, up 2, rest 6")
  expect roofs.is_visible("Down into the alley!")
}
