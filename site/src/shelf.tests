import test_tabs { BrowserTab, css, wait }
import ./helpers/drawn { map_notes, picture, plate }
import ./helpers/stored { album_key, crossing_key, last_street_key }
import ./helpers/tabs { choose_street, follow, open_quietly, open_street }
import ./rules/ladder { Ladder }
import ./rules/space { point }

with test_tabs

// As the page saved it before it kept crossings.
const old_album = `{"best":{"Market Row":{"signs":4,"ticks":8000,"trail":{"strokes":[[{"x":-53,"y":431},{"x":-40,"y":432}]]}}}}`

fn paint_first_sign(tab: BrowserTab, index: Size) {
  choose_street(tab, town.places[index].name)
  follow(tab, town.places[index].jobs[0].route)
  expect plate(tab)[1] == "1 of 4 signs"
}

// This has a true checksum, as it would if a house had been built there since.
fn moved_into_a_house(text: Str) -> Text {
  var altered = Kept.from_text(text) else panic("it's damaged already")
  inside = Ladder.through(point(4.0, 5.0), 0.0, point(1.0, 0.0)) else panic("no direction")
  altered.signs[0].ladder = inside
  altered.to_text()
}

test "a damaged crossing is dropped, and the records and the other streets are untouched" {
  tab = open_street("Market Row")
  tab.store(:local, album_key, old_album)
  paint_first_sign(tab, 1)
  tab.press("r")
  on_fish_street = (picture(tab), plate(tab))
  paint_first_sign(tab, 3)
  tab.press("r")

  key = crossing_key(town.places[3].name)
  text = tab.stored(:local, key) else panic("nothing is stored")
  damaged = match each(0..4) {
    0 => "nonsense"
    1 => text[..text.size / 2]
    2 => text.replace(`"ticks":`, `"ticks":1`)
    else => moved_into_a_house(text)
  }

  tab.store(:local, key, damaged, is_heard: false)
  tab.reload()
  expect (picture(tab), plate(tab)) == on_fish_street
  notes = map_notes(tab)
  expect notes[0] == ["4 of 4 signs in 0:33"] and notes[3] == ["Not crossed yet"]

  choose_street(tab, "The Rooftops")
  expect plate(tab) == ["The Rooftops", "0 of 4 signs", "0:00"]
}

test "whatever is under any key, the map opens and a sign can be painted" {
  tab = open_quietly()
  junk = each(
    "",
    "null",
    `"No such street"`,
    `{"best":{"Market Row":{"signs":72057594037927936,"ticks":72057594037927936,"trail":{"strokes":[[],[{"x":-32768,"y":32767}]]}}}}`,
  )
  for key in [album_key, last_street_key] + town.places.map(it => crossing_key(it.name)) {
    tab.store(:local, key, junk)
  }

  tab.reload()
  tab.set_frame_rate(20)
  paint_first_sign(tab, 0)
}

test "with the highest counts that are accepted, play goes on" {
  tab = open_street("Market Row")
  paint_first_sign(tab, 0)
  key = crossing_key(town.places[0].name)
  real = Kept.from_text(tab.stored(:local, key) else "") else panic("nothing is stored")
  tab.store(:local, key, Kept { ..real, ticks: 1 << 50, retries: 1 << 50 }.to_text())
  follow(tab, "up 0.5, {town.places[0].jobs[1].route}")
  expect plate(tab)[1] == "2 of 4 signs" and plate(tab)[2].size > 10
  tab.press("b")
  expect plate(tab)[1] == "1 of 4 signs"
}

test "two tabs that play at once don't undo each other's signs" {
  set_time_limit(120s)
  (first, second) = (open_street("Market Row"), open_street("Market Row"))
  jobs = town.places[0].jobs
  follow(second, "left 0.2")
  follow(first, jobs[0].route)

  // The first tab's clock is still running when the second takes over.
  follow(second, "up 0.5, {jobs[1].route}")
  wait(3s)
  expect plate(second)[1] == "2 of 4 signs" and plate(first) == plate(second)

  paint_first_sign(first, 3)
  wait(2s)
  for tab in [first, second] {
    tab.reload()
    expect map_notes(tab).map(notes => notes[1..].join(""))
      == ["2 of 4 signs so far", "", "", "1 of 4 signs so far", ""]
  }
}

test "crossing a street again takes up what another tab has begun there since" {
  first = open_street("Market Row")
  for job in town.places[0].jobs { follow(first, job.route) }
  second = open_street("Market Row")
  paint_first_sign(second, 0)
  second.close()

  expect first.count(css(".finish")) == 1
  first.click("Cross it again")
  expect plate(first) == ["Market Row", "1 of 4 signs", "0:03"]
}

// As the page saved it before a kept crossing had its moves.
const old_crossing = `4031991108 {"signs":[{"index":0,"ladder":{"foot":{"x":0,"y":140000},"head":{"x":-2060000,"y":4695919}},"painter":{"along":4.339999999999959,"lean":0.9,"climb":{"is_up":true,"toward":"head"}},"can":{"place":{"x":-1.957,"y":3.91812305},"velocity":{"x":0,"y":0}},"trail":{"strokes":[[{"x":-196,"y":392}]]}}],"ticks":312,"retries":0}`

test "a record and a kept crossing from before there were streets to build still open" {
  tab = open_quietly()
  for (key, text) in [
    (album_key, old_album),
    (last_street_key, `"Fish Street"`),
    (crossing_key("Fish Street"), old_crossing),
  ] {
    tab.store(:local, key, text, is_heard: false)
  }

  tab.reload()
  expect plate(tab) == ["Fish Street", "1 of 4 signs", "0:01"]
  expect map_notes(tab)[0] == ["4 of 4 signs in 0:33"]
}
