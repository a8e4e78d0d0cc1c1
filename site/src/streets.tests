import test_tabs { BrowserTab, becomes_true, css, wait }
import ./built/plan { Board, Draft, Plan }
import ./built/samples { changed, pear_lane, plain_way, planned, plums, to_pears }
import ./helpers/building { choose_and_click, edit_at_plums, the_barrels }
import ./helpers/drawn { map_notes, picture, plate }
import ./helpers/stored { has_stored_crossings, store_street, stored_plans, street_key }
import ./helpers/tabs { choose_street, follow, open_built, open_quietly }
import ./rules/seal { sealed, unsealed }

with test_tabs

fn named(name: Str) -> Plan { planned(Draft { ..pear_lane().draft, name }) }

fn choose_number(tab: BrowserTab, number: Int) {
  tab.click("Town")
  tab.click(css(".town-map li:nth-child({number}) .street"))
}

test "a built street has its own record and kept crossing, though it has a town street's name" {
  tab = open_quietly()
  tab.set_frame_rate(20)
  for number in 1..=2 { store_street(tab, number, named("Market Row")) }
  choose_number(tab, 6)
  follow(tab, plain_way)
  choose_number(tab, 7)
  follow(tab, to_pears)
  tab.press("r")
  at_pears = picture(tab)

  tab.reload()
  expect plate(tab) == ["Market Row", "1 of 2 signs", "0:03"] and picture(tab) == at_pears
  notes = map_notes(tab)
  expect notes[0] == ["Not crossed yet"] and notes[5][0] == "2 of 2 signs in 0:08"
  expect notes[6] == ["Not crossed yet", "1 of 2 signs so far"]
  tab.click("Town")
  expect tab.is_visible("0 of 5 streets crossed") and tab.count(css(".own-tools")) == 2
}

test "deleting a street asks first, and takes nothing else with it" {
  set_time_limit(120s)
  tab = open_built(pear_lane())
  store_street(tab, 2, named("Fig Lane"))
  follow(tab, to_pears)
  choose_street(tab, "Fig Lane")
  follow(tab, to_pears)
  tab.click("Town")
  tab.click("Delete Fig Lane")
  tab.click("Keep it")
  expect tab.is_visible("Fig Lane") and plate(tab)[1] == "1 of 2 signs"

  tab.click("Delete Fig Lane")
  tab.click("Yes, delete it")
  tab.click("Close")
  for _ in 0..2 {
    expect plate(tab) == ["Market Row", "0 of 4 signs", "0:00"]
    expect map_notes(tab)[5..] == [["Not crossed yet", "1 of 2 signs so far"]]
    tab.reload()
  }

  expect not tab.stored_keys(:local).any(key => key.contains(street_key(2)))
}

fn delete_from_map(tab: BrowserTab, name: Str) {
  tab.click("Town")
  tab.click("Delete {name}")
  tab.click("Yes, delete it")
  tab.click("Close")
}

test "deleting a street ends the work in the workshop only if it's that street" {
  set_time_limit(120s)
  tab = edit_at_plums()
  store_street(tab, 2, pear_lane())
  choose_and_click(tab, the_barrels, "From: 0.1 m more")
  delete_from_map(tab, "Pear Lane")
  expect tab.is_visible("Workshop") and not tab.is_disabled("Undo") and has_stored_crossings(tab)

  delete_from_map(tab, "Fig Lane")
  expect plate(tab) == ["Market Row", "0 of 4 signs", "0:00"]
  expect stored_plans(tab).is_empty() and not has_stored_crossings(tab)
}

test "a stored street that's damaged, or breaks a limit, is dropped alone" {
  tab = open_built(pear_lane())
  follow(tab, to_pears)
  text = Own { plan: named("Fig Lane") }.to_text()
  body = unsealed(text) else panic("it's damaged already")
  damaged = match each(0..5) {
    0 => "nonsense"
    1 => text[..text.size / 2]
    2 => text.replace(`"left":86`, `"left":87`)
    3 => sealed(body.replace(`"left":86`, `"left":50`))
    else => sealed(body.replace(`"left":30`, `"left":-10`))
  }

  expect damaged != text
  tab.store(:local, street_key(0), damaged, is_heard: false)
  tab.reload()
  expect plate(tab) == ["Pear Lane", "1 of 2 signs", "0:03"] and map_notes(tab).size == 6
}

test "a tab follows another that rewords, rebuilds or deletes the street that it's in" {
  tab = open_built(pear_lane())
  follow(tab, "right 1.8")
  store_street(tab, 1, named("Fig Lane"))
  expect plate(tab) == ["Fig Lane", "0 of 2 signs", "0:01"]

  store_street(tab, 1, changed(pear_lane(), :sign(plums), none))
  expect plate(tab) == ["Pear Lane", "0 of 1 signs", "0:00"]

  tab.store(:local, street_key(1), none)
  expect plate(tab) == ["Market Row", "0 of 4 signs", "0:00"]
}

test "if the street is deleted while Start over asks, a yes takes no other street's signs" {
  set_time_limit(120s)
  tab = open_quietly()
  tab.set_frame_rate(20)
  follow(tab, to_pears)
  store_street(tab, 1, pear_lane())
  choose_street(tab, "Pear Lane")
  follow(tab, to_pears)
  tab.click("Start over")
  tab.store(:local, street_key(1), none)
  tab.click("Yes, start over")
  expect plate(tab)[..2] == ["Market Row", "1 of 4 signs"]
}

fn card(tab: BrowserTab) -> List<Text> {
  tab.texts(css(".finish dd"))[..3] + tab.texts(css(".verdict"))
}

test "the quickest moves are the route, even in a crossing that's no record" {
  tab = open_built(pear_lane())
  expect not tab.is_visible("Show me")
  follow(tab, plain_way)
  expect card(tab) == ["0:08", "2 of 2", "0", "A new time to beat: 0:08"]
  expect map_notes(tab)[5] == ["2 of 2 signs in 0:08", "Time to beat: 0:08"]

  wait(1s)
  tab.click("Cross it again")
  expect tab.is_visible("Show me") and tab.has_text(css(".advice"), "The time to beat is 0:08.")
  follow(tab, "right 1.8, up 1.4, rest 1, down 3.5")
  tab.press("r")
  tab.reload()
  follow(tab, "up 0.5, right 2.7, up 2")
  expect ["0:11", "0:12"].has(card(tab)[0])
  expect card(tab)[1..] == ["2 of 2", "1", "A new time to beat: 0:07"]
  expect map_notes(tab)[5] == ["2 of 2 signs in 0:08", "Time to beat: 0:07"]

  wait(1s)
  tab.click("Cross it again")
  follow(tab, plain_way)
  expect card(tab)[3] == "The time to beat is still 0:07."
}

test "a crossing that misses a sign is a record, but no route" {
  tab = open_built(changed(pear_lane(), none, :sign(Board { x: 10, y: 120, words: "Figs" })))
  follow(tab, plain_way)
  expect card(tab)
    == ["0:08", "2 of 3", "0", "No time to beat yet. Every sign must be painted in one crossing."]
  expect map_notes(tab)[5] == ["2 of 3 signs in 0:08"]
}

test "Show me plays the route's way to the next sign" {
  tab = open_built(pear_lane())
  follow(tab, plain_way)
  wait(1s)
  tab.click("Cross it again")
  for painted in ["Pears", "Pears Plums"] {
    tab.click("Show me")
    expect becomes_true(9s, () => tab.texts(css(".sign.painted")).join(" ") == painted)
    wait(2s)
    follow(tab, to_pears)
  }
}
