import test_tabs { css, role, wait }
import ../built/plan { Board, Draft, Plan }
import ../built/samples { block, changed, pear_lane, plain_way, planned, plums, to_pears }
import ../helpers/building { add, fill, open_workshop, the_crates, the_pears, the_plums, the_stall }
import ../helpers/drawn { map_notes, plate }
import ../helpers/stored { has_stored_crossings, store_street, stored_plans }
import ../helpers/tabs { follow, is_asking, open_built, open_quietly }

with test_tabs

test "Pear Lane is saved as it's built, and can be tried" {
  tab = open_quietly()
  tab.set_frame_rate(20)
  tab.click("Town")
  tab.click("Build a street")
  tab.type("Name", "Pear Lane")
  tab.type("Selected", "Sign “Shop”, 4.6 m")
  fill(tab, [("Along (m)", "9.8"), ("Words", "Plums")])
  add(tab, "Sign")
  fill(tab, [("Along (m)", "4.6"), ("Up (m)", "3.8")])
  add(tab, "Crates")
  fill(tab, [("From (m)", "8.6"), ("Width (m)", "2.4"), ("Height (m)", "1.2")])
  add(tab, "Stall")
  fill(tab, [("From (m)", "3")])
  tab.type("Selected", "Sign “Shop”, 4.6 m")
  tab.type("Words", "Pears")
  expect tab.attribute(css(".stall .edge"), "d") == "M300 0L620 0L620 -120L300 -120Z"
  expect tab.texts(css(".sign")) == ["Pears", "Plums"]

  tab.reload()
  expect stored_plans(tab) == [pear_lane()] and map_notes(tab)[5] == ["Not crossed yet"]
  tab.click("Town")
  tab.click("Edit Pear Lane")
  tab.click("Try it")
  expect plate(tab) == ["Pear Lane", "0 of 2 signs", "0:00"] and tab.is_focused(css("#game"))
  follow(tab, plain_way)
  expect tab.texts(css(".finish dd"))[..2] == ["0:08", "2 of 2"]
}

test "a wall may touch the stall, and barrels may stand on the crates" {
  tab = open_workshop(pear_lane())
  add(tab, "Wall")
  fill(tab, [("Width (m)", "0.8"), ("From (m)", "6.2"), ("Height (m)", "1")])
  add(tab, "Barrels")
  fill(tab, [("Width (m)", "1"), ("Height (m)", "0.8"), ("Bottom (m)", "1.2"), ("From (m)", "9")])
  walled = changed(pear_lane(), none, :piece(block(:wall, 62, 70, 0, 10)))
  expect stored_plans(tab) == [changed(walled, none, :piece(block(:barrels, 90, 100, 12, 20)))]
}

test "a number or a word that breaks a limit is refused with its reason, and changes nothing" {
  lane = changed(pear_lane(), none, :piece(block(:wall, 62, 70, 0, 10)))
  tab = open_workshop(lane)
  for (thing, field, text, reason) in [
    ("Wall, 6.2 to 7.0 m", "From (m)", "6.1", "Pieces may touch, but not overlap."),
    (the_stall, "From (m)", "0.9", "Everything must lie between 1 and 60 m along."),
    (the_crates, "Height (m)", "12.1", "Everything must lie between 0 and 12 m up."),
    (the_crates, "Width (m)", "0.1", "A piece must be at least 0.2 m wide and high."),
    (the_crates, "Width (m)", "2.45", "Give a distance in steps of 0.1 m, such as 3.2."),
    (the_plums, "Along (m)", "8", "Signs must be at least 3.5 m apart along the street."),
    (the_plums, "Words", "Plums & Figs!", "A sign has 1 to 12 characters."),
    (the_crates, "Name", "  ", "A name has 1 to 20 characters."),
  ] {
    tab.type("Selected", thing)
    before = tab.value(field)
    fill(tab, [(field, text)])
    expect tab.texts(role(:alert)) == [reason] and tab.value(field) == before
    expect stored_plans(tab) == [lane] and tab.is_disabled("Undo")
  }
}

test "a 41st piece, a ninth sign, and removing the only sign are refused" {
  full = planned(Draft {
    ..pear_lane().draft,
    pieces: List.filled_by(40, i => block(:railing, 10 + 2 * i, 12 + 2 * i, 0, 10)),
    signs: List.filled_by(8, i => Board { ..plums, x: 10 + 35 * i }),
  })

  tab = open_workshop(full)
  add(tab, "Wall")
  expect tab.texts(role(:alert)) == ["A street has at most 40 pieces."]
  add(tab, "Sign")
  expect tab.texts(role(:alert)) == ["A street has at most eight signs."]

  tab.click("Town")
  tab.click("Build a street")
  tab.type("Selected", "Sign “Shop”, 4.6 m")
  tab.click("Remove")
  expect tab.texts(role(:alert)) == ["A street needs at least one sign."]
  expect stored_plans(tab) == [full, Plan.blank()]
}

test "a 21st street is refused" {
  tab = open_quietly()
  for number in 0..20 { store_street(tab, number, pear_lane()) }
  tab.click("Town")
  tab.click("Build a street")
  expect tab.has_text(css(".toast"), "20 streets") and stored_plans(tab).size == 20
}

test "words clear nothing, but moving a piece asks, and clears the record and the route for good" {
  set_time_limit(120s)
  tab = open_built(pear_lane())
  follow(tab, plain_way)
  tab.click("Edit")
  tab.type("Name", "Market Row")
  tab.type("Weather", "Snow")
  tab.type("Selected", the_plums)
  tab.type("Words", "Crème <b>")
  expect not is_asking(tab) and tab.texts(css(".sign")) == ["Pears", "Crème <b>"]

  reworded = stored_plans(tab)
  tab.type("Selected", the_crates)
  fill(tab, [("From (m)", "8.7")])
  tab.click("Leave it")
  notes = map_notes(tab)
  expect notes[0] == ["Not crossed yet"]
    and notes[5] == ["2 of 2 signs in 0:08", "Time to beat: 0:08"]
  expect stored_plans(tab) == reworded and tab.value("From (m)") == "8.6"

  tab.click("From: 0.1 m more")
  tab.click("Yes, change it")
  carried_on: List<Text> = ["Not crossed yet", "1 of 2 signs so far"]
  expect tab.value("From (m)") == "8.7" and map_notes(tab)[5] == carried_on
  tab.click("Undo")
  expect stored_plans(tab) == reworded and map_notes(tab)[5] == carried_on
  tab.click("Try it")
  expect not tab.is_visible("Show me")
}

test "a kept crossing outlasts the workshop, unless he agrees to lose its signs" {
  tab = open_built(pear_lane())
  follow(tab, to_pears)
  tab.click("Edit")
  tab.type("Name", "Warm Bread")
  for key in ["b", "r", "right"] { tab.press_in(css("#picture"), key) }
  wait(2s)
  tab.click("Try it")
  expect plate(tab) == ["Warm Bread", "1 of 2 signs", "0:03"]

  tab.click("Edit")
  add(tab, "Sign")
  tab.type("Selected", the_pears)
  tab.click("Up: 0.1 m more")
  tab.click("Yes, change it")
  tab.click("Try it")
  expect plate(tab) == ["Warm Bread", "0 of 3 signs", "0:00"]
  expect not has_stored_crossings(tab)
}

test "clicking and typing at random never breaks the workshop" {
  set_time_limit(120s)
  tab = open_workshop(pear_lane())
  tab.set_frame_rate(10)
  tab.type("Selected", the_crates)
  tab.run_random_steps(60)
}
