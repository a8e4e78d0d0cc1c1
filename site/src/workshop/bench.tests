// Undo.
import test_tabs { css }
import ../built/plan { Plan }
import ../built/samples { changed, crates, fig_lane, pear_lane, plain_way }
import ../helpers/building {
  add, center, choose_and_click, edit_at_plums, fill, open_workshop, the_barrels,
}
import ../helpers/drawn { plate }
import ../helpers/stored { stored_plans }
import ../helpers/tabs { follow, is_asking, open_street }

with test_tabs

test "Undo takes back each edit in turn, until he leaves the workshop" {
  tab = open_workshop(pear_lane())
  var earlier = List<Plan>()
  for step in 0..7 {
    earlier.push(stored_plans(tab)[0])
    match step {
      0 => tab.type("Name", "Fig Lane")
      1 => tab.type("Weather", "Snow")
      2 => add(tab, "Slope of slate")
      3 => tab.type("Shape", "Rises")
      4 => tab.click("Height: 0.1 m more")
      5 => tab.click("Remove")
      else => add(tab, "Stretch of ice")
    }
  }

  for design in reverse earlier {
    expect stored_plans(tab) != [design]
    tab.click("Undo")
    expect stored_plans(tab) == [design]
  }

  expect tab.is_disabled("Undo") and tab.value("Name") == "Pear Lane"
  add(tab, "Wall")
  tab.press_in(css("#picture"), "ctrl+z")
  expect stored_plans(tab) == [pear_lane()]

  add(tab, "Wall")
  tab.click("Try it")
  tab.click("Edit")
  expect tab.is_disabled("Undo")
}

test "Undo pans only to what it selects, and asks nothing if it costs nothing" {
  tab = edit_at_plums()
  choose_and_click(tab, the_barrels, "Remove")
  tab.type("Name", "Date Lane")
  tab.type("Pan along the street", "50")
  tab.click("Undo")
  expect tab.value("Name") == "Fig Lane" and center(tab) == 5000.0

  tab.click("Undo")
  expect stored_plans(tab) == [fig_lane()] and tab.value("From (m)") == "13.6"
  expect center(tab) == 1910.0 and not is_asking(tab) and tab.is_disabled("Undo")
  tab.click("Try it")
  expect plate(tab)[1..] == ["2 of 3 signs", "0:08"]
}

test "two tabs build at once without undoing each other's work" {
  (first, second) = (open_workshop(pear_lane()), open_workshop(pear_lane()))
  add(first, "Wall")
  second.type("Name", "Fig Lane")
  expect first.is_disabled("Undo") and first.value("Name") == "Fig Lane"
  expect stored_plans(first).map(it => (it.draft.name, it.draft.pieces.size)) == [("Fig Lane", 3)]

  for tab in [first, second] { tab.click("Town") }
  for tab in [first, second] { tab.click("Build a street") }
  first.type("Name", "First")
  second.type("Name", "Second")
  expect stored_plans(first).map(it => it.draft.name) == ["Fig Lane", "First", "Second"]
}

test "Undo asks too, if another tab has crossed the street meanwhile" {
  set_time_limit(120s)
  builder = open_workshop(changed(pear_lane(), :piece(crates), none))
  add(builder, "Crates")
  fill(builder, [("From (m)", "8.6")])
  player = open_street("Pear Lane")
  follow(player, plain_way)

  builder.click("Undo")
  builder.click("Leave it")
  expect stored_plans(builder) == [pear_lane()] and player.count(css(".finish")) == 1
  builder.click("Undo")
  builder.click("Yes, change it")
  expect plate(player) == ["Pear Lane", "0 of 2 signs", "0:00"] and not builder.is_disabled("Undo")
}
