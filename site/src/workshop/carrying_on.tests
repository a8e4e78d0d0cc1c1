// Carrying a crossing on after an edit.
import test_tabs { BrowserTab, css }
import ../built/plan { Board, Draft }
import ../built/samples {
  changed, fig_lane, one_more_jump, pear_lane, pears, plain_way, planned, played, plums, to_pears,
}
import ../helpers/building {
  add, center, choose_and_click, edit_at_plums, fill, the_barrels, the_crates, the_figs, the_pears,
  the_plums, warning_shown,
}
import ../helpers/drawn { Picture, map_notes, picture, plate }
import ../helpers/playing { shifted }
import ../helpers/screens { open_on_phone }
import ../helpers/sharing { excuse, link_of, open_as_friend, shared }
import ../helpers/stored { crossing_key, everything, store_street, stored_plans, street_key }
import ../helpers/tabs { choose_street, follow, is_asking, open_built, open_street }

with test_tabs

// The ladder and the painter, as the workshop draws them.
fn shown_pose(tab: BrowserTab) -> List<Text?> {
  ["#picture .ladder", "#picture .face"].map(part => tab.attribute(css(part), "transform"))
}

// The checkpoint that the moves lead to in a browser where nothing is ever edited.
fn unedited(moves: Str) -> Picture {
  tab = open_built(fig_lane(), browser: "unedited {moves}")
  follow(tab, moves)
  tab.press("r")
  seen = picture(tab)
  tab.close()
  seen
}

test "he carries on from Pears with his time and his retry, and sets a time to beat" {
  tab = open_built(pear_lane())
  follow(tab, "{to_pears}, rest 0.4, down 3.5")
  tab.press("r")
  at_pears = picture(tab)
  tab.click("Edit")
  choose_and_click(tab, the_crates, "From: 0.1 m more")
  expect not is_asking(tab) and tab.value("From (m)") == "8.7"

  tab.click("Try it")
  expect plate(tab) == ["Pear Lane", "1 of 2 signs", "0:07"] and picture(tab) == at_pears
  follow(tab, one_more_jump)
  expect tab.texts(css(".finish dd"))[..3] == ["0:12", "2 of 2", "1"]
  expect tab.texts(css(".verdict")) == ["A new time to beat: 0:07"]
}

test "what's carried on outlasts a reload in the workshop, and Back a sign leads to the start" {
  set_time_limit(120s)
  (at_plums, at_pears, at_start) = (unedited(plain_way), unedited(to_pears), unedited("rest 0.1"))
  tab = edit_at_plums()
  expect center(tab) == 1480.0 and shown_pose(tab) == at_plums.pose
  choose_and_click(tab, the_barrels, "From: 0.1 m less")
  add(tab, "Stretch of ice")
  fill(tab, [("From (m)", "20")])
  expect not is_asking(tab) and tab.value("Width (m)") == "4.0"

  tab.reload()
  expect stored_plans(tab)[0].draft.pieces.map(it => it.left) == [30, 86, 135, 200]
  expect plate(tab) == ["Fig Lane", "2 of 3 signs", "0:08"] and picture(tab) == at_plums
  for earlier in [at_pears, at_start] {
    tab.press("b")
    expect picture(tab) == earlier
  }
}

test "ice that's added 45 m beyond him costs nothing" {
  tab = open_built(samples.tile_hill())
  follow(tab, samples.up_the_hill)
  tab.press("r")
  at_hats = picture(tab)
  tab.click("Edit")
  tab.type("Pan along the street", "57")
  add(tab, "Stretch of ice")
  expect not is_asking(tab) and tab.value("From (m)") == "55.0"

  tab.click("Try it")
  expect plate(tab)[1..] == ["1 of 2 signs", "0:06"] and picture(tab) == at_hats
}

test "moving a painted sign asks first, and Undo doesn't paint it again" {
  set_time_limit(120s)
  (sign, warning, moves, progress) = each(
    (the_plums, "1 sign would go blank.", to_pears, "1 of 3 signs, 0:08"),
    (the_pears, "2 signs would go blank.", "rest 0.1", "0 of 3 signs, 0:00"),
  )
  left = unedited(moves)
  tab = edit_at_plums()
  before = everything(tab)
  choose_and_click(tab, sign, "Along: 0.1 m more")
  expect warning_shown(tab) == warning
  tab.click("Leave it")
  expect everything(tab) == before and tab.is_disabled("Undo")

  tab.click("Along: 0.1 m more")
  tab.click("Yes, change it")
  tab.click("Undo")
  expect not is_asking(tab) and stored_plans(tab) == [fig_lane()] and shown_pose(tab) == left.pose
  tab.click("Try it")
  expect plate(tab)[1..].join(", ") == progress and picture(tab) == left
}

test "the same signs stay painted when one is put before them, but not one that's left last" {
  set_time_limit(120s)
  tab = edit_at_plums()
  add(tab, "Sign")
  fill(tab, [("Up (m)", "12"), ("Along (m)", "1")])
  tab.click("Try it")
  expect plate(tab)[1] == "2 of 4 signs" and picture(tab).signs == ["Pears", "Plums"]

  tab.click("Edit")
  choose_and_click(tab, the_figs, "Remove")
  expect warning_shown(tab) == "1 sign would go blank."
  tab.click("Yes, change it")
  tab.click("Try it")
  expect plate(tab)[1] == "1 of 3 signs" and picture(tab).signs == ["Pears"]
  expect map_notes(tab)[5] == ["Not crossed yet", "1 of 3 signs so far"]
}

test "a friend's moves aren't his crossing" {
  set_time_limit(120s)
  tab = open_as_friend(link_of(pear_lane().draft, played(pear_lane(), plain_way).route()))
  at_start = picture(tab).pose
  tab.click("Edit")
  expect center(tab) == 500.0 and shown_pose(tab) == at_start
  add(tab, "Sign")
  expect warning_shown(tab) == "That clears its route."
  tab.click("Yes, change it")
  fill(tab, [("Along (m)", "14.8"), ("Words", "Figs")])
  tab.click("Try it")
  expect plate(tab) == ["Pear Lane", "0 of 3 signs", "0:00"]
}

fn finish_and_edit() -> BrowserTab {
  tab = open_built(pear_lane())
  follow(tab, plain_way)
  tab.click("Edit")
  tab
}

fn add_barrels(tab: BrowserTab) {
  add(tab, "Barrels")
  expect warning_shown(tab) == "That clears its record and its route."
  tab.click("Yes, change it")
  fill(tab, [("From (m)", "13.6"), ("Width (m)", "2.4"), ("Height (m)", "1.2")])
}

test "a finished street grows by a jump, and he carries on to a record and a link" {
  set_time_limit(120s)
  at_plums = unedited(plain_way)
  tab = finish_and_edit()
  expect center(tab) == 1480.0 and shown_pose(tab) == at_plums.pose
  add_barrels(tab)
  add(tab, "Sign")
  fill(tab, [("Words", "Figs"), ("Name", "Fig Lane")])
  expect not is_asking(tab) and stored_plans(tab) == [fig_lane()]

  tab.click("Try it")
  expect plate(tab) == ["Fig Lane", "2 of 3 signs", "0:08"] and picture(tab) == at_plums
  follow(tab, "{one_more_jump}, rest 1")
  expect tab.texts(css(".finish dd"))[..3] == ["0:13", "3 of 3", "0"]
  expect map_notes(tab)[5] == ["3 of 3 signs in 0:13", "Time to beat: 0:13"]

  friend = open_as_friend(shared(tab))
  expect plate(friend) == ["Fig Lane", "0 of 3 signs", "0:00"]
  expect map_notes(friend)[5] == ["Not crossed yet", "Time to beat: 0:13"]
}

test "a finished crossing is carried on only by a change to how the street plays" {
  set_time_limit(120s)
  tab = finish_and_edit()
  tab.type("Name", "Plum Lane")
  choose_and_click(tab, the_crates, "From: 0.1 m more")
  tab.click("Leave it")
  tab.click("Try it")
  expect plate(tab) == ["Plum Lane", "0 of 2 signs", "0:00"] and tab.is_visible("Show me")
  expect map_notes(tab)[5] == ["2 of 2 signs in 0:08", "Time to beat: 0:08"]

  follow(tab, plain_way)
  tab.click("Edit")
  choose_and_click(tab, the_crates, "From: 0.1 m more")
  expect warning_shown(tab) == "That clears its record and its route."
  tab.click("Yes, change it")
  expect excuse(tab).contains("must be crossed first")
  tab.click("Try it")
  expect plate(tab) == ["Plum Lane", "1 of 2 signs", "0:08"] and picture(tab).signs == ["Pears"]
  expect map_notes(tab)[5] == ["Not crossed yet", "1 of 2 signs so far"]
    and not tab.is_visible("Show me")
}

test "the last sign can be saved by one beyond it until he leaves the workshop, and not after" {
  set_time_limit(120s)
  tab = finish_and_edit()
  add_barrels(tab)
  detour = each("map", "reload", "Try it")
  if detour == "reload" { tab.reload() }
  if detour == "Try it" { tab.click("Try it") }
  tab.click("Town")
  tab.click("Edit Pear Lane")
  add(tab, "Sign")
  tab.click("Try it")
  expect plate(tab)[1] == if detour == "map" { "2 of 3 signs" } else { "1 of 3 signs" }
}

test "a street with one sign carries on only if another is added" {
  set_time_limit(120s)
  tab = open_built(changed(pear_lane(), :sign(plums), none))
  follow(tab, to_pears)
  tab.click("Edit")
  add_barrels(tab)
  is_added = each(true, false)
  if is_added { add(tab, "Sign") }
  tab.click("Try it")
  expect plate(tab)[1..].join(", ")
    == if is_added { "1 of 2 signs, 0:02" } else { "0 of 1 signs, 0:00" }
}

test "a tab that's playing carries on too, when another changes the street" {
  set_time_limit(120s)
  builder = edit_at_plums()
  player = open_street("Fig Lane")
  follow(player, "up 0.5")
  add(builder, "Sign")
  fill(builder, [("Up (m)", "12"), ("Along (m)", "1")])
  expect plate(player)[1] == "2 of 4 signs" and picture(player).signs == ["Pears", "Plums"]
}

test "a yes doesn't cover a sign that another tab has painted since he was asked" {
  set_time_limit(120s)
  builder = open_built(fig_lane())
  follow(builder, to_pears)
  builder.click("Edit")
  choose_and_click(builder, the_pears, "Remove")
  expect warning_shown(builder) == "1 sign would go blank."

  player = open_street("Fig Lane")
  follow(player, one_more_jump)
  builder.click("Yes, change it")
  expect warning_shown(builder) == "2 signs would go blank." and plate(player)[1] == "2 of 3 signs"
  builder.click("Yes, change it")
  expect plate(player) == ["Fig Lane", "0 of 2 signs", "0:00"]
}

test "a finished crossing gives way to one that another tab has begun, before or after Edit" {
  set_time_limit(120s)
  builder = open_built(pear_lane())
  follow(builder, plain_way)
  is_after = each(false, true)
  if is_after { builder.click("Edit") }
  player = open_street("Pear Lane")
  follow(player, "{to_pears}, rest 0.4")
  player.press("r")
  if not is_after { builder.click("Edit") }

  add_barrels(builder)
  add(builder, "Sign")
  expect plate(player) == ["Pear Lane", "1 of 3 signs", "0:04"]
}

test "on a small phone, the workshop opens with all of him in view" {
  set_time_limit(120s)
  (width, height) = each((360, 640), (568, 320))
  tab = open_on_phone(width, height)
  tab.set_frame_rate(20)
  store_street(tab, 1, pear_lane())
  choose_street(tab, "Pear Lane")
  follow(tab, plain_way)
  tab.tap("Edit")

  (frame, him) = (tab.bounding_box(css("#picture")), tab.bounding_box(css("#picture .painter")))
  expect center(tab) == 1480.0
  expect frame.x <= him.x and him.x + him.width <= frame.x + frame.width
  expect frame.y <= him.y and him.y + him.height <= frame.y + frame.height
}

test "the workshop opens no further along than it can pan" {
  far = planned(Draft {
    ..pear_lane().draft,
    pieces: [samples.block(:stall, 549, 581, 0, 12)],
    signs: [Board { ..pears, x: 565 }, Board { ..plums, x: 600 }],
  })

  var stored = played(pear_lane(), to_pears).kept() else panic("nothing is kept")
  stored.signs[0] = shifted(stored.signs[0], 51.9, 0.0)
  tab = open_built(far)
  tab.store(:local, crossing_key(street_key(1)), stored.to_text())
  tab.click("Edit")
  expect center(tab) == 6000.0
}
