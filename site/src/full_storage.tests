// What he's told, and what a reload finds, when the browser refuses to store something.
import test_tabs { BrowserTab, css, role }
import ./built/plan { Board }
import ./built/samples {
  changed, fig_lane, one_more_jump, pear_lane, plain_way, played, plums, quick_way, to_pears,
}
import ./helpers/building {
  add, choose_and_click, edit_at_plums, fill, open_workshop, the_figs, the_pears, the_plums,
  the_stall, warning_shown,
}
import ./helpers/drawn { map_notes, picture, plate }
import ./helpers/sharing { link_of }
import ./helpers/stored { store_crossing, stored_crossing, stored_plans }
import ./helpers/tabs { choose_street, follow, is_asking, open_built, open_quietly, open_street }
import ./rules/kept { Kept }

with test_tabs

test "if storage is full he's told, and his signs still outlast a visit to another street" {
  tab = open_street("Market Row")
  tab.set_storage_full(true)
  follow(tab, to_pears)
  expect plate(tab)[1] == "1 of 4 signs"
  expect tab.texts(role(:alert)) == ["Not saved"]

  choose_street(tab, "Fish Street")
  choose_street(tab, "Market Row")
  expect plate(tab) == ["Market Row", "1 of 4 signs", "0:03"]

  tab.set_storage_full(false)
  follow(tab, "up 0.1")
  expect not tab.is_visible("Not saved")
  tab.reload()
  expect plate(tab)[1] == "1 of 4 signs"
}

test "if storage is full he's told, and the street lasts until it can be saved" {
  tab = open_workshop(pear_lane())
  tab.set_storage_full(true)
  add(tab, "Wall")
  expect tab.texts(role(:alert)) == ["Not saved"] and tab.count(css(".prop.wall")) == 1

  tab.set_storage_full(false)
  add(tab, "Wall")
  expect not tab.is_visible("Not saved") and stored_plans(tab)[0].draft.pieces.size == 4
}

test "a name that isn't saved lasts until a reload, and the crossing is saved without it" {
  tab = edit_at_plums()
  tab.set_storage_full(true)
  tab.type("Name", "Date Lane")
  tab.set_storage_full(false)
  tab.click("Try it")
  tab.press("b")
  expect plate(tab)[..2] == ["Date Lane", "1 of 3 signs"] and tab.is_visible("Not saved")

  tab.reload()
  expect plate(tab) == ["Fig Lane", "1 of 3 signs", "0:08"] and not tab.is_visible("Not saved")
}

test "an edit that isn't saved holds up no other street's crossing" {
  set_time_limit(120s)
  tab = edit_at_plums()
  tab.set_storage_full(true)
  choose_and_click(tab, the_pears, "Along: 0.1 m more")
  tab.click("Yes, change it")
  tab.set_storage_full(false)
  choose_street(tab, "Market Row")
  follow(tab, to_pears)
  expect plate(tab)[1] == "1 of 4 signs" and not tab.is_visible("Not saved")
  choose_street(tab, "Fig Lane")
  expect plate(tab)[1] == "0 of 3 signs" and tab.is_visible("Not saved")

  tab.reload()
  expect plate(tab) == ["Fig Lane", "2 of 3 signs", "0:08"] and stored_plans(tab) == [fig_lane()]
  expect map_notes(tab)[0] == ["Not crossed yet", "1 of 4 signs so far"]
}

test "a link opens though storage is full, and its street is saved with its first record" {
  tab = open_quietly()
  tab.set_storage_full(true)
  tab.visit(link_of(pear_lane().draft, played(pear_lane(), plain_way).route()))
  tab.set_frame_rate(20)
  expect plate(tab)[0] == "Pear Lane" and tab.is_visible("Not saved")

  tab.set_storage_full(false)
  follow(tab, quick_way)
  expect tab.texts(css(".verdict")) == ["A new time to beat: 0:07"]
  expect not tab.is_visible("Not saved")

  tab.reload()
  expect stored_plans(tab) == [pear_lane()]
  expect map_notes(tab)[5] == ["2 of 2 signs in 0:07", "Time to beat: 0:07"]
}

test "if storage refuses an edit, a reload finds a street and a crossing that fit each other" {
  tab = edit_at_plums()
  tab.set_storage_full(true)
  add(tab, "Sign")
  fill(tab, [("Up (m)", "12"), ("Along (m)", "1")])
  expect tab.is_visible("Not saved")

  tab.set_storage_full(false)
  next = each("play", "rename", "nudge")
  if next == "rename" { tab.type("Name", "Date Lane") }
  if next == "nudge" { tab.click("Up: 0.1 m less") }
  if next == "play" {
    tab.click("Try it")
    follow(tab, "up 0.5, rest 1")
  }

  expect tab.is_visible("Not saved") == (next == "play")
  tab.reload()
  expect picture(tab).signs == ["Pears", "Plums"]
  expect plate(tab)[1] == if next == "play" { "2 of 3 signs" } else { "2 of 4 signs" }
}

test "an edit that isn't saved leaves the stored signs, until the street can be saved" {
  set_time_limit(120s)
  tab = edit_at_plums()
  tab.set_storage_full(true)
  choose_and_click(tab, the_pears, "Along: 0.1 m more")
  expect warning_shown(tab) == "2 signs would go blank."
  tab.click("Yes, change it")
  expect tab.is_visible("Not saved")

  is_saved = each(false, true)
  if is_saved {
    tab.set_storage_full(false)
    tab.type("Name", "Date Lane")
  }

  tab.reload()
  if is_saved { choose_street(tab, "Date Lane") }
  expect (stored_plans(tab)[0].draft.signs[0].x, plate(tab)[1..].join(", "))
    == if is_saved { (47, "0 of 3 signs, 0:00") } else { (46, "2 of 3 signs, 0:08") }
}

// Fig Lane's workshop at Plums, where storage has just refused an edit that cost that many signs.
fn after_a_refused_edit(cost: Int) -> BrowserTab {
  tab = open_built(fig_lane())
  tab.set_frame_rate(10)
  store_crossing(tab, 1, played(fig_lane(), plain_way))
  tab.click("Edit")
  tab.set_storage_full(true)
  choose_and_click(tab, [the_figs, the_plums, the_pears][cost], "Along: 0.1 m more")
  if cost > 0 { tab.click("Yes, change it") }
  tab
}

type Sequel = nothing | undo | undo_with_room | edit_again | rename | leave | finish | start_over

test "whatever follows a refused edit, a street that's unchanged in storage keeps its crossing" {
  set_time_limit(120s)
  (cost, sequel) = (each(0..3), each(Sequel.all))
  tab = after_a_refused_edit(cost)
  if sequel is :undo_with_room | :leave | :start_over { tab.set_storage_full(false) }
  match sequel {
    :undo | :undo_with_room => tab.click("Undo")
    :edit_again => choose_and_click(tab, the_stall, "Remove")
    :rename => tab.type("Name", "Date Lane")
    else => {}
  }

  if is_asking(tab) { tab.click("Yes, change it") }
  tab.click("Try it")
  expect sequel == :edit_again or plate(tab)[1] == "{2 - cost} of 3 signs"
  match sequel {
    :undo => if cost == 1 { tab.press("b") }
    :leave => choose_street(tab, "Fish Street")
    :finish => finish_from(tab, 2 - cost)
    :start_over => tab.click("Start over")
    else => {}
  }

  if is_asking(tab) { tab.click("Yes, start over") }
  tab.reload()
  expect stored_plans(tab) == [fig_lane()]
  expect stored_crossing(tab, 1) == played(fig_lane(), plain_way).kept()?.to_text()
}

fn finish_from(tab: BrowserTab, signs: Int) {
  if signs == 0 { follow(tab, to_pears) }
  for _ in max(signs, 1)..3 { follow(tab, one_more_jump) }
  expect tab.count(css(".finish")) == 1
}

type Rescue = rename | finish | link | play_after_undo | delete

test "however the street comes to be stored after all, its crossing follows" {
  set_time_limit(120s)
  tab = after_a_refused_edit(1)
  tab.set_storage_full(false)
  rescue = each(Rescue.all)
  match rescue {
    :rename => tab.type("Name", "Date Lane")
    :finish => {
      tab.click("Try it")
      finish_from(tab, 1)
    }
    :link => {
      moved = changed(fig_lane(), :sign(plums), :sign(Board { ..plums, x: 99 }))
      tab.visit(link_of(moved.draft, played(moved, "{plain_way}, {one_more_jump}").route()))
    }
    :play_after_undo => {
      tab.click("Undo")
      tab.click("Try it")
      follow(tab, "up 0.5, rest 1")
    }
    :delete => {
      tab.click("Town")
      tab.click("Delete Fig Lane")
      tab.click("Yes, delete it")
    }
  }

  expect not tab.is_visible("Not saved")
  stored = Kept.from_text(stored_crossing(tab, 1) else "")
  expect (stored?.signs.size else 0) == if rescue is :finish | :delete { 0 } else { 1 }
}
