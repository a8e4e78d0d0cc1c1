// The questions that come before anything is lost.
import test_tabs { BrowserTab, css, wait }
import ./built/samples { crossed, fig_lane, one_more_jump, plain_way, played }
import ./helpers { choose_street, map_notes, middle, open_on_phone, stored_plans, tap_at }
import ./workshop/workshop { is_asking }

with test_tabs

const the_stall = "Stall, 3.0 to 6.2 m"
const all_there: List<Text> = ["3 of 3 signs in 0:13", "Time to beat: 0:13", "2 of 3 signs so far"]

// Fig Lane, with a record, a route and two painted signs.
fn open_with_much_to_lose(width: Int, height: Int) -> BrowserTab {
  tab = open_on_phone(width, height)
  tab.set_reduced_motion(true)
  tab.set_frame_rate(10)
  tab.store(:local, "built/01", crossed(fig_lane(), "{plain_way}, {one_more_jump}").to_text())
  tab.store(:local, "crossing/built/01", played(fig_lane(), plain_way).kept()?.to_text())
  choose_street(tab, "Fig Lane")
  tab
}

fn decline(tab: BrowserTab) {
  if is_asking(tab) { tab.press("escape") }
}

test "tapping on at a nudge button loses nothing, but one tap on the yes makes the change" {
  set_time_limit(120s)
  tab = open_with_much_to_lose(667, 375)
  tab.tap("Edit")
  tab.type("Selected", the_stall)
  spot = middle(tab.bounding_box("Bottom: 0.1 m more"))
  for (taps, gap) in [(2, 600ms), (10, 250ms), (10, 2s)] {
    for _ in 0..taps {
      tap_at(tab, spot)
      wait(gap)
    }

    decline(tab)
    expect map_notes(tab)[5] == all_there and stored_plans(tab) == [fig_lane()]
  }

  tap_at(tab, spot)
  wait(600ms)
  tap_at(tab, middle(tab.bounding_box("Yes, change it")))
  expect tab.value("Bottom (m)") == "0.1" and map_notes(tab)[5] == ["Not crossed yet"]
}
