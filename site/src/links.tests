import random
import test_tabs { becomes_true, css }
import ./built/own { Own }
import ./built/plan { Board, Draft, Plan }
import ./built/samples {
  block, changed, crossed, fig_lane, one_more_jump, pear_lane, pears, plain_way, played, plums,
  quick_way, to_pears,
}
import ./helpers/building { open_workshop, the_crates, the_plums }
import ./helpers/drawn { map_notes, picture, plate }
import ./helpers/sharing { excuse, link_of, open_as_friend, shared }
import ./helpers/stored {
  album_key, everything, last_street_key, store_own, store_street, stored_plans,
}
import ./helpers/tabs { choose_street, follow, open_built, open_quietly }
import ./rules/route { Leg, Route }
import ./town/town

with test_tabs

fn plain_link() -> Text {
  link_of(pear_lane().draft, played(pear_lane(), plain_way).route())
}

test "Share says what's needed until there's a route, and again once the street has changed" {
  set_time_limit(120s)
  tab = open_built(changed(pear_lane(), none, :sign(Board { x: 10, y: 120, words: "Figs" })))
  tab.click("Edit")
  expect excuse(tab).contains("must be crossed first")
  tab.click("Try it")
  follow(tab, "{plain_way}, rest 1")
  expect excuse(tab).contains("Every sign must be painted")

  tab.click("Edit")
  tab.type("Selected", "Sign “Figs”, 1.0 m")
  tab.click("Remove")
  tab.click("Yes, change it")
  tab.click("Try it")
  follow(tab, "{samples.one_more_jump}, rest 1")
  from_card = shared(tab)
  tab.click("Edit")
  expect shared(tab) == from_card

  tab.type("Selected", the_crates)
  tab.click("From: 0.1 m more")
  tab.click("Yes, change it")
  tab.click("Undo")
  expect stored_plans(tab) == [pear_lane()] and excuse(tab).contains("must be crossed first")
}

test "a friend gets the street and the quicker route, but no record, and can delete it for good" {
  set_time_limit(120s)
  builder = open_built(pear_lane())
  follow(builder, "{plain_way}, rest 1")
  slower = shared(builder)
  builder.click("Cross it again")
  follow(builder, "right 1.8, up 1.4, rest 1, down 3.5")
  builder.press("r")
  builder.reload()
  follow(builder, "up 0.5, right 2.7, up 2, rest 1")
  quicker = shared(builder)

  tab = open_as_friend(slower)
  expect plate(tab) == ["Pear Lane", "0 of 2 signs", "0:00"] and tab.address() == "/"
  expect map_notes(tab)[5..] == [["Not crossed yet", "Time to beat: 0:08"]]
  tab.click("Show me")
  expect becomes_true(5s, () => tab.texts(css(".sign.painted")) == ["Pears"])
  tab.click("My turn")
  follow(tab, to_pears)
  for link in [quicker, slower] {
    tab.visit(link)
    expect plate(tab)[..2] == ["Pear Lane", "1 of 2 signs"]
    expect map_notes(tab)[5..] == [["Not crossed yet", "Time to beat: 0:07", "1 of 2 signs so far"]]
  }

  tab.click("Town")
  tab.click("Delete Pear Lane")
  tab.click("Yes, delete it")
  tab.reload()
  expect map_notes(tab).size == 5
}

const fig_lane_code = "gltyBI2EbC3fMNNxpcBIRmlnIExhbmWjBo0lUDsGVSx7H4c6_gDAPfcYPgzAblYYHgDApUIYbgzAblYYVgDAWdkYoAzAblYYiMAQ_aMDi634sj32GC4YJkVQZWFycxhiGCZFUGx1bXMYlBgmREZpZ3OBQS-jArYaInoBogLbfQ-gGbABCBkAAQEApALbfQ-gGFABGPAAGYgCCBl_AQEAowLbfQ-gGNkBGYgCCBl_AQHuAdmh"

test "Fig Lane's link is just what it always was, and a friend shares the very same one" {
  moves = "{plain_way}, {one_more_jump}"
  expect played(fig_lane(), moves).ticks == 3287

  builder = open_built(fig_lane())
  builder.set_frame_rate(240)
  follow(builder, "{moves}, rest 1")
  link = shared(builder)
  expect link == "/#street={fig_lane_code}"

  friend = open_as_friend(link)
  friend.click("Edit")
  expect shared(friend) == link
}

test "a reworded street keeps its route, and its link has just the new words" {
  builder = open_built(pear_lane())
  follow(builder, plain_way)
  builder.click("Edit")
  builder.type("Name", "Market Row")
  builder.type("Weather", "Snow")
  builder.type("Selected", the_plums)
  builder.type("Words", "Crème <b>")

  tab = open_as_friend(plain_link())
  tab.visit(shared(builder))
  expect plate(tab)[0] == "Market Row" and tab.texts(css(".sign")) == ["Pears", "Crème <b>"]
  expect tab.count(css(".game.snow")) == 1
    and stored_plans(tab) == [pear_lane()] + stored_plans(builder)
}

const album = `{"best":{"Market Row":{"signs":4,"ticks":8000,"trail":{"strokes":[]}}}}`

test "a bad link is refused with a message, and the game goes on as it was" {
  tab = open_quietly()
  tab.set_frame_rate(20)
  tab.store(:local, album_key, album)
  choose_street(tab, "Fish Street")
  follow(tab, town.places[1].jobs[0].route)
  tab.press("r")
  before = (everything(tab), picture(tab), plate(tab))

  (lane, plain) = (pear_lane().draft, played(pear_lane(), plain_way).route())
  for (link, reason) in [
    (Text(plain_link()[..plain_link().size - 10]), "damaged"),
    (link_of(lane, Route { legs: [Leg { presses: route.presses("right 1.8") }] }), "don't paint"),
    (link_of(Draft { ..lane, signs: [pears, Board { ..plums, y: 120 }] }, plain), "don't paint"),
    (link_of(Draft { ..lane, pieces: [block(:wall, -5, 5, 0, 20)] }, plain), "1 and 60 m"),
    (Text("/#street=%"), "damaged"),
  ] {
    tab.visit(link)
    expect tab.has_text(css(".toast"), reason)
    expect (everything(tab), picture(tab), plate(tab)) == before
    tab.reload()
    expect tab.count(css(".toast")) == 0
  }

  expect map_notes(tab)[..2]
    == [["4 of 4 signs in 0:33"], ["Not crossed yet", "1 of 4 signs so far"]]
}

test "with 20 streets, a link opens only if it's to one of them" {
  tab = open_quietly()
  for number in 0..20 { store_street(tab, number, Plan.blank()) }
  before = everything(tab)
  tab.visit(plain_link())
  expect tab.has_text(css(".toast"), "20 streets") and everything(tab) == before

  store_street(tab, 7, pear_lane())
  tab.visit(plain_link())
  expect plate(tab)[0] == "Pear Lane" and stored_plans(tab).size == 20
  expect map_notes(tab)[12] == ["Not crossed yet", "Time to beat: 0:08"]
}

test "a link that's opened in the workshop leaves it, and the street there is untouched" {
  tab = open_workshop(Plan.blank())
  tab.click("Town")
  tab.visit(plain_link())
  expect plate(tab)[0] == "Pear Lane" and tab.count(css("dialog")) == 0
  expect stored_plans(tab) == [Plan.blank(), pear_lane()]
}

test "a stored route that doesn't cross its street is never shared" {
  tab = open_quietly()
  moved = changed(pear_lane(), :sign(plums), :sign(Board { ..plums, y: 120 }))
  store_own(tab, 1, Own { ..crossed(pear_lane(), plain_way), plan: moved })
  choose_street(tab, "Pear Lane")
  tab.click("Edit")
  expect excuse(tab).contains("doesn't cross")
}

type Deed = build | rename | add_a_wall | delete | open_link

test "whatever he builds, deletes or opens, no other street changes" {
  set_time_limit(120s)
  var dice = random.new(each(1, 2))
  tab = open_built(pear_lane())
  follow(tab, "{plain_way}, rest 1")
  tab.click("Cross it again")
  follow(tab, to_pears)
  choose_street(tab, "Fish Street")
  follow(tab, town.places[1].jobs[0].route)
  tab.press("r")
  others = everything(tab).filter(((key, _)) => key != last_street_key)

  // It's another Pear Lane, but for its weather.
  twin =
    link_of(Draft { ..pear_lane().draft, weather: :rain }, played(pear_lane(), quick_way).route())
  for _ in 0..15 {
    deed = if stored_plans(tab).size == 1 {
      Deed.build
    } else {
      Deed.all[dice.below(Deed.all.size)]
    }

    newest = ".town-map li:last-child .own-tools button"
    if deed != :open_link { tab.click("Town") }
    match deed {
      :build => tab.click("Build a street")
      :open_link => tab.visit(twin)
      :delete => {
        tab.click(css("{newest}:last-child"))
        tab.click("Yes, delete it")
        tab.click("Close")
      }
      :rename => {
        tab.click(css("{newest}:first-child"))
        tab.type("Name", ["Pear Lane", "Fish Street"][dice.below(2)])
      }
      :add_a_wall => {
        tab.click(css("{newest}:first-child"))
        tab.click("Add")
        tab.click("Wall")
        if tab.is_visible("Yes, change it") { tab.click("Yes, change it") }
      }
    }

    expect others.all(((key, text)) => tab.stored(:local, key) == text)
  }
}
