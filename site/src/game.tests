import random
import test_tabs { BrowserTab, css, wait }
import ./helpers/drawn {
  Picture, drawn_curve, drawn_ends, drawn_pose, is_near, map_notes, numbers, picture, plate,
}
import ./helpers/tabs { choose_street, cross, follow, open_street }
import ./rules/space { point }

with test_tabs

fn chalk(tab: BrowserTab) -> Text? { tab.attribute(css(".chalk"), "transform") }

fn is_tip_at_can(tab: BrowserTab) -> Bool {
  can = numbers(tab, ".can", "transform")
  drawn_curve(tab).last() is some(tip) and is_near(tip, point(can[0], -can[1]) / 100.0, 0.13)
}

test "Back a sign frees a ladder that's jammed in the alley, where Retry can't" {
  set_time_limit(120s)
  tab = open_street("The Rooftops")
  tab.set_frame_rate(60)
  jobs = town.places[3].jobs
  for job in jobs[..2] { follow(tab, job.route) }
  at_pianos = chalk(tab)
  follow(tab, "right 2.4, up 2, rest 1.7, right 1, up 2")
  expect plate(tab) == ["The Rooftops", "3 of 4 signs", "0:22"]

  jammed = chalk(tab)
  for _ in 0..2 { tab.press("r") }
  expect drawn_pose(tab)[0] == jammed and plate(tab)[1] == "3 of 4 signs"
  expect drawn_curve(tab).any(drop => drop.x > 20.0)

  tab.press("b")
  expect plate(tab) == ["The Rooftops", "2 of 4 signs", "0:22"]
  expect tab.texts(css(".sign.painted")) == ["Hats", "Pianos"] and drawn_pose(tab)[0] == at_pianos
  (foot, head) = drawn_ends(tab)
  expect foot.y.is_near(head.y, 0.2) and drawn_curve(tab).all(drop => drop.x < 17.0)

  follow(tab, "up 0.5")
  for job in jobs[2..] { follow(tab, job.route) }
  expect tab.texts(css(".finish dd"))[1..3] == ["4 of 4", "2"]
}

// The start has a way on, as town.tests shows. So no checkpoint is a trap if each leads back there.
test "in any street, whatever he's doing, each checkpoint leads back to the one before" {
  set_time_limit(120s)
  here = town.places[each(0..town.places.size)]
  tab = open_street(here.name)
  tab.set_frame_rate(60)
  start = picture(tab)
  var chalks = List<Text?>()
  for job in here.jobs[..3] {
    chalks.push(chalk(tab))
    follow(tab, job.route)
  }

  match each(0..3) {
    0 => tab.press("r")
    1 => follow(tab, "down+left 1.5")
    else => tab.click("Show me")
  }

  wait(500ms)
  (time, whole_curve) = (plate(tab)[2], drawn_curve(tab))
  for signs in reverse 0..3 {
    tab.press("b")
    expect plate(tab) == [here.name, "{signs} of 4 signs", time] and tab.is_visible("Show me")
    drawn = picture(tab)
    expect drawn.pose[0] == chalks[signs]
    expect drawn.signs == here.jobs[..signs].map(job => job.words)
    expect drawn.curve == whole_curve[..drawn.curve.size]
    expect signs == 0 or is_tip_at_can(tab)
  }

  expect picture(tab) == start
}

test "Back a sign works after a fall, and takes one sign however long its key is held" {
  tab = open_street("The Rooftops")
  for job in town.places[3].jobs[..2] { follow(tab, job.route) }
  follow(tab, "right 2.4, up 2, rest 6")
  expect tab.is_visible("Down into the alley!")

  tab.key_down("b")
  tab.key_repeat("b")
  tab.key_up("b")
  expect tab.texts(css(".sign.painted")) == ["Hats"] and not tab.is_visible("Down into the alley!")
  tab.click("Back a sign")
  expect plate(tab)[1] == "0 of 4 signs"
}

test "with no sign painted, B doesn't retry, let go of a key or end a lesson" {
  tab = open_street("Market Row")
  expect tab.is_disabled("Back a sign")
  tab.key_down("right")
  wait(1s)
  tab.press("b")
  expect tab.attribute("Lean right", "aria-pressed") == "true" and not tab.is_disabled("Retry")

  tab.click("Show me")
  tab.press("b")
  expect tab.is_visible("My turn")
}

test "B changes nothing in a finished street" {
  tab = open_street("Market Row")
  cross(tab, town.places[0])
  (before, figures) = (picture(tab), tab.texts(css(".finish dd")))
  tab.press("b")
  expect picture(tab) == before and tab.texts(css(".finish dd")) == figures
  expect figures[1] == "4 of 4" and tab.is_disabled("Back a sign")
}

test "after a reload he's at his checkpoint, with his time and the way back" {
  tab = open_street("Market Row")
  start = picture(tab)
  follow(tab, town.places[0].jobs[0].route)
  apples_chalk = chalk(tab)
  follow(tab, town.places[0].jobs[1].route)
  (bakery_chalk, curve) = (chalk(tab), drawn_curve(tab))
  wait(5s)
  expect plate(tab) == ["Market Row", "2 of 4 signs", "0:13"]

  tab.reload()
  wait(3s)
  expect plate(tab) == ["Market Row", "2 of 4 signs", "0:13"] and tab.is_disabled("Retry")
  at_bakery = picture(tab)
  expect at_bakery.pose[0] == bakery_chalk and at_bakery.curve == curve[..at_bakery.curve.size]
  expect is_tip_at_can(tab)

  tab.press("b")
  expect drawn_pose(tab)[0] == apples_chalk and plate(tab)[1] == "1 of 4 signs"
  for _ in 0..2 {
    tab.press("b")
    expect picture(tab) == start and plate(tab) == ["Market Row", "0 of 4 signs", "0:13"]
  }
}

test "each street keeps its crossing, and the page opens in the one that he was last in" {
  tab = open_street("Market Row")
  follow(tab, town.places[0].jobs[0].route)
  tab.press("r")
  at_apples = picture(tab)
  choose_street(tab, "The Rooftops")
  follow(tab, town.places[3].jobs[0].route)

  tab.reload()
  expect plate(tab)[..2] == ["The Rooftops", "1 of 4 signs"]
  notes = map_notes(tab)
  expect notes[0] == ["Not crossed yet", "1 of 4 signs so far"] and notes[3] == notes[0]
  expect notes[1] == ["Not crossed yet"]

  choose_street(tab, "Market Row")
  expect picture(tab) == at_apples and plate(tab) == ["Market Row", "1 of 4 signs", "0:03"]
}

test "a finished street isn't kept, and its count of retries had outlasted a reload" {
  tab = open_street("Market Row")
  jobs = town.places[0].jobs
  follow(tab, jobs[0].route)
  tab.press("r")
  follow(tab, "down 0.5")
  tab.reload()
  follow(tab, "up 0.5")
  for job in jobs[1..] { follow(tab, job.route) }
  expect tab.texts(css(".finish dd"))[..3] == ["0:34", "4 of 4", "1"]

  tab.reload()
  expect plate(tab) == ["Fish Street", "0 of 4 signs", "0:00"]
  expect map_notes(tab)[0] == ["4 of 4 signs in 0:34"]
  choose_street(tab, "Market Row")
  expect plate(tab) == ["Market Row", "0 of 4 signs", "0:00"]

  follow(tab, jobs[0].route)
  expect map_notes(tab)[0] == ["4 of 4 signs in 0:34", "1 of 4 signs so far"]
}

test "if the street that he was last in has nothing kept, the page opens at the first uncrossed" {
  tab = open_street("The Rooftops")
  follow(tab, town.places[3].jobs[0].route)
  choose_street(tab, "Frost Fair")
  tab.reload()
  expect plate(tab) == ["Market Row", "0 of 4 signs", "0:00"]
}

test "Start over asks before it takes a sign, and nothing moves while it asks" {
  tab = open_street("Market Row")
  start = picture(tab)
  follow(tab, town.places[0].jobs[0].route)
  tab.key_down("right")
  wait(1s)
  (asked_at, before) = (plate(tab), picture(tab))
  tab.click("Start over")
  for key in ["r", "b", "m"] { tab.press(key) }
  wait(3s)
  expect plate(tab) == asked_at and picture(tab) == before

  if each(true, false) { tab.click("Keep going") } else { tab.press("escape") }
  expect plate(tab) == asked_at and picture(tab) == before
  expect tab.attribute("Lean right", "aria-pressed") == "false"
  tab.key_up("right")
  wait(1s)
  expect plate(tab)[2] != asked_at[2]

  tab.click("Start over")
  tab.click("Yes, start over")
  expect tab.is_focused(css("#game"))
  for _ in 0..2 {
    expect plate(tab) == ["Market Row", "0 of 4 signs", "0:00"] and picture(tab) == start
    tab.reload()
  }
}

test "with no sign to lose, nothing asks" {
  tab = open_street("Market Row")
  (is_over, button) = each((false, "Start over"), (true, "Start over"), (true, "Cross it again"))
  if is_over { cross(tab, town.places[0]) } else { follow(tab, "right 1.5") }
  wait(1s)
  tab.click(button)
  expect plate(tab) == ["Market Row", "0 of 4 signs", "0:00"] and tab.count(css("dialog")) == 0
}

test "no button but Back a sign takes a sign at one press" {
  tab = open_street("Market Row")
  follow(tab, town.places[0].jobs[0].route)
  labels = tab.texts(css(".tools button span, .advice button"))
  expect labels.has("Start over")
  for label in labels.filter(it => it != "Back a sign") {
    tab.click(label)
    tab.press("escape")
    expect plate(tab)[1] == "1 of 4 signs"
  }

  tab.reload()
  expect plate(tab)[1] == "1 of 4 signs"
}

type Step = paint | stray | idle | retry | back | watch | reload | change_street

// What the player remembers of a street: the chalk at each checkpoint, and the clock.
data Memory { chalks: List<Text?> = [], time: Text = "0:00" }

test "whatever he does in two streets, only Back a sign takes a sign, and no time is forgiven" {
  set_time_limit(120s)
  var dice = random.new(each(1, 2, 3))
  tab = open_street("Market Row")
  streets = [town.places[0], town.places[3]]
  var memories = [Memory {}, Memory {}], at = 0

  // How each checkpoint looked when he first went back to it, by its street and its count of signs.
  var pictures = Map<(Int, Int), Picture>()

  for _ in 0..40 {
    signs = memories[at].chalks.size
    step = if signs == 0 and dice.below(2) == 0 {
      :paint
    } else {
      Step.all[dice.below(Step.all.size)]
    }

    match step {
      :paint => {
        if signs == 2 { continue }
        tab.press("r")

        // The second route begins at the end rung, which is uphill from Apples, and down from Hats.
        if signs > 0 { follow(tab, ["up 0.5", "down 0.5"][at]) }
        follow(tab, streets[at].jobs[signs].route)
        memories[at].chalks.push(chalk(tab))
        _ = pictures.swap_remove((at, signs + 1))
      }
      :stray => follow(tab, "down+left 1.3")
      :idle => wait(1.7s)
      :retry => tab.press("r")
      :back => {
        tab.press("b")
        _ = memories[at].chalks.pop()
      }
      :watch => if tab.is_visible("Show me") { tab.click("Show me") }
      :reload => {
        tab.reload()
        if signs == 0 { at = 0 }
      }
      :change_street => {
        at = 1 - at
        choose_street(tab, streets[at].name)
      }
    }

    edit memory = memories[at]
    [name, progress, time] = plate(tab) else panic("an odd nameplate")
    expect name == streets[at].name and progress == "{memory.chalks.size} of 4 signs"
    if step is :reload | :change_street {
      expect time == if memory.chalks.is_empty() { "0:00" } else { memory.time }
    } else {
      expect time >= memory.time
    }

    memory.time = time
    if step is :retry | :back | :reload | :change_street and memory.chalks.last() is some(line) {
      drawn = picture(tab)
      expect drawn.pose[0] == line
      expect drawn == pictures.get_or_insert((at, memory.chalks.size), copy drawn)
    }
  }
}
