// Ways for page tests to open the game, and to play it.
import test_tabs { BrowserTab, css, open_tab, wait }
import ../built/plan { Plan }
import ../rules/motion
import ../rules/route
import ../town/place { Place }
import ./stored { mute, store_street }

// Tabs share their storage unless they name different browsers.
pub fn open_quietly(browser: Str = "tab") -> BrowserTab {
  tab = open_tab("/", browser: browser)
  mute(tab)
  tab
}

// It's one of the town's, or one that's stored already.
pub fn open_street(name: Str) -> BrowserTab {
  tab = open_quietly()
  tab.set_frame_rate(20)
  choose_street(tab, name)
  tab
}

pub fn open_built(design: Plan, browser: Str = "tab") -> BrowserTab {
  tab = open_quietly(browser: browser)
  tab.set_frame_rate(20)
  store_street(tab, 1, design)
  choose_street(tab, design.draft.name)
  tab
}

pub fn choose_street(tab: BrowserTab, name: Str) {
  tab.click("Town")
  tab.click(name)
}

pub fn hold(tab: BrowserTab, key: Str, time: Duration) {
  tab.key_down(key)
  wait(time)
  tab.key_up(key)
}

// Holds the keys that a route names, for as long as it says.
pub fn follow(tab: BrowserTab, moves: Str) {
  for press in route.presses(moves) {
    held = press.held
    keys = [
      ("up", held.up),
      ("down", held.down),
      ("left", held.left),
      ("right", held.right),
    ].filter(((_, is_held)) => is_held)
    for (key, _) in keys { tab.key_down(key) }
    wait(1s * press.ticks / motion.ticks_a_second)
    for (key, _) in keys { tab.key_up(key) }
  }
}

pub fn cross(tab: BrowserTab, place: Place) {
  for job in place.jobs { follow(tab, job.route) }
}

pub fn is_asking(tab: BrowserTab) -> Bool { tab.count(css("dialog.confirm")) == 1 }
