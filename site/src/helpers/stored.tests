// Ways for page tests to fill the browser's storage, and to read it back.
import test_tabs { BrowserTab }
import ../built/own { Own }
import ../built/plan { Plan }
import ../rules/crossing { Crossing }

// The keys are written out here, and not taken from the page, so that tests fail if it changes one.
pub const album_key = "album"
pub const last_street_key = "street"
const muted_key = "muted"
const street_prefix = "built/"
const crossing_prefix = "crossing/"

// This is the street's id too. The map lists streets by their numbers.
pub fn street_key(number: Int) -> Text { street_prefix + number.zero_pad(2) }

pub fn crossing_key(id: Str) -> Text { crossing_prefix + id }

// Sound needs a real browser, and the simulated one is much quicker.
pub fn mute(tab: BrowserTab) { tab.store(:local, muted_key, "true") }

// The page hears each of these three as another tab's doing.
pub fn store_street(tab: BrowserTab, number: Int, design: Plan) {
  store_own(tab, number, Own { plan: design })
}

pub fn store_own(tab: BrowserTab, number: Int, built: Own) {
  tab.store(:local, street_key(number), built.to_text())
}

pub fn store_crossing(tab: BrowserTab, number: Int, left: Crossing) {
  tab.store(:local, crossing_key(street_key(number)), left.kept()?.to_text())
}

pub fn stored_crossing(tab: BrowserTab, number: Int) -> Text? {
  tab.stored(:local, crossing_key(street_key(number)))
}

pub fn has_stored_crossings(tab: BrowserTab) -> Bool {
  tab.stored_keys(:local).any(key => key.starts_with(crossing_prefix))
}

pub fn stored_plans(tab: BrowserTab) -> List<Plan> {
  tab.stored_keys(:local)
    .filter(key => key.starts_with(street_prefix))
    .sorted()
    .filter_map(key => Own.from_text(tab.stored(:local, key) else "")?.plan)
}

// Every key in storage, with what it holds.
pub fn everything(tab: BrowserTab) -> List<(Text, Text?)> {
  tab.stored_keys(:local).sorted().map(key => (key, tab.stored(:local, key)))
}
