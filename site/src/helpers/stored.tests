// Ways for page tests to fill the browser's storage, and to read it back.
import test_tabs { BrowserTab }
import ../built/own { Own }
import ../built/plan { Plan }

// Stores a street as another tab would. The map lists them by their numbers.
pub fn store_street(tab: BrowserTab, number: Int, design: Plan) {
  tab.store(:local, "built/{number.zero_pad(2)}", Own { plan: design }.to_text())
}

pub fn stored_plans(tab: BrowserTab) -> List<Plan> {
  tab.stored_keys(:local)
    .filter(key => key.starts_with("built/"))
    .sorted()
    .filter_map(key => Own.from_text(tab.stored(:local, key) else "")?.plan)
}

// Every key in storage, with what it holds.
pub fn everything(tab: BrowserTab) -> List<(Text, Text?)> {
  tab.stored_keys(:local).sorted().map(key => (key, tab.stored(:local, key)))
}
