// Ways for page tests to use the workshop.
import test_tabs { BrowserTab, css, role }
import ../built/plan { Plan }
import ../built/samples { fig_lane, plain_way }
import ./drawn { numbers }
import ./tabs { follow, open_built }

// What the Selected list calls each thing in Pear Lane and Fig Lane.
pub const the_stall = "Stall, 3.0 to 6.2 m"
pub const the_crates = "Crates, 8.6 to 11.0 m"
pub const the_barrels = "Barrels, 13.6 to 16.0 m"
pub const the_pears = "Sign “Pears”, 4.6 m"
pub const the_plums = "Sign “Plums”, 9.8 m"
pub const the_figs = "Sign “Figs”, 14.8 m"

pub fn open_workshop(design: Plan) -> BrowserTab {
  tab = open_built(design)
  tab.click("Edit")
  tab
}

// Fig Lane's workshop, after the plain way.
pub fn edit_at_plums() -> BrowserTab {
  tab = open_built(fig_lane())
  follow(tab, plain_way)
  tab.click("Edit")
  tab
}

pub fn fill(tab: BrowserTab, fields: [(Str, Str)]) {
  for (name, text) in fields {
    tab.type(name, text)
    tab.press("enter")
  }
}

pub fn add(tab: BrowserTab, what: Str) {
  tab.click("Add")
  tab.click(role(:menuitem, what))
}

pub fn choose_and_click(tab: BrowserTab, thing: Str, button: Str) {
  tab.type("Selected", thing)
  tab.click(button)
}

// What the question says would be lost.
pub fn warning_shown(tab: BrowserTab) -> Text {
  text = tab.texts(css("dialog.confirm p")).join("")
  text.strip_suffix(" Undo won't bring back what's lost.") else panic("it asks: {text}")
}

// How far along the street the middle of the picture is, in centimeters.
pub fn center(tab: BrowserTab) -> F64 {
  box = numbers(tab, "#picture", "viewBox")
  box[0] + box[2] / 2.0
}
