// Ways for page tests to make a link, and to open one.
import test_tabs { BrowserTab, css, open_blank_tab }
import ../built/dare { forged }
import ../built/plan { Draft }
import ../rules/route { Route }
import ./stored { mute }

// The link that Share shows and copies, without the site's name.
pub fn shared(tab: BrowserTab) -> Text {
  tab.click("Share")
  link = tab.value("Link")
  expect tab.copied() == link and tab.is_visible("Copied.") and link.starts_with("http")
  tab.click("Close")
  "/#" + (link.cut('#').1 else panic("it has no fragment"))
}

// Why Share has no link to show.
pub fn excuse(tab: BrowserTab) -> Text {
  tab.click("Share")
  expect tab.count(css(".share input")) == 0
  text = tab.texts(css(".share p")).join("")
  tab.click("Close")
  text
}

pub fn link_of(street: Draft, way: Route) -> Text { "/#street={forged(street, way)}" }

pub fn open_as_friend(link: Str) -> BrowserTab {
  tab = open_blank_tab(browser: "friend")
  mute(tab)
  tab.visit(link)
  tab.set_frame_rate(20)
  tab
}
