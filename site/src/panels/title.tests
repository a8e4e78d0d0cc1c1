import test_tabs { css, open_tab }
import ../helpers/screens { every_screen, is_clear_of, is_on_screen, open_on_phone }

with test_tabs

test "on a small phone, the title doesn't hide the sign that the hint points to, or the ladder" {
  tab = open_tab("/")
  (width, height) = each((360, 640), (568, 320))
  tab.resize(width, height)
  expect is_clear_of(tab, ".title", ".sign.next") and is_clear_of(tab, ".title", ".ladder")
}

// On a narrower one it can overlap the buttons, as README.md's limits say.
test "on a first visit, from 360 pixels wide, the title is whole and covers nothing that matters" {
  set_time_limit(120s)
  tab = open_on_phone(360, 700)
  var spoiled = List<(Int, Int)>()
  for (width, height) in every_screen {
    if width < 360 { continue }
    tab.resize(width, height)
    others = ".painter, .ladder, .sign.next, .plate, .tools, .advice, .gauges, .pair"
    if not is_on_screen(tab, ".title") or not is_clear_of(tab, ".title", others) {
      spoiled.push((width, height))
    }

    expect tab.is_visible(css(".title .name"))
  }

  expect spoiled == []
}
