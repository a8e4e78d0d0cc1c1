import test_tabs { css, open_tab }

with test_tabs

test "on a small phone, the title doesn't hide the sign that the hint points to, or the ladder" {
  tab = open_tab("/")
  (width, height) = each((360, 640), (568, 320))
  tab.resize(width, height)
  title = tab.bounding_box(css(".title"))
  expect not title.overlaps(tab.bounding_box(css(".sign.next")))
  expect not title.overlaps(tab.bounding_box(css(".ladder")))
}
