import test_tabs { css, open_tab }
import ../helpers/screens { open_on_phone, phones }

with test_tabs

test "on a small phone, the title doesn't hide the sign that the hint points to, or the ladder" {
  tab = open_tab("/")
  (width, height) = each((360, 640), (568, 320))
  tab.resize(width, height)
  title = tab.bounding_box(css(".title"))
  expect not title.overlaps(tab.bounding_box(css(".sign.next")))
  expect not title.overlaps(tab.bounding_box(css(".ladder")))
}

// These are on either side of the sizes at which the layout changes.
const other_screens: List<(Int, Int)> = [
  (375, 553), (390, 844), (430, 932), (600, 600), (703, 512), (704, 512), (768, 1024), (799, 400),
  (800, 360), (800, 511), (833, 600), (932, 430), (1024, 511), (1024, 600), (1024, 768),
  (1151, 700), (1152, 600), (1247, 650), (1248, 600), (1280, 720), (1366, 640), (1664, 800),
  (1920, 1080),
]

test "on a first visit, on any screen, the title is whole and covers nothing that matters" {
  set_time_limit(120s)
  tab = open_on_phone(360, 700)
  var spoiled = List<(Int, Int)>()
  for (width, height) in phones + other_screens {
    tab.resize(width, height)
    title = tab.bounding_box(css(".title"))
    others = css(".painter, .ladder, .sign.next, .plate, .tools, .advice, .gauges, .pair")
    if title.x < 0.0
        or title.y < 0.0
        or title.x + title.width > F64(width)
        or tab.bounding_boxes(others).any(box => box.overlaps(title)) {
      spoiled.push((width, height))
    }

    expect tab.is_visible(css(".title .name"))
  }

  expect spoiled == []
}
