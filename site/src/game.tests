import test_tabs { css }
import ./helpers { drawn_curve, drawn_ends, drawn_pose, follow, open_street, plate }

with test_tabs

test "Back a sign frees a ladder that's jammed in the alley, where Retry can't" {
  tab = open_street("The Rooftops")
  tab.set_frame_rate(60)
  jobs = town.places[3].jobs
  for job in jobs[..2] { follow(tab, job.route) }
  at_pianos = tab.attribute(css(".chalk"), "transform")
  follow(tab, "right 2.4, up 2, rest 1.7, right 1, up 2")
  expect plate(tab) == ["The Rooftops", "3 of 4 signs", "0:22"]

  jammed = tab.attribute(css(".chalk"), "transform")
  for _ in 0..2 { tab.press("r") }
  expect drawn_pose(tab)[0] == jammed and plate(tab)[1] == "3 of 4 signs"
  expect drawn_curve(tab).any(drop => drop.x > 20.0)

  tab.press("b")
  expect plate(tab) == ["The Rooftops", "2 of 4 signs", "0:22"]
  expect tab.texts(css(".sign.painted")) == ["Hats", "Pianos"] and drawn_pose(tab)[0] == at_pianos
  (foot, head) = drawn_ends(tab)
  expect foot.y.is_near(head.y, 0.2) and drawn_curve(tab).all(drop => drop.x < 17.0)

  follow(tab, "up 0.5")
  for job in jobs[2..] { follow(tab, job.route) }
  expect tab.texts(css(".finish dd"))[1..3] == ["4 of 4", "2"]
}
