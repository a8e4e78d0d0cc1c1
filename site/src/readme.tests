// The two examples in README.md, step by step.
import test_tabs { css }
import ./helpers/building { add }
import ./helpers/drawn { picture, plate }
import ./helpers/sharing { open_as_friend, shared }
import ./helpers/tabs { follow, open_quietly }

with test_tabs

const first_sign = "right 2, up 2"

test "a newcomer paints a first sign" {
  tab = open_quietly()
  follow(tab, first_sign)
  expect plate(tab)[..2] == ["Market Row", "1 of 4 signs"] and picture(tab).signs == ["Apples"]
}

test "a newcomer builds a street, and dares a friend" {
  tab = open_quietly()
  tab.set_frame_rate(20)
  tab.click("Town")
  tab.click("Build a street")
  add(tab, "Stall")
  tab.click("Try it")
  follow(tab, "{first_sign}, rest 1")
  expect tab.texts(css(".verdict")) == ["A new time to beat: 0:03"]

  friend = open_as_friend(shared(tab))
  expect plate(friend) == ["My street", "0 of 1 signs", "0:00"]
  expect friend.has_text(css(".advice"), "The time to beat is 0:03.")
}
