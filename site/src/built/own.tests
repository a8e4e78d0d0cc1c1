import ../rules/lesson { Lesson }
import ./plan { Board }
import ./samples { changed, crossed, pear_lane, plain_way, played, quick_way }

test "a quicker route takes the old one's place, and a tie or a slower one doesn't" {
  before = crossed(pear_lane(), plain_way)
  tie = played(pear_lane(), plain_way.replace("rest 1", "up+down 1"))
  expect tie.route().ticks() == before.route?.ticks() and tie.route() != before.route
  expect before.crossed(tie) == before

  quicker = before.crossed(played(pear_lane(), quick_way))
  expect quicker.route?.ticks() == quicker.best?.ticks and quicker.route != before.route
  expect quicker.crossed(played(pear_lane(), plain_way)) == quicker
}

test "a crossing of over five minutes is a record, but no route" {
  set_time_limit(120s)
  slow = crossed(pear_lane(), "up+down 292, {plain_way}")
  expect slow.best?.signs == 2 and slow.route is none
  expect slow.what_is_needed().contains("five minutes")
}

test "a crossing of the street as it used to be is no route" {
  moved = changed(pear_lane(), :sign(samples.plums), :sign(Board { ..samples.plums, y: 120 }))
  expect Own { plan: moved }.crossed(played(pear_lane(), plain_way)).route is none
}

test "a street reads back with its record and its route" {
  stored = crossed(pear_lane(), plain_way)
  expect stored.route is not none and Own.from_text(stored.to_text()) == stored
}

// He paints Pears, and then swings back to the house for Figs.
test "a lesson finds the leg for a sign that the route paints out of turn" {
  lane = changed(pear_lane(), none, :sign(Board { x: 10, y: 60, words: "Figs" }))
  done = played(lane, "right 1.8, up 1.4, rest 1, down 2, rest 1, left 3, up 2, rest 1")
  expect done.painted == [1, 0]

  var lesson = Lesson.of(done.street.value, done.route(), 0) else panic("no lesson")
  expect lesson.crossing.painted == [1]
  while not lesson.is_over() { lesson.tick() }
  expect lesson.crossing.painted == [1, 0]
}
