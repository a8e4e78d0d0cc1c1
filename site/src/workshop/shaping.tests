import ../built/plan { Draft }
import ../built/samples { block, changed, pear_lane, planned, stall }

test "a typed distance is a whole number of tenths" {
  expect ["6.2", "0.3", "12", "3.20", "-1"].map(parse_tenths) == [62, 3, 120, 32, -10]
  expect ["", "3.25", "tall", "1e30", "NaN"].all(text => parse_tenths(text) is none)
}

test "From and Bottom move a piece, and Width and Height stretch it" {
  (measure, after) = each(
    (Measure.from, block(:stall, 33, 65, 0, 12)),
    (Measure.width, block(:stall, 30, 65, 0, 12)),
    (Measure.bottom, block(:stall, 30, 62, 3, 15)),
    (Measure.height, block(:stall, 30, 62, 0, 15)),
  )
  expect measure.changed(:piece(stall), 3) == :piece(after)
}

test "a new piece goes on the ground where he's looking, or beside what's there" {
  expect new_piece(:wall, pear_lane(), 200) == block(:wall, 190, 210, 0, 20)
  expect new_piece(:wall, pear_lane(), 60) == block(:wall, 62, 82, 0, 20)
  expect new_piece(:wall, pear_lane(), 0) == block(:wall, 10, 30, 0, 20)
}

test "a new piece fits the last gap in a street" {
  full = planned(Draft { ..pear_lane().draft, pieces: [block(:house, 10, 600, 0, 118)] })
  expect new_piece(:stall, full, 200) == block(:stall, 200, 202, 118, 120)
}

test "wherever he's looking, there's room for 40 pieces and eight signs" {
  (x, stock) = (each(0, 305, 600), Stock.all[each(0..Stock.all.size)])
  var design = Plan.blank()
  for _ in 0..7 { design = changed(design, none, :sign(new_sign(design, x))) }
  for i in 0..40 {
    // The ground has room for only so many stretches.
    kind = if stock.form == :stretch and i >= 13 { Stock.crates } else { stock }
    design = changed(design, none, :piece(new_piece(kind, design, x)))
  }

  expect design.things().size == 48
}

test "a press takes the nearest thing, or a handle of the selected one" {
  post = block(:railing, 200, 202, 0, 2)
  lane = changed(pear_lane(), none, :piece(post))
  expect under(point(4.0, 0.6), lane, none) == (Thing.piece(stall), Grip.whole)
  expect under(point(6.8, 0.6), lane, :piece(stall)) == (Thing.piece(stall), Grip.right)
  expect under(point(6.0, 4.0), lane, none) == (Thing.sign(samples.pears), Grip.whole)
  expect under(point(20.3, 0.3), lane, :piece(post)) == (Thing.piece(post), Grip.whole)
  expect under(point(15.0, 6.0), lane, :piece(stall)) is none
}
