import ./samples { block, changed, crates, pear_lane, pears, planned, plums, stall }

fn flaw_of(draft: Draft) -> Flaw? {
  _ = Plan(draft) catch flaw { return flaw }
  none
}

fn flaw_of_adding(new: Thing) -> Flaw? { flaw_of(pear_lane().swapped(none, new)) }

test "pieces may touch, stack, hang in the air and reach the very limits" {
  accepted = each(
    block(:wall, 62, 70, 0, 10),
    block(:barrels, 90, 100, 12, 20),
    block(:railing, 10, 12, 118, 120),
    block(:house, 110, 600, 0, 120),
    Piece { kind: :ice, form: :stretch, left: 10, right: 600 },
  )
  expect flaw_of_adding(:piece(accepted)) is none
}

test "a piece that breaks a limit is refused, with its reason" {
  (refused, flaw) = each(
    (block(:wall, 61, 70, 0, 10), Flaw.overlap),
    (stall, Flaw.overlap),
    (block(:house, 200, 250, 0, 121), Flaw.too_far_up),
    (block(:house, 200, 250, -1, 20), Flaw.too_far_up),
    (block(:wall, 9, 20, 0, 10), Flaw.too_far_along),
    (block(:wall, 590, 601, 0, 10), Flaw.too_far_along),
    (block(:wall, Int.min_value(), Int.max_value(), 0, 10), Flaw.too_far_along),
    (block(:railing, 200, 201, 0, 10), Flaw.too_small),
    (block(:wall, 200, 210, 10, 11), Flaw.too_small),
    (block(:wall, 210, 200, 0, 10), Flaw.too_small),
    (block(:barge, 200, 210, 0, 10), Flaw.unknown_piece),
    (block(:ice, 200, 210, 0, 10), Flaw.unknown_piece),
    (Piece { kind: :ice, form: :stretch, left: 200, right: 210, top: 1 }, Flaw.raised_stretch),
  )
  expect flaw_of_adding(:piece(refused)) == flaw
}

test "signs keep 3.5 m apart along the street, however far apart they are in height" {
  (x, y, flaw) = each(
    (10, 120, none),
    (11, 0, none),
    (133, 38, none),
    (12, 120, some(Flaw.crowded_signs)),
    (80, 38, :crowded_signs),
    (132, 38, :crowded_signs),
    (601, 38, :too_far_along),
    (200, 121, :too_far_up),
  )
  expect flaw_of_adding(:sign(Board { x, y, words: "Figs" })) == flaw
}

test "there may be 40 pieces, and one to eight signs" {
  lane = pear_lane().draft
  posts = List.filled_by(41, i => block(:railing, 10 + 2 * i, 12 + 2 * i, 0, 10))
  signs = List.filled_by(9, i => Board { ..pears, x: 10 + 35 * i })
  expect flaw_of(Draft { ..lane, pieces: posts[..40], signs: signs[..8] }) is none
  expect flaw_of(Draft { ..lane, pieces: posts }) == :too_many_pieces
  expect flaw_of(Draft { ..lane, signs }) == :too_many_signs
  expect flaw_of(Plan.blank().swapped(Plan.blank().things()[0], none)) == :no_sign
}

test "a name and a sign's words are counted in characters, and not in bytes" {
  (lane, letter) = (pear_lane().draft, each("a", "è", "🍐"))
  for size in 0..=21 {
    text = letter.repeat(size)
    expect (flaw_of(Draft { ..lane, name: text }) is none) == (1 <= size <= 20)
    expect (flaw_of_adding(:sign(Board { x: 200, y: 38, words: text })) is none)
      == (1 <= size <= 12)
  }
}

test "a street is the same whatever order it was built in" {
  ice = Piece { kind: :ice, form: :stretch, left: 30, right: 40 }
  backward = Draft { ..pear_lane().draft, pieces: [crates, stall, ice], signs: [plums, pears] }
  expect planned(backward) == changed(pear_lane(), none, :piece(ice))
  expect planned(backward).draft.signs == [pears, plums]
}

test "only pieces and the places of signs change how a street plays" {
  lane = pear_lane()
  reworded = changed(lane, :sign(plums), :sign(Board { ..plums, words: "Figs" }))
  expect planned(Draft { ..reworded.draft, name: "Fig Lane", weather: :snow }).plays_like(lane)

  other = each(
    changed(lane, :piece(crates), :piece(Piece { ..crates, kind: :barrels })),
    changed(lane, :sign(plums), :sign(Board { ..plums, y: 39 })),
    changed(lane, :sign(plums), none),
  )
  expect not other.plays_like(lane)
}
