import random
import ../rules/crossing { Crossing }
import ../rules/ladder { Ladder }
import ../rules/motion { Motion }
import ../rules/painter { Held }
import ../rules/space { Point, point }
import ../rules/street { Street }
import ../town/place { Kind }
import ../town/referee { play_checked, tick_checked }
import ./change { Change, Loss }
import ./own { Own }
import ./piece { Form, Piece }
import ./plan { Board, Draft }
import ./samples { block, changed, crates, pear_lane, pears, plain_way, planned, plums, stretch }

fn after(design: Plan, moves: Str) -> Crossing {
  var crossing = Crossing(place_of(design).street())
  play_checked(edit crossing, moves)
  crossing
}

test "the plain way crosses Pear Lane in eight seconds" {
  crossing = after(pear_lane(), plain_way)
  expect crossing.painted == [0, 1] and crossing.ticks / 240 == 8
}

// Pear Lane, with Plums far off and something else in place of the crates.
fn lane_with(other: Piece) -> Plan {
  changed(
    changed(pear_lane(), :sign(plums), :sign(Board { ..plums, x: 200 })),
    :piece(crates),
    :piece(other),
  )
}

test "a slope of tiles holds the blue end, and one of slate doesn't" {
  tiles = Piece { kind: :tiles, form: :falling, left: 70, right: 130, top: 20 }
  held = after(lane_with(tiles), "{plain_way}, rest 1").pose.motion.foot else panic("in the air")
  expect held.surface == :tiles and held.percent() == 27

  slate = Piece { ..tiles, kind: :slate }
  slid = after(lane_with(slate), "{plain_way}, rest 1").pose.motion.foot else panic("in the air")
  expect slid.surface == :slate and not slid.holds()
}

test "a stretch of ice takes the place of the cobbles" {
  icy = lane_with(Piece { kind: :ice, form: :stretch, left: 70, right: 140 })
  moves = "right 1.8, up 1.4, rest 1, right 2.7, rest 0.5, up 1, rest 2"
  expect after(icy, moves).pose.motion.foot?.surface == :ice
}

test "the ground has no gap and no second layer, where stretches touch or don't" {
  pieces = [(10, 20), (20, 35), (36, 600)].map(((left, right)) => Piece {
    kind: :ice,
    form: :stretch,
    left,
    right,
  })

  spans = paving(planned(Draft { ..pear_lane().draft, pieces }))
    .map(it => (it.kind.name, it.solid.corners[0].point().x, it.solid.corners[1].point().x))
  expect spans == [
    ("cobbles", -100.0, 1.0), ("ice", 1.0, 2.0), ("ice", 2.0, 3.5), ("cobbles", 3.5, 3.6),
    ("ice", 3.6, 60.0), ("cobbles", 60.0, 160.0),
  ]
}

test "nothing that can be built disturbs the start" {
  nearest = each(
    block(:house, 10, 600, 0, 120),
    block(:railing, 10, 12, 0, 2),
    Piece { kind: :ice, form: :falling, left: 10, right: 12, top: 120 },
    Piece { kind: :ice, form: :stretch, left: 10, right: 600 },
  )
  crowded = planned(Draft { ..pear_lane().draft, pieces: [nearest] })
  expect Crossing(place_of(crowded).street()).pose == Crossing(market.street()).pose
}

// Crowds pieces into the ten meters after `from`. They're often thin, steep, or just a ladder's
// width apart.
fn jumble(start: [Piece], from: Int, edit dice: random.Rng) -> Plan {
  signs = List.filled_by(5, i => Board { x: 15 + 40 * i, y: 25 + dice.below(30), words: "Shop" })
  var design = planned(Draft { ..pear_lane().draft, pieces: start, signs })
  (widest, tallest) = ([3, 12, 40][dice.below(3)], [3, 12, 40][dice.below(3)])
  sky = [1, 15, 50][dice.below(3)]
  for _ in 0..dice.below(300) {
    (kind, form) = (Kind.all[dice.below(Kind.all.size)], Form.all[dice.below(Form.all.size)])
    (left, bottom) = (from + dice.below(100), dice.below(2) * dice.below(sky))
    var new = Piece { kind, form, left, right: left + 2 + dice.below(widest) }
    if form != :stretch {
      new = Piece { ..new, bottom, top: bottom + 2 + dice.below(tallest) }
    }

    design = Plan(design.swapped(none, :piece(new))) catch _ { continue }
  }

  design
}

fn play_at_random(edit crossing: Crossing, edit dice: random.Rng) {
  for _ in 0..10 {
    (climb, lean) = (dice.below(4), dice.below(5))
    held = Held { up: climb >= 2, down: climb == 1, left: lean == 1, right: lean >= 2 }
    for _ in 0..24 * (1 + dice.below(25)) { tick_checked(edit crossing, held) }
    if crossing.has_fallen() { crossing.retry() }
  }

  stored = crossing.kept() else return
  expect Crossing.resumed(stored, crossing.street.value)?.checkpoints == crossing.checkpoints
}

test "random play in a random street keeps the rules" (seed: u64) {
  var dice = random.new(seed)
  var crossing = Crossing(place_of(jumble([], 10, edit dice)).street())
  play_at_random(edit crossing, edit dice)
}

// It's 3 m or more beyond or above the point, which is in meters.
fn is_out_of_the_way(it: Piece, furthest: Point) -> Bool {
  meters(it.left) >= furthest.x + 3.0 or meters(it.bottom) >= furthest.y + 3.0
}

// A skid can make a lost sign of any difference, so there has to be none at all.
test "pieces that the ladder never came near change nothing that it does, and cost no sign" (
  seed: u64,
) {
  var dice = random.new(seed)
  before = jumble([stretch(:ice, 500, 540)], 10, edit dice)
  var crossing = Crossing(place_of(before).street())
  var moves = List<(Held, Motion)>(), furthest = point(0.0, 0.0)
  for _ in 0..5 {
    held = Held { up: dice.below(2) == 0, right: dice.below(4) > 0 }
    for _ in 0..24 * (1 + dice.below(20)) {
      crossing.tick(held)
      moves.push((held, crossing.pose.motion))
      on = crossing.pose.motion.ladder
      furthest = furthest.max(on.foot.point()).max(on.head.point())
    }
  }

  // Every far piece is removed, and others are put in, from as near as is allowed.
  near = before.draft.pieces.filter(it => not is_out_of_the_way(it, furthest))
  others = jumble(near, (furthest.x * 10.0).to_int_clamped(10, 400), edit dice).draft.pieces
  pieces = others.filter(it => near.has(it) or is_out_of_the_way(it, furthest))
  edited = planned(Draft { ..before.draft, pieces })

  var again = Crossing(place_of(edited).street())
  for (held, then) in moves {
    again.tick(held)
    expect again.pose.motion == then
  }

  change = Change(Own { plan: before }, crossing, edited)
  expect change.loss == Loss {} and change.crossing.route() == crossing.route()
}

// Random play seldom climbs, so this starts on a roof that a player could have built steps up to.
fn fall_from_a_roof(seed: u64) {
  var dice = random.new(seed)
  roof = 10 + dice.below(111)
  street = place_of(jumble([block(:house, 10, 65, 0, roof)], 65, edit dice)).street()
  start =
    Ladder.through(point(1.2, meters(roof) + 0.14), 0.0, point(1.0, 0.0)) else panic("no direction")
  var crossing = Crossing(Street { ..street, start, start_along: 4.75 })
  play_checked(edit crossing, "right 2.5")
  play_at_random(edit crossing, edit dice)
}

test "a fall from a roof into a random street keeps the rules" (seed: u64) {
  fall_from_a_roof(seed)
}

// A long run found these. The ladder was stopped dead as it swung over the tip of a spike.
test "a ladder that swings over a spike keeps the rules" { fall_from_a_roof(each(202110, 300206)) }

// And in these an end is jammed in a notch, with a corner right beside its shoe. The solver found
// no answer for the first two, and let the end sink.
test "a ladder that's jammed in a notch keeps the rules" {
  fall_from_a_roof(each(300267, 303343, 799))
}

// Forty narrow pieces in a row, so that the ladder can touch dozens of corners at once.
fn walk_a_fence(seed: u64) {
  var dice = random.new(seed)
  (from, bottom, height) = (10 + dice.below(30), dice.below(2) * 10, 2 + dice.below(14))
  (form, unevenness) = (Form.all[dice.below(4)], 1 + dice.below(2))
  kinds: List<Kind> = if form == :block { [:crates, :railing] } else { [:tiles, :slate, :ice] }
  pieces = List.filled_by(40, i => Piece {
    kind: kinds[dice.below(kinds.size)],
    form,
    left: from + 2 * i,
    right: from + 2 * i + 2,
    bottom,
    top: bottom + height + dice.below(unevenness),
  })

  signs: List<Board> = [pears, Board { ..plums, x: 300 }]
  var crossing = Crossing(place_of(planned(Draft { ..pear_lane().draft, pieces, signs })).street())
  play_checked(edit crossing, "right 1.8, up 1.4")
  play_at_random(edit crossing, edit dice)
}

// These once took minutes, or had a gauge near 100 with the ladder lying level.
test "a ladder on a fence keeps the rules" {
  walk_a_fence(each(0, 1, 2, 3, 4, 5, 100071, 200022, 200051, 300008))
}
