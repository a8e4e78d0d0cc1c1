import random
import ../helpers/playing { play }
import ../rules/route { Route }
import ../rules/street { Street }
import ./piece { Piece }
import ./plan { Board, Thing }
import ./samples {
  barrels, block, changed, crossed, fig_lane, figs, one_more_jump, pear_lane, pears, plain_way,
  played, plums, stretch, tile_hill, up_the_hill,
}

fn edited(design: Plan, so_far: Crossing, gone: Thing?, new: Thing?) -> Change {
  Change(Own { plan: design }, so_far, changed(design, gone, new))
}

// Fig Lane, with Pears and Plums painted.
fn at_plums(gone: Thing?, new: Thing?) -> Change {
  edited(fig_lane(), played(fig_lane(), plain_way), gone, new)
}

fn words(of: Crossing) -> List<Text> { of.painted.map(index => of.street.signs[index].words) }

fn finishes_with_a_route(change: Change, moves: Str) -> Bool {
  var crossing = copy change.crossing
  play(edit crossing, moves)
  Own { plan: change.plan }.crossed(crossing).route is not none
}

test "an edit further on costs nothing, and the crossing still makes a route" {
  change = each(
    at_plums(:piece(barrels), :piece(block(:barrels, 135, 159, 0, 12))),
    at_plums(:sign(figs), :sign(Board { ..figs, y: 37 })),

    // This cuts short the cobbles that he started on, though far from the ladder.
    at_plums(none, :piece(Piece { kind: :ice, form: :stretch, left: 200, right: 240 })),
  )
  expect change.loss == Loss {} and words(change.crossing) == ["Pears", "Plums"]
  expect change.crossing.stage == :ready and change.crossing.ticks == 2136
  expect finishes_with_a_route(change, one_more_jump)
}

test "adding, moving or removing a stretch far beyond him costs nothing" {
  far = Thing.piece(each(stretch(:ice, 550, 590), stretch(:wet_stone, 300, 340)))
  (gone, new): (Thing?, Thing?) = match each(0..3) {
    0 => (none, far)
    1 => (far, :piece(stretch(:ice, 410, 450)))
    else => (far, none)
  }

  hill = changed(tile_hill(), none, gone)
  so_far = played(hill, up_the_hill)
  change = edited(hill, so_far, gone, new)
  expect change.loss == Loss {} and words(change.crossing) == ["Hats"]
  expect change.crossing.checkpoints == so_far.checkpoints
}

test "a sign that's moved, removed or made the rightmost goes, with any painted after it" {
  for (change, left) in [
    (at_plums(:sign(plums), :sign(Board { ..plums, x: 99 })), 1),
    (at_plums(:sign(plums), none), 1),
    (at_plums(:sign(figs), none), 1),
    (at_plums(:sign(figs), :sign(Board { ..figs, x: 10, y: 120 })), 1),
    (at_plums(:sign(pears), :sign(Board { ..pears, y: 37 })), 0),
    (at_plums(:sign(pears), none), 0),
  ] {
    expect words(change.crossing).join("") == "Pears".repeat(left)
      and change.loss == Loss { signs: 2 - left }
    expect change.crossing.ticks == 2136 * left
  }
}

test "signs go in the order that they were painted, and not from left to right" {
  back = Board { x: 10, y: 60, words: "Figs" }
  lane = changed(pear_lane(), none, :sign(back))
  so_far = played(lane, "right 1.8, up 1.4, rest 1, down 2, rest 1, left 3, up 2, rest 1")
  expect words(so_far) == ["Pears", "Figs"]
  expect words(edited(lane, so_far, :sign(back), none).crossing) == ["Pears"]
  expect edited(lane, so_far, :sign(plums), none).loss.signs == 2
}

test "a new sign to the left costs nothing, unless he'd have painted it on the way" {
  high = at_plums(none, :sign(Board { x: 10, y: 120, words: "High" }))
  expect high.crossing.painted == [1, 2] and high.loss == Loss {}
  expect at_plums(none, :sign(Board { x: 10, y: 38, words: "Low" })).loss.signs == 2
}

test "a piece in the way of a jump costs its sign, though the checkpoint is clear" {
  so_far = played(fig_lane(), plain_way)
  change = at_plums(none, :piece(block(:wall, 55, 57, 55, 70)))
  stored = so_far.kept() else panic("nothing is kept")
  expect Crossing.resumed(stored, change.crossing.street.value) is not none
  expect words(change.crossing) == ["Pears"] and change.loss == Loss { signs: 1 }
}

test "a piece that only the can would brush costs nothing, and the paint stays as it dripped" {
  lane = changed(fig_lane(), :piece(barrels), :piece(block(:barrels, 130, 140, 0, 12)))
  done = played(lane, "{plain_way}, {one_more_jump}")
  change = edited(lane, done, none, :piece(block(:wall, 140, 160, 0, 10)))
  expect played(change.plan, "{plain_way}, {one_more_jump}").trail != done.trail
  expect change.crossing.painted == [0, 1, 2] and change.crossing.trail == done.trail
  expect own.crosses(change.crossing.route(), change.plan)
}

test "a finished crossing's last sign isn't counted, and is kept once there's one beyond" {
  done = played(pear_lane(), plain_way)
  with_barrels = changed(pear_lane(), none, :piece(barrels))
  first = Change(crossed(pear_lane(), plain_way), done, with_barrels)
  expect first.loss == Loss { has_record: true, has_route: true }
  expect first.crossing.stage == :finished

  second = edited(with_barrels, first.crossing, none, :sign(figs))
  expect second.loss == Loss {} and words(second.crossing) == ["Pears", "Plums"]
  expect second.crossing.stage == :ready and finishes_with_a_route(second, one_more_jump)

  moved = edited(pear_lane(), done, :sign(plums), :sign(Board { ..plums, x: 99 }))
  expect moved.loss == Loss {} and words(moved.crossing) == ["Pears"]
  expect edited(pear_lane(), done, :sign(plums), none).loss == Loss { signs: 1 }
}

test "a rest of half a year doesn't hold up an edit" {
  so_far = played(fig_lane(), plain_way)
  var stored = so_far.kept() else panic("nothing is kept")
  stored.signs[1].leg.presses[1].ticks = u32.max_value()
  slow = Crossing.resumed(stored, so_far.street.value) else panic("it's refused")
  expect edited(fig_lane(), slow, :piece(barrels), none).crossing.route() == slow.route()
}

// How many signs can be kept, by playing each beginning of his route in full, as Share would.
fn most_that_can_be_kept(so_far: Crossing, street: Street) -> Int {
  legs = so_far.route().legs
  for i, was in so_far.painted {
    way = Route { legs: legs[..i + 1] }
    end = way.played(street)
    (now, then) = (end.checkpoint().pose, so_far.checkpoints[i + 1].pose)
    is_same = end.route() == way
      and end.ticks == way.ticks()
      and street.signs[end.painted[i]].place == so_far.street.signs[was].place
      and now.motion.ladder == then.motion.ladder
      and now.painter == then.painter
    is_made_rightmost = end.stage == :finished and was != so_far.street.signs.size - 1
    if not is_same or is_made_rightmost { return i }
  }

  legs.size
}

fn random_edit(design: Plan, edit dice: random.Rng) -> Plan? {
  things = design.things()
  (x, y, by) = (10 + dice.below(200), dice.below(2) * dice.below(80), dice.below(7) - 3)
  gone = things[dice.below(things.size)]
  draft = match (dice.below(6), gone) {
    (0, _) => design.swapped(gone, none)
    (1, _) => design.swapped(none, :sign(Board { x, y, words: "New" }))
    (2, _) => design.swapped(none, :piece(block(:railing, x, x + 2, y, y + 2 + dice.below(12))))
    (3, _) =>
      design.swapped(none, :piece(Piece { kind: :ice, form: :stretch, left: x, right: x + 30 }))
    (_, :sign(it)) => design.swapped(gone, :sign(Board { ..it, x: it.x + by }))
    (_, :piece(it)) => design.swapped(gone, :piece(Piece { ..it, right: it.right + by }))
  }

  Plan(draft) catch _ { return none }
}

test "any edits keep as many signs as a full replay allows, just as they were" (seed: u64) {
  var dice = random.new(seed)
  var design = fig_lane()
  var so_far = played(design, plain_way)
  if dice.below(2) == 0 { so_far.retry() }
  play(edit so_far, [one_more_jump, "left 1"][dice.below(2)])

  for _ in 0..3 {
    design = random_edit(design, edit dice) else continue
    carried = Change(Own { plan: design }, so_far, design).crossing
    expect carried.painted.size == most_that_can_be_kept(so_far, carried.street.value)
    expect words(carried) == words(so_far)[..carried.painted.size]
    for i, now in carried.checkpoints {
      then = so_far.checkpoints[i]
      expect now.pose.motion.ladder == then.pose.motion.ladder and now.trail == then.trail
      expect now.pose.painter == then.pose.painter and now.pose.can == then.pose.can
    }

    expect (carried.ticks, carried.retries)
      == if carried.painted.is_empty() { (0, 0) } else { (so_far.ticks, so_far.retries) }
    if carried.kept_before_finish() is some(stored) {
      back = Crossing.resumed(stored, carried.street.value) else panic("it's refused")
      expect back.checkpoints == carried.checkpoints[..carried.signs_before_finish() + 1]
    }

    so_far = carried
  }
}
