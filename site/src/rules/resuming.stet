// Storing a crossing, and coming back to it.
part of crossing

// What to store, if anything.
pub fn Crossing.kept(self) -> Kept? {
  claim (result is none) == (@stage == :finished or @painted.is_empty())

  if @stage == :finished { none } else { @kept_before_finish() }
}

// The same, but a finished crossing is taken as it stood before its last sign.
pub fn Crossing.kept_before_finish(self) -> Kept? {
  claim (result?.signs.size else 0) == @painted.size - Int(@stage == :finished)

  signs = List.filled_by(@signs_before_finish(), i => @kept_sign(i))
  if signs.is_empty() { none } else { Kept { signs, ticks: @ticks, retries: @retries } }
}

// The sign that he painted after `earlier` others.
fn Crossing.kept_sign(self, earlier: Size) -> KeptSign {
  Checkpoint { pose, trail, leg } = @checkpoints[earlier + 1]
  KeptSign {
    index: @painted[earlier],
    ladder: pose.motion.ladder,
    painter: pose.painter,
    can: pose.can,
    trail,
    leg,
  }
}

// No real crossing counts this high, and one that began much higher could overflow.
const highest_count = 1 << 50

// The crossing, waiting at its checkpoint. It's none unless he could have painted each of those
// signs in that pose, in the street as it is now.
pub fn Crossing.resumed(from: Kept, street: Street) -> Crossing? {
  claim if result is some(crossing) {
    identical(crossing.street.value, street)
      and crossing.stage == :ready
      and crossing.ticks == from.ticks
      and crossing.retries == from.retries
      and crossing.has_signs(from.signs)
  }

  if from.signs.is_empty()
      or from.ticks > highest_count
      or not (0 <= from.retries <= highest_count) {
    return none
  }

  var crossing = Crossing(street)
  for sign in from.signs {
    // The last sign would have finished the street.
    if not crossing.repaint(sign) or crossing.stage == :finished { return none }
  }

  Crossing { ..crossing, ticks: from.ticks, retries: from.retries }
}

// It has just those signs, each with the pose, the paint and the moves that were kept.
spec fn Crossing.has_signs(self, signs: [KeptSign]) -> Bool {
  @painted.size == signs.size and @checkpoints.size == signs.size + 1 and every i, sign in signs {
    @painted[i] == sign.index and @checkpoints[i + 1].is_at(sign)
  }
}

spec fn Checkpoint.is_at(self, sign: KeptSign) -> Bool {
  @pose.motion.ladder == sign.ladder
    and identical(@pose.painter, sign.painter)
    and identical(@pose.can, sign.can)
    and @trail == sign.trail
    and @leg == sign.leg
}

// In meters. Play never sinks the ladder's rails half as far as this into anything.
const deepest_dent = 0.02

// Puts him at a kept sign's checkpoint, or returns false if that doesn't fit the street.
fn Crossing.repaint(edit self, sign: KeptSign) -> Bool {
  proved require @stage == :ready
  claim identical(@street, old @street) and @stage is :ready | :finished
  claim if result {
    @painted == old @painted + [sign.index]
      and (every i, each in old @checkpoints { identical(@checkpoints[i], each) })
      and @checkpoints[@painted.size].is_at(sign)
  } else {
    identical(self, old self)
  }

  if sign.index >= @street.signs.size or @painted.has(sign.index) { return false }

  on = sign.ladder
  if not sweep.is_clear(on, on, @street.solids) { return false }
  if contact.contacts(on, @street.solids).any(each => each.gap < -deepest_dent) { return false }
  if not @street.signs[sign.index].is_in_reach(sign.painter.shoulders(on)) { return false }
  if not sign.can.could_hang_from(on) or not sign.trail.has_no_gaps() { return false }

  pose = Pose.placed(on, sign.painter, sign.can, @street.value)
  if not pose.motion.is_still() or pose.fall(@street.value) is not none { return false }

  prove motion.stays_put(pose.motion, pose.painter.load(), @street.solids)
  @paint(sign.index, Checkpoint { pose, trail: sign.trail, leg: sign.leg })
  true
}

// If he comes back to a crossing at all, it's just as he left it, back to the street's start.
pub proof fn comes_back_exactly(left: Crossing) {
  claim if left.kept() is some(stored)
      and Crossing.resumed(stored, left.street.value) is some(back) {
    back.painted == left.painted
      and back.ticks == left.ticks
      and back.retries == left.retries
      and identical(back.pose, left.checkpoint().pose)
      and back.trail == left.checkpoint().trail
      and back.route() == left.route()
      and every i, each in left.checkpoints {
        identical(back.checkpoints[i].pose, each.pose) and back.checkpoints[i].trail == each.trail
      }
  }

  street = left.street.value
  stored = left.kept() else return
  back = Crossing.resumed(stored, street) else return
  prove every i in 0..stored.signs.size {
    identical(back.checkpoints[i + 1].pose, left.checkpoints[i + 1].pose)
      and back.checkpoints[i + 1].trail == left.checkpoints[i + 1].trail
  } by {
    (before, after) = (left.checkpoints[i + 1], back.checkpoints[i + 1])
    prove before.is_sound(street) and after.is_sound(street)

    // This is why the forces needn't be stored.
    motion.rests_one_way(
      before.pose.motion,
      after.pose.motion,
      before.pose.painter.load(),
      street.solids,
    )
  }

  prove identical(back.checkpoints[0].pose, left.checkpoints[0].pose)
  prove back.checkpoints[0].trail == left.checkpoints[0].trail
}
