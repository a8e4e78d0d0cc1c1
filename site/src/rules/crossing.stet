// One attempt at a street, with its checkpoints and retries.
import ./can { Can }
import ./contact
import ./kept { Kept, KeptSign }
import ./ladder { Ladder }
import ./motion { Motion }
import ./painter { Held, Painter }
import ./route { Leg, Route }
import ./street { Sign, Street }
import ./sweep
import ./trail { Trail }

// Everything that decides what happens next.
pub data Pose { motion: Motion, painter: Painter, can: Can }

// He has neither touched the ground nor dropped out of the street.
spec fn Pose.is_aloft(self, street: Street) -> Bool {
  not @is_grounded(street) and not @has_dropped(street)
}

spec fn Pose.is_grounded(self, street: Street) -> Bool {
  @painter.is_near_ground(0.015, @motion.ladder, street.solids)
}

spec fn Pose.has_dropped(self, street: Street) -> Bool {
  @motion.ladder.at(@painter.along).y < street.lowest
}

// Nothing moves while he's `ready`, which lasts until a control is held.
pub type Stage = ready | moving | grounded | dropped | finished

// A moment that he can go back to, and the `leg` that led there from the one before.
pub data Checkpoint { pose: Pose, trail: Trail, leg: Leg = Leg {} }

// Going back never puts him on the ground, in a solid or in the middle of a fall. For as long as he
// keeps the place and the lean that he had, the ladder stays just as it was.
spec fn Checkpoint.is_sound(self, street: Street) -> Bool {
  opaque

  @pose.is_aloft(street)
    and sweep.is_outside(@pose.motion.ladder, street.solids)
    and @pose.motion.is_still()
    and motion.stays_put(@pose.motion, @pose.painter.load(), street.solids)
    and @trail.is_unbroken()
}

// `painted` has the index of each sign that he has painted, in order. The first of the
// `checkpoints` is the street's start, and each of those signs added another. `leg` has his moves
// since the latest.
pub type Crossing {
  pub readonly street: Frozen<Street>,
  pub readonly pose: Pose,
  pub readonly trail: Trail = Trail {},
  leg: Leg = Leg {},
  pub readonly checkpoints: List<Checkpoint>,
  pub readonly stage: Stage = :ready,
  pub readonly painted: List<Size> = [],
  pub readonly ticks: Size = 0,
  pub readonly retries: Int = 0,
}
  // However he got here, there's a way back to the street's start, a sign at a time.
  claim @checkpoints.size == @painted.size + 1
  claim Pose.starting(@street.value) is some(start) and identical(@checkpoints[0].pose, start)
  claim @checkpoints[0].trail.strokes.is_empty()
  claim every each in @checkpoints { each.is_sound(@street.value) }
  // Until the player acts, he's in just the pose that was saved, with just the same paint.
  claim if @stage == :ready {
    identical(@pose, @checkpoints[@painted.size].pose)
      and @trail == @checkpoints[@painted.size].trail
  }
  // No move that was retried or taken back is left to get into his route.
  claim if @stage == :ready { @leg.presses.is_empty() }
  // Play goes on, or the street is finished, only with him off the ground. A fall is always real.
  claim match @stage {
    :ready | :moving | :finished => @pose.is_aloft(@street.value)
    :grounded => @pose.is_grounded(@street.value)
    :dropped => @pose.has_dropped(@street.value)
  }
  claim every index in @painted { index < @street.signs.size }
  // The street is finished just when its last sign is painted.
  claim (@stage == :finished) == any index in @painted { index == @street.signs.size - 1 }
  // The ladder is never in a solid.
  claim sweep.is_outside(@pose.motion.ladder, @street.solids)
  // One that's in balance stays so until he shifts his weight.
  claim if @pose.motion.is_still() {
    motion.stays_put(@pose.motion, @pose.painter.load(), @street.solids)
  }
  // The paint is one line, which still has all that had dripped by the checkpoint.
  claim @trail.is_unbroken() and @trail.keeps(@checkpoints[@painted.size].trail)

// Streets are only written in the source, so one with a bad start is a bug.
pub fn Crossing.new(street: Street) -> Crossing {
  claim identical(result.street.value, street) and result.pose.motion.ladder == street.start
  claim result.stage == :ready and result.painted.is_empty() and result.ticks == 0
  claim result.trail.strokes.is_empty()

  if not sweep.is_clear(street.start, street.start, street.solids) {
    panic("the ladder starts in a solid")
  }

  pose = Pose.starting(street) else panic("he starts off the rungs")
  if not pose.motion.is_still() { panic("the ladder starts out of balance") }
  if pose.fall(street) is not none { panic("he starts on the ground") }

  Crossing { street: Frozen.of(street), pose, checkpoints: [Checkpoint { pose, trail: Trail {} }] }
}

fn Pose.starting(street: Street) -> Pose? {
  painter = try Painter.standing(street.start_along)
  Pose.placed(street.start, painter, Can.hanging_from(street.start), street)
}

// One tick finds the forces on the ladder, for the gauge to show.
fn Pose.placed(on: Ladder, painter: Painter, can: Can, street: Street) -> Pose {
  Pose { motion: Motion { ladder: on }.next(painter.load(), street.solids), painter, can }
}

// The one that a retry goes back to.
pub fn Crossing.checkpoint(self) -> read Checkpoint { @checkpoints[@painted.size] }

// The moves that led to his checkpoint, without any that were retried or taken back.
pub fn Crossing.route(self) -> Route { Route { legs: @checkpoints[1..].map(each => each.leg) } }

pub fn Crossing.is_in_play(self) -> Bool { @stage is :ready | :moving }

pub fn Crossing.has_fallen(self) -> Bool { @stage is :grounded | :dropped }

pub fn Crossing.can_retry(self) -> Bool { @stage is not :ready | :finished }

pub fn Crossing.has_signs_to_lose(self) -> Bool { @stage != :finished and not @painted.is_empty() }

// How many signs he has painted, not counting one that finished the street.
pub fn Crossing.signs_before_finish(self) -> Size { @painted.size - Int(@stage == :finished) }

pub fn Crossing.tick(edit self, held: Held) {
  claim identical(@street, old @street)

  spec before = old @pose.motion.ladder
  claim motion.slips_fairly(before, @pose.motion)
  claim motion.moves_cleanly(before, @pose.motion.ladder, @street.solids)

  // In play, the ladder takes one step under his weight, so all that's claimed of a step holds.
  // After a fall or the finish, nothing changes at all.
  spec is_played = old @stage == :moving or (old @stage == :ready and held != Held {})
  claim if is_played {
    identical(@pose.motion, (old @pose.motion).next(@pose.painter.load(), @street.solids))
  } else {
    identical(self, old self)
  }

  // Standing still costs next to nothing, however many solids the ladder lies on.
  claim if old @pose.motion.is_still()
      and identical(@pose.painter.load(), old @pose.painter.load()) {
    Motion.reaction never called
  }

  // A tick only adds paint, and only where the can is.
  claim @trail.keeps(old @trail) and @trail.adds_only(old @trail, @pose.can.place)
  claim if is_played { @trail.reaches(@pose.can.place) and @ticks == old @ticks + 1 }

  // A checkpoint is added just when a sign is painted, with the pose and the paint of that moment.
  // The earlier ones never change.
  claim every i, each in old @checkpoints { identical(@checkpoints[i], each) }
  claim if @painted.size > old @painted.size {
    identical(@checkpoint().pose, @pose) and @checkpoint().trail == @trail
  } else {
    identical(@checkpoints, old @checkpoints)
  }

  // He paints at most one sign, which was blank and in reach, and never as he falls.
  claim @painted == old @painted or any index, sign in @street.signs {
    @painted == old @painted + [index]
      and not (old @painted).has(index)
      and sign.is_in_reach(@pose.painter.shoulders(@pose.motion.ladder))
      and not @has_fallen()
  }

  // And he does paint one whenever he can.
  claim if is_played and @pose.motion.is_still() and not @has_fallen() {
    @painted.size > old @painted.size or every index, sign in @street.signs {
      @painted.has(index) or not sign.is_in_reach(@pose.painter.shoulders(@pose.motion.ladder))
    }
  }

  if @stage == :ready and held != Held {} {
    @stage = :moving

    // A climb that was under way at the checkpoint doesn't steer the new press.
    @pose.painter.climb = none
    @leg.is_afresh = true
  }

  if @stage != :moving { return }

  painter = @pose.painter.next(held, @pose.motion.ladder, @street.solids)

  // Finding the forces is the slow part, and they're the same for as long as he stands still.
  moved = if @pose.motion.is_still() and painter.load().is_exactly(@pose.painter.load()) {
    copy @pose.motion
  } else {
    @pose.motion.next(painter.load(), @street.solids)
  }

  @pose = Pose { painter, motion: moved, can: @pose.can.next(moved.ladder, @street.solids) }
  @trail.drip(@pose.can.place)
  @leg.add(held)
  @ticks += 1

  if @pose.fall(@street.value) is some(stage) {
    @stage = stage
  } else if @pose.sign_to_paint(@street.signs, @painted) is some(index) {
    prove motion.stays_put(moved, painter.load(), @street.solids)
    reached = Checkpoint { pose: @pose, trail: @trail, leg: replace(edit @leg, Leg {}) }
    prove reached.is_sound(@street.value)
    @painted.push(index)
    @checkpoints.push(reached)
    if index == @street.signs.size - 1 { @stage = :finished }
  }
}

// Plays a leg, from the moment when its checkpoint was reached.
pub fn Crossing.follow(edit self, leg: Leg) {
  if leg.is_afresh { @retry() }
  for press in leg.presses {
    for _ in 0..press.ticks { @tick(press.held) }
  }
}

// How he has fallen, if he has.
fn Pose.fall(self, street: Street) -> Stage? {
  if @painter.touches_ground(@motion.ladder, street.solids) { return :grounded }
  if @painter.boots(@motion.ladder).y < street.lowest { :dropped } else { none }
}

// He needs a steady ladder to letter a sign.
fn Pose.sign_to_paint(self, signs: [Sign], painted: [Size]) -> Size? {
  if not @motion.is_still() { return none }

  shoulders = @painter.shoulders(@motion.ladder)
  for index, sign in signs {
    if sign.is_in_reach(shoulders) and not painted.has(index) { return index }
  }

  none
}

// Goes back to the checkpoint, and wipes off the paint that has dripped since. The clock keeps the
// time that was lost.
pub fn Crossing.retry(edit self) {
  claim if old @stage != :finished {
    identical(@pose, old @checkpoint().pose) and @stage == :ready
  }

  claim identical(@checkpoints, old @checkpoints) and @painted == old @painted
  claim identical(@street, old @street) and @ticks == old @ticks
  claim if old @stage == :finished {
    identical(self, old self)
  } else {
    @trail == old @checkpoint().trail
  }

  if not @can_retry() { return }
  @return_to(@painted.size)
}

// Makes the latest sign blank again, and retries from the checkpoint before that one.
pub fn Crossing.back_a_sign(edit self) {
  claim identical(@street, old @street) and @ticks == old @ticks

  spec signs = old @painted.size - 1
  claim if signs < 0 or old @stage == :finished {
    identical(self, old self)
  } else {
    @painted == (old @painted)[..signs]
      and (every i, each in @checkpoints { identical(each, (old @checkpoints)[i]) })
      and identical(@pose, (old @checkpoints)[signs].pose)
      and @trail == (old @checkpoints)[signs].trail
      and @stage == :ready
      and @retries == old @retries + 1
  }

  if not @has_signs_to_lose() { return }
  @return_to(@painted.size - 1)
}

// Retries from the moment when he had painted that many signs.
fn Crossing.return_to(edit self, signs: Size) {
  proved require signs <= @painted.size and @stage != :finished

  @painted.truncate(signs)
  @checkpoints.truncate(signs + 1)
  @pose = @checkpoints[signs].pose
  @trail = @checkpoints[signs].trail
  @leg = Leg {}
  @stage = :ready
  @retries += 1
}

// The sign that he's making for: the first blank one that he hasn't left behind.
pub fn Crossing.next_sign(self) -> Size {
  x = @pose.painter.boots(@pose.motion.ladder).x
  for index, sign in @street.signs {
    if not @painted.has(index) and x < sign.place.x + 3.0 { return index }
  }

  @street.signs.size - 1
}

// What to store, if anything.
pub fn Crossing.kept(self) -> Kept? {
  claim (result is none) == (@stage == :finished or @painted.is_empty())

  if @stage == :finished { none } else { @kept_before_finish() }
}

// The same, but a finished crossing is taken as it stood before its last sign.
pub fn Crossing.kept_before_finish(self) -> Kept? {
  claim (result?.signs.size else 0) == @painted.size - Int(@stage == :finished)

  signs = List.filled_by(@signs_before_finish(), i => @kept_sign(i))
  if signs.is_empty() { none } else { Kept { signs, ticks: @ticks, retries: @retries } }
}

// The sign that he painted after `earlier` others.
fn Crossing.kept_sign(self, earlier: Size) -> KeptSign {
  Checkpoint { pose, trail, leg } = @checkpoints[earlier + 1]
  KeptSign {
    index: @painted[earlier],
    ladder: pose.motion.ladder,
    painter: pose.painter,
    can: pose.can,
    trail,
    leg,
  }
}

// No real crossing counts this high, and one that began much higher could overflow.
const highest_count = 1 << 50

// The crossing, waiting at its checkpoint. It's none unless he could have painted each of those
// signs in that pose, in the street as it is now.
pub fn Crossing.resumed(from: Kept, street: Street) -> Crossing? {
  claim if result is some(crossing) {
    identical(crossing.street.value, street)
      and crossing.stage == :ready
      and crossing.ticks == from.ticks
      and crossing.retries == from.retries
      and crossing.has_signs(from.signs)
  }

  if from.signs.is_empty()
      or from.ticks > highest_count
      or not (0 <= from.retries <= highest_count) {
    return none
  }

  var crossing = Crossing(street)
  for sign in from.signs {
    // The last sign would have finished the street.
    if not crossing.repaint(sign) or crossing.stage == :finished { return none }
  }

  Crossing { ..crossing, ticks: from.ticks, retries: from.retries }
}

// It has just those signs, each with the pose, the paint and the moves that were kept.
spec fn Crossing.has_signs(self, signs: [KeptSign]) -> Bool {
  @painted.size == signs.size and @checkpoints.size == signs.size + 1 and every i, sign in signs {
    @painted[i] == sign.index and @checkpoints[i + 1].is_at(sign)
  }
}

spec fn Checkpoint.is_at(self, sign: KeptSign) -> Bool {
  @pose.motion.ladder == sign.ladder
    and identical(@pose.painter, sign.painter)
    and identical(@pose.can, sign.can)
    and @trail == sign.trail
    and @leg == sign.leg
}

// In meters. Play never sinks the ladder's rails half as far as this into anything.
const deepest_dent = 0.02

// Puts him at a kept sign's checkpoint, or returns false if that doesn't fit the street.
fn Crossing.repaint(edit self, sign: KeptSign) -> Bool {
  proved require @stage == :ready
  claim identical(@street, old @street) and @stage is :ready | :finished
  claim if result {
    @painted == old @painted + [sign.index]
      and (every i, each in old @checkpoints { identical(@checkpoints[i], each) })
      and @checkpoints[@painted.size].is_at(sign)
  } else {
    identical(self, old self)
  }

  if sign.index >= @street.signs.size or @painted.has(sign.index) { return false }

  on = sign.ladder
  if not sweep.is_clear(on, on, @street.solids) { return false }
  if contact.contacts(on, @street.solids).any(each => each.gap < -deepest_dent) { return false }
  if not @street.signs[sign.index].is_in_reach(sign.painter.shoulders(on)) { return false }
  if not sign.can.could_hang_from(on) or not sign.trail.has_no_gaps() { return false }

  pose = Pose.placed(on, sign.painter, sign.can, @street.value)
  if not pose.motion.is_still() or pose.fall(@street.value) is not none { return false }

  prove motion.stays_put(pose.motion, pose.painter.load(), @street.solids)
  reached = Checkpoint { pose, trail: sign.trail, leg: sign.leg }
  prove reached.is_sound(@street.value)
  @painted.push(sign.index)
  @checkpoints.push(reached)
  @pose = pose
  @trail = sign.trail
  if sign.index == @street.signs.size - 1 { @stage = :finished }
  true
}

// The crossing in a street that has been edited. It has each sign in turn, for as long as that's
// still in its place and his own moves still lead there, so they can still become the route. A
// finished crossing that keeps every sign is still finished, unless there's now one beyond.
pub fn Crossing.carried_into(self, street: Street) -> Crossing {
  claim identical(result.street.value, street) and result.is_beginning_of(self)
  claim result.ticks == if result.painted.is_empty() { 0 } else { @ticks }
  claim result.retries == if result.painted.is_empty() { 0 } else { @retries }

  // He's waiting at his checkpoint. An edit never finishes a street for him.
  claim result.stage == :ready or (result.stage == :finished and @stage == :finished)

  var carried = Crossing(street)
  var replay = copy carried
  for i, was in @painted {
    invariant carried.painted.size == i and carried.is_beginning_of(self)

    place = @street.signs[was].place
    index = street.signs.find_where(sign => sign.place == place) else break
    if index == street.signs.size - 1 and was != @street.signs.size - 1 { break }

    sign = KeptSign { ..@kept_sign(i), index }
    if not replay.retraces(sign) or not carried.repaint(sign) { break }
    if carried.stage == :finished { break }
  }

  if carried.painted.is_empty() { return carried }
  Crossing { ..carried, ticks: @ticks, retries: @retries }
}

// Its signs are the first that the other painted, in the same places. Each has the same pose, paint
// and moves. Only the forces on the ladder may differ, since those are found afresh.
pub spec fn Crossing.is_beginning_of(self, other: Crossing) -> Bool {
  @painted.size <= other.painted.size and every i, index in @painted {
    (now, was) = (@checkpoints[i + 1], other.checkpoints[i + 1])
    @street.signs[index].place == other.street.signs[other.painted[i]].place
      and now.pose.motion.ladder == was.pose.motion.ladder
      and identical(now.pose.painter, was.pose.painter)
      and identical(now.pose.can, was.pose.can)
      and now.trail == was.trail
      and now.leg == was.leg
  }
}

// Plays the moves that led to a sign. They have to paint it on their last tick, and no other sign,
// with him and the ladder just where they were. The can has no say, since it pulls on nothing.
fn Crossing.retraces(edit self, sign: KeptSign) -> Bool {
  before = copy @painted
  if sign.leg.is_afresh { @retry() }
  for press in sign.leg.presses {
    for _ in 0..press.ticks {
      if @painted.size > before.size or not @is_in_play() { return false }
      painter = copy @pose.painter
      @tick(press.held)

      // The rest of this press would move only the can, and it may have lasted for hours.
      if @pose.motion.is_still() and @pose.painter == painter and @painted == before { break }
    }
  }

  @painted == before + [sign.index]
    and @pose.motion.ladder == sign.ladder
    and @pose.painter == sign.painter
}

// If he comes back to a crossing at all, it's just as he left it, back to the street's start.
pub proof fn comes_back_exactly(left: Crossing) {
  claim if left.kept() is some(stored)
      and Crossing.resumed(stored, left.street.value) is some(back) {
    back.painted == left.painted
      and back.ticks == left.ticks
      and back.retries == left.retries
      and identical(back.pose, left.checkpoint().pose)
      and back.trail == left.checkpoint().trail
      and back.route() == left.route()
      and every i, each in left.checkpoints {
        identical(back.checkpoints[i].pose, each.pose) and back.checkpoints[i].trail == each.trail
      }
  }

  street = left.street.value
  stored = left.kept() else return
  back = Crossing.resumed(stored, street) else return
  prove every i in 0..stored.signs.size {
    identical(back.checkpoints[i + 1].pose, left.checkpoints[i + 1].pose)
      and back.checkpoints[i + 1].trail == left.checkpoints[i + 1].trail
  } by {
    (before, after) = (left.checkpoints[i + 1], back.checkpoints[i + 1])
    prove before.is_sound(street) and after.is_sound(street)

    // This is why the forces needn't be stored.
    motion.rests_one_way(
      before.pose.motion,
      after.pose.motion,
      before.pose.painter.load(),
      street.solids,
    )
  }

  prove identical(back.checkpoints[0].pose, left.checkpoints[0].pose)
  prove back.checkpoints[0].trail == left.checkpoints[0].trail
}
