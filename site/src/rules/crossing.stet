// One attempt at a street, with its checkpoints and retries. This file has the playing of it.
import ./can { Can }
import ./contact
import ./kept { Kept, KeptSign }
import ./ladder { Ladder }
import ./motion { Motion }
import ./painter { Held, Painter }
import ./route { Leg, Press, Route }
import ./street { Sign, Street }
import ./sweep
import ./trail { Trail }

part resuming, carrying_on

// Everything that decides what happens next.
pub data Pose { motion: Motion, painter: Painter, can: Can }

// He has neither touched the ground nor dropped out of the street.
spec fn Pose.is_aloft(self, street: Street) -> Bool {
  not @is_grounded(street) and not @has_dropped(street)
}

spec fn Pose.is_grounded(self, street: Street) -> Bool {
  @painter.is_near_ground(0.015, @motion.ladder, street.solids)
}

spec fn Pose.has_dropped(self, street: Street) -> Bool {
  @motion.ladder.at(@painter.along).y < street.lowest
}

// Nothing moves while he's `ready`, which lasts until a control is held.
pub type Stage = ready | moving | grounded | dropped | finished

// A moment that he can go back to, and the `leg` that led there from the one before.
pub data Checkpoint { pose: Pose, trail: Trail, leg: Leg = Leg {} }

// Going back never puts him on the ground, in a solid or in the middle of a fall. For as long as he
// keeps the place and the lean that he had, the ladder stays just as it was.
spec fn Checkpoint.is_sound(self, street: Street) -> Bool {
  opaque

  @pose.is_aloft(street)
    and sweep.is_outside(@pose.motion.ladder, street.solids)
    and @pose.motion.is_still()
    and motion.stays_put(@pose.motion, @pose.painter.load(), street.solids)
    and @trail.is_unbroken()
}

// `painted` has the index of each sign that he has painted, in order. The first of the
// `checkpoints` is the street's start, and each of those signs added another. `leg` has his moves
// since the latest.
pub type Crossing {
  pub readonly street: Frozen<Street>,
  pub readonly pose: Pose,
  pub readonly trail: Trail = Trail {},
  leg: Leg = Leg {},
  pub readonly checkpoints: List<Checkpoint>,
  pub readonly stage: Stage = :ready,
  pub readonly painted: List<Size> = [],
  pub readonly ticks: Size = 0,
  pub readonly retries: Int = 0,
}
  // However he got here, there's a way back to the street's start, a sign at a time.
  claim @checkpoints.size == @painted.size + 1
  claim Pose.starting(@street.value) is some(start) and identical(@checkpoints[0].pose, start)
  claim @checkpoints[0].trail.strokes.is_empty()
  claim every each in @checkpoints { each.is_sound(@street.value) }
  // Until the player acts, he's in just the pose that was saved, with just the same paint.
  claim if @stage == :ready {
    identical(@pose, @checkpoints[@painted.size].pose)
      and @trail == @checkpoints[@painted.size].trail
  }
  // No move that was retried or taken back is left to get into his route.
  claim if @stage == :ready { @leg.presses.is_empty() }
  // Play goes on, or the street is finished, only with him off the ground. A fall is always real.
  claim match @stage {
    :ready | :moving | :finished => @pose.is_aloft(@street.value)
    :grounded => @pose.is_grounded(@street.value)
    :dropped => @pose.has_dropped(@street.value)
  }
  claim every index in @painted { index < @street.signs.size }
  // The street is finished just when its last sign is painted.
  claim (@stage == :finished) == any index in @painted { index == @street.signs.size - 1 }
  // The ladder is never in a solid.
  claim sweep.is_outside(@pose.motion.ladder, @street.solids)
  // One that's in balance stays so until he shifts his weight.
  claim if @pose.motion.is_still() {
    motion.stays_put(@pose.motion, @pose.painter.load(), @street.solids)
  }
  // The paint is one line, which still has all that had dripped by the checkpoint.
  claim @trail.is_unbroken() and @trail.keeps(@checkpoints[@painted.size].trail)

// A bad start is a bug. The town's are written in the source, and a built street begins as Market
// Row does, with nothing near enough to disturb the ladder.
pub fn Crossing.new(street: Street) -> Crossing {
  claim identical(result.street.value, street) and result.pose.motion.ladder == street.start
  claim result.stage == :ready and result.painted.is_empty() and result.ticks == 0
  claim result.trail.strokes.is_empty()

  if not sweep.is_clear(street.start, street.start, street.solids) {
    panic("the ladder starts in a solid")
  }

  pose = Pose.starting(street) else panic("he starts off the rungs")
  if not pose.motion.is_still() { panic("the ladder starts out of balance") }
  if pose.fall(street) is not none { panic("he starts on the ground") }

  Crossing { street: Frozen.of(street), pose, checkpoints: [Checkpoint { pose, trail: Trail {} }] }
}

fn Pose.starting(street: Street) -> Pose? {
  painter = try Painter.standing(street.start_along)
  Pose.placed(street.start, painter, Can.hanging_from(street.start), street)
}

// One tick finds the forces on the ladder, for the gauge to show.
fn Pose.placed(on: Ladder, painter: Painter, can: Can, street: Street) -> Pose {
  Pose { motion: Motion { ladder: on }.next(painter.load(), street.solids), painter, can }
}

// The one that a retry goes back to.
pub fn Crossing.checkpoint(self) -> read Checkpoint { @checkpoints[@painted.size] }

// The moves that led to his checkpoint, without any that were retried or taken back.
pub fn Crossing.route(self) -> Route { Route { legs: @checkpoints[1..].map(each => each.leg) } }

pub fn Crossing.is_in_play(self) -> Bool { @stage is :ready | :moving }

pub fn Crossing.has_fallen(self) -> Bool { @stage is :grounded | :dropped }

pub fn Crossing.can_retry(self) -> Bool { @stage is not :ready | :finished }

pub fn Crossing.has_signs_to_lose(self) -> Bool { @stage != :finished and not @painted.is_empty() }

// How many signs he has painted, not counting one that finished the street.
pub fn Crossing.signs_before_finish(self) -> Size { @painted.size - Int(@stage == :finished) }

pub fn Crossing.tick(edit self, held: Held) {
  claim identical(@street, old @street)

  spec before = old @pose.motion.ladder
  claim motion.slips_fairly(before, @pose.motion)
  claim motion.moves_cleanly(before, @pose.motion.ladder, @street.solids)

  // In play, the ladder takes one step under his weight, so all that's claimed of a step holds.
  // After a fall or the finish, nothing changes at all.
  spec is_played = old @stage == :moving or (old @stage == :ready and held != Held {})
  claim if is_played {
    identical(@pose.motion, (old @pose.motion).next(@pose.painter.load(), @street.solids))
  } else {
    identical(self, old self)
  }

  // Standing still costs next to nothing, however many solids the ladder lies on.
  claim if old @pose.motion.is_still()
      and identical(@pose.painter.load(), old @pose.painter.load()) {
    Motion.reaction never called
  }

  // A tick only adds paint, and only where the can is.
  claim @trail.keeps(old @trail) and @trail.adds_only(old @trail, @pose.can.place)
  claim if is_played { @trail.reaches(@pose.can.place) and @ticks == old @ticks + 1 }

  // A checkpoint is added just when a sign is painted, with the pose and the paint of that moment.
  // The earlier ones never change.
  claim every i, each in old @checkpoints { identical(@checkpoints[i], each) }
  claim if @painted.size > old @painted.size {
    identical(@checkpoint().pose, @pose) and @checkpoint().trail == @trail
  } else {
    identical(@checkpoints, old @checkpoints)
  }

  // He paints at most one sign, which was blank and in reach, and never as he falls.
  claim @painted == old @painted or any index, sign in @street.signs {
    @painted == old @painted + [index]
      and not (old @painted).has(index)
      and sign.is_in_reach(@pose.painter.shoulders(@pose.motion.ladder))
      and not @has_fallen()
  }

  // And he does paint one whenever he can.
  claim if is_played and @pose.motion.is_still() and not @has_fallen() {
    @painted.size > old @painted.size or every index, sign in @street.signs {
      @painted.has(index) or not sign.is_in_reach(@pose.painter.shoulders(@pose.motion.ladder))
    }
  }

  if @stage == :ready and held != Held {} {
    @stage = :moving

    // A climb that was under way at the checkpoint doesn't steer the new press.
    @pose.painter.climb = none
    @leg.is_afresh = true
  }

  if @stage != :moving { return }

  painter = @pose.painter.next(held, @pose.motion.ladder, @street.solids)

  // Finding the forces is the slow part, and they're the same for as long as he stands still.
  moved = if @pose.motion.is_still() and painter.load().is_exactly(@pose.painter.load()) {
    copy @pose.motion
  } else {
    @pose.motion.next(painter.load(), @street.solids)
  }

  @pose = Pose { painter, motion: moved, can: @pose.can.next(moved.ladder, @street.solids) }
  @trail.drip(@pose.can.place)
  @leg.add(held)
  @ticks += 1

  if @pose.fall(@street.value) is some(stage) {
    @stage = stage
  } else if @pose.sign_to_paint(@street.signs, @painted) is some(index) {
    prove motion.stays_put(moved, painter.load(), @street.solids)
    @paint(index, Checkpoint { pose: @pose, trail: @trail, leg: @leg })
  }
}

// Paints a sign, and puts him at its checkpoint. The last sign finishes the street.
fn Crossing.paint(edit self, index: Size, take reached: Checkpoint) {
  proved require @is_in_play() and index < @street.signs.size and reached.is_sound(@street.value)

  @pose = reached.pose
  @trail = reached.trail
  @leg = Leg {}
  @painted.push(index)
  @checkpoints.push(reached)
  if index == @street.signs.size - 1 { @stage = :finished }
}

// Plays a leg in full.
pub fn Crossing.follow(edit self, leg: Leg) {
  _ = @follow_by(leg, (edit crossing, press) => {
    for _ in 0..press.ticks { crossing.tick(press.held) }
    true
  })
}

// Goes through a leg, from the moment when its checkpoint was reached. `play` makes each press, or
// returns false to give up, and then so does this.
fn Crossing.follow_by(edit self, leg: Leg, play: fn(edit Crossing, Press) -> Bool) -> Bool {
  if leg.is_afresh { @retry() }
  for press in leg.presses {
    if not play(edit self, press) { return false }
  }

  true
}

// How he has fallen, if he has.
fn Pose.fall(self, street: Street) -> Stage? {
  if @painter.touches_ground(@motion.ladder, street.solids) { return :grounded }
  if @painter.boots(@motion.ladder).y < street.lowest { :dropped } else { none }
}

// He needs a steady ladder to letter a sign.
fn Pose.sign_to_paint(self, signs: [Sign], painted: [Size]) -> Size? {
  if not @motion.is_still() { return none }

  shoulders = @painter.shoulders(@motion.ladder)
  for index, sign in signs {
    if sign.is_in_reach(shoulders) and not painted.has(index) { return index }
  }

  none
}

// Goes back to the checkpoint, and wipes off the paint that has dripped since. The clock keeps the
// time that was lost.
pub fn Crossing.retry(edit self) {
  claim if old @stage != :finished {
    identical(@pose, old @checkpoint().pose) and @stage == :ready
  }

  claim identical(@checkpoints, old @checkpoints) and @painted == old @painted
  claim identical(@street, old @street) and @ticks == old @ticks
  claim if old @stage == :finished {
    identical(self, old self)
  } else {
    @trail == old @checkpoint().trail
  }

  if not @can_retry() { return }
  @return_to(@painted.size)
}

// Makes the latest sign blank again, and retries from the checkpoint before that one.
pub fn Crossing.back_a_sign(edit self) {
  claim identical(@street, old @street) and @ticks == old @ticks

  spec signs = old @painted.size - 1
  claim if signs < 0 or old @stage == :finished {
    identical(self, old self)
  } else {
    @painted == (old @painted)[..signs]
      and (every i, each in @checkpoints { identical(each, (old @checkpoints)[i]) })
      and identical(@pose, (old @checkpoints)[signs].pose)
      and @trail == (old @checkpoints)[signs].trail
      and @stage == :ready
      and @retries == old @retries + 1
  }

  if not @has_signs_to_lose() { return }
  @return_to(@painted.size - 1)
}

// Retries from the moment when he had painted that many signs.
fn Crossing.return_to(edit self, signs: Size) {
  proved require signs <= @painted.size and @stage != :finished

  @painted.truncate(signs)
  @checkpoints.truncate(signs + 1)
  @pose = @checkpoints[signs].pose
  @trail = @checkpoints[signs].trail
  @leg = Leg {}
  @stage = :ready
  @retries += 1
}

// The sign that he's making for: the first blank one that he hasn't left behind.
pub fn Crossing.next_sign(self) -> Size {
  x = @pose.painter.boots(@pose.motion.ladder).x
  for index, sign in @street.signs {
    if not @painted.has(index) and x < sign.place.x + 3.0 { return index }
  }

  @street.signs.size - 1
}
