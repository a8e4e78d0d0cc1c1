// Carrying a crossing on through an edit to its street.
part of crossing

// The crossing in a street that has been edited. It has each sign in turn, for as long as that's
// still in its place and his own moves still lead there, so they can still become the route. A
// finished crossing that keeps every sign is still finished, unless there's now one beyond.
pub fn Crossing.carried_into(self, street: Street) -> Crossing {
  claim identical(result.street.value, street) and result.is_beginning_of(self)
  claim result.ticks == if result.painted.is_empty() { 0 } else { @ticks }
  claim result.retries == if result.painted.is_empty() { 0 } else { @retries }

  // He's waiting at his checkpoint. An edit never finishes a street for him.
  claim result.stage == :ready or (result.stage == :finished and @stage == :finished)

  var carried = Crossing(street)
  var replay = copy carried
  for i, was in @painted {
    invariant carried.painted.size == i and carried.is_beginning_of(self)

    place = @street.signs[was].place
    index = street.signs.find_where(sign => sign.place == place) else break
    if index == street.signs.size - 1 and was != @street.signs.size - 1 { break }

    sign = KeptSign { ..@kept_sign(i), index }
    if not replay.retraces(sign) or not carried.repaint(sign) { break }
    if carried.stage == :finished { break }
  }

  if carried.painted.is_empty() { return carried }
  Crossing { ..carried, ticks: @ticks, retries: @retries }
}

// Its signs are the first that the other painted, in the same places. Each has the same pose, paint
// and moves. Only the forces on the ladder may differ, since those are found afresh.
pub spec fn Crossing.is_beginning_of(self, other: Crossing) -> Bool {
  @painted.size <= other.painted.size and every i, index in @painted {
    (now, was) = (@checkpoints[i + 1], other.checkpoints[i + 1])
    @street.signs[index].place == other.street.signs[other.painted[i]].place
      and now.pose.motion.ladder == was.pose.motion.ladder
      and identical(now.pose.painter, was.pose.painter)
      and identical(now.pose.can, was.pose.can)
      and now.trail == was.trail
      and now.leg == was.leg
  }
}

// Plays the moves that led to a sign. They have to paint it on their last tick, and no other sign,
// with him and the ladder just where they were. The can has no say, since it pulls on nothing.
fn Crossing.retraces(edit self, sign: KeptSign) -> Bool {
  before = copy @painted
  @follow_by(sign.leg, (edit crossing, press) => crossing.skim(press, before.size))
    and @painted == before + [sign.index]
    and @pose.motion.ladder == sign.ladder
    and @pose.painter == sign.painter
}

// Makes a press, but only for as long as it moves him or the ladder. It returns false if there's a
// tick to come after he has fallen, or has painted more than so many signs.
fn Crossing.skim(edit self, press: Press, signs: Size) -> Bool {
  for _ in 0..press.ticks {
    if @painted.size > signs or not @is_in_play() { return false }
    painter = copy @pose.painter
    @tick(press.held)

    // The rest of this press would move only the can, and it may have lasted for hours.
    if @pose.motion.is_still() and @pose.painter == painter and @painted.size == signs { break }
  }

  true
}
