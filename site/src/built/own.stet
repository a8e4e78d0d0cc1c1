// One of the player's own streets, with what has been done in it. It's stored whole, so a record
// can't be parted from the plan that it was set on.
import json { Json }
import ../rules/album { Keepsake }
import ../rules/crossing { Crossing }
import ../rules/route { Route }
import ../rules/seal { sealed, unsealed }
import ./layout
import ./plan { Plan }

pub data Own { plan: Plan, best: Keepsake? = none, route: Route? = none }
pub Own is Json { is_saved = true }

pub fn Own.to_text(self) -> Text { sealed(json.encode(self)) }

// It's none if the text is damaged, or the street breaks a limit.
pub fn Own.from_text(text: Str) -> Own? {
  found = try json.try_decode<Own>(try unsealed(text))
  if found.route is some(way) and way.ticks() > route.most_ticks { none } else { found }
}

// It's none if the street would play differently, which takes a Change.
pub fn Own.revised(self, new: Plan) -> Own? {
  claim (result is none) == not new.plays_like(@plan)
  claim if result is some(after) {
    after.plan == new and after.best == @best and after.route == @route
  }

  if new.plays_like(@plan) { Own { ..self, plan: new } } else { none }
}

// The street with a finished crossing as its record, if that's the best. This takes no time.
pub fn Own.recorded(self, done: Crossing) -> Own {
  keepsake = Keepsake.of(done)
  if @best is some(kept) and not keepsake.beats(kept) {
    self
  } else {
    Own { ..self, best: keepsake }
  }
}

// The street after a finished crossing of it.
pub fn Own.crossed(self, done: Crossing) -> Own {
  claim result.plan == @plan
  claim result.best
    == if @best is some(kept) and not Keepsake.of(done).beats(kept) {
      kept
    } else {
      Keepsake.of(done)
    }

  // The time to beat is never lost, and never gets longer.
  claim if @route is some(kept) {
    result.route is some(now) and (now == kept or now.ticks() < kept.ticks())
  }

  // The route changes just when these moves cross the street, and more quickly.
  spec new = done.route()
  claim result.route == if @is_beaten_by(new) and crosses(new, @plan) { some(new) } else { @route }

  var after = @recorded(done)

  // Some of the moves may have come from storage, so they're played again to be sure.
  way = done.route()
  if @is_beaten_by(way) and crosses(way, @plan) { after.route = way }
  after
}

// A tie keeps the old route.
pub fn Own.is_beaten_by(self, new: Route) -> Bool {
  if @route is some(kept) { new.ticks() < kept.ticks() } else { true }
}

pub fn crosses(way: Route, design: Plan) -> Bool { way.crosses(layout.place_of(design).street()) }

// What stands between a street that has no route and its first.
pub fn Own.what_is_needed(self) -> Str {
  record = @best else return "It must be crossed first, with every sign painted."
  if record.signs < @plan.draft.signs.size { return "Every sign must be painted in one crossing." }
  "It must be crossed in five minutes or less, not counting what's retried."
}
