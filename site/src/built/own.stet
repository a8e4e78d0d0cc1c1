// One of the player's own streets, with what has been done in it. It's stored whole, so a record
// can't be parted from the plan that it was set on.
import json { Json }
import ../rules/album { Keepsake }
import ../rules/crossing { Crossing }
import ../rules/seal { sealed, unsealed }
import ./plan { Plan }

pub data Own { plan: Plan, best: Keepsake? = none }
pub Own is Json { is_saved = true }

pub fn Own.to_text(self) -> Text { sealed(json.encode(self)) }

// It's none if the text is damaged, or the street breaks a limit.
pub fn Own.from_text(text: Str) -> Own? { json.try_decode<Own>(try unsealed(text)) }

// The street after a finished crossing of it.
pub fn Own.crossed(self, done: Crossing) -> Own {
  new = Keepsake.of(done)
  if @best is some(kept) and not new.beats(kept) { self } else { Own { ..self, best: new } }
}
