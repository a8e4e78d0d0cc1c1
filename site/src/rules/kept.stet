// What's stored of an unfinished crossing, so that he can come back to it.
import json { Json }
import ./can { Can }
import ./ladder { Ladder }
import ./painter { Painter }
import ./route { Leg }
import ./seal { sealed, unsealed }
import ./trail { Trail }

// A sign that he painted, and its checkpoint. The forces on the ladder are worked out afresh.
// A crossing that was stored before there were streets to build has no legs.
pub data KeptSign {
  index: Size,
  ladder: Ladder,
  painter: Painter,
  can: Can,
  trail: Trail,
  leg: Leg = Leg {},
}

KeptSign is Json

pub data Kept { signs: List<KeptSign>, ticks: Size, retries: Int }
pub Kept is Json { is_saved = true }

pub fn Kept.to_text(self) -> Text { sealed(json.encode(self)) }

// It's none if the text is damaged.
pub fn Kept.from_text(text: Str) -> Kept? { json.try_decode<Kept>(try unsealed(text)) }

// Being stored changes nothing, not even the last bit of a number.
pub proof fn reads_back(stored: Kept) {
  claim if Kept.from_text(stored.to_text()) is some(read_back) { identical(read_back, stored) }
}
