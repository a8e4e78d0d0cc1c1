// A street that a player has built, which always keeps within the limits. Distances are in tenths
// of a meter.
import bytes { Bytes }
import ../town/place { Weather }
import ./piece { Piece, are_apart }

// A sign, by its middle.
pub data Board { x: Int, y: Int, words: Text }

// A street as an edit, a link or storage has it, which may break any limit.
pub data Draft { name: Text, weather: Weather, pieces: List<Piece>, signs: List<Board> }

// In bytes, "name" would have the same hash as "pieces".
pub Draft is Bytes { name as "title" }

pub const nearest = 10
pub const farthest = 600
pub const highest = 120
pub const sign_spacing = 35

pub table Flaw    | reason: Str {
  name_length     | "A name has 1 to 20 characters."
  words_length    | "A sign has 1 to 12 characters."
  too_many_pieces | "A street has at most 40 pieces."
  too_many_signs  | "A street has at most eight signs."
  no_sign         | "A street needs at least one sign."
  unknown_piece   | "There's no such piece."
  too_far_along   | "Everything must lie between 1 and 60 m along."
  too_far_up      | "Everything must lie between 0 and 12 m up."
  too_small       | "A piece must be at least 0.2 m wide and high."
  raised_stretch  | "A stretch lies in the ground, and has no height."
  overlap         | "Pieces may touch, but not overlap."
  crowded_signs   | "Signs must be at least 3.5 m apart along the street."
}

spec fn is_lawful_piece(it: Piece) -> Bool {
  piece.can_be_built(it.kind, it.form)
    and 10 <= it.left
    and it.left + 2 <= it.right <= 600
    and if it.form == :stretch {
      it.bottom == 0 and it.top == 0
    } else {
      0 <= it.bottom and it.bottom + 2 <= it.top <= 120
    }
}

spec fn is_lawful_sign(it: Board) -> Bool {
  10 <= it.x <= 600 and 0 <= it.y <= 120 and 1 <= it.words.char_count() <= 12
}

spec fn are_lawful_pieces(pieces: [Piece]) -> Bool {
  pieces.size <= 40 and (every each in pieces { is_lawful_piece(each) }) and every i, a in pieces {
    every j, b in pieces { i == j or are_apart(a, b) }
  }
}

spec fn are_lawful_signs(signs: [Board]) -> Bool {
  1 <= signs.size <= 8 and (every each in signs { is_lawful_sign(each) }) and every i, a in signs {
    every j, b in signs { i == j or (a.x - b.x).abs() >= 35 }
  }
}

pub spec fn Draft.is_lawful(self) -> Bool {
  1 <= @name.char_count() <= 20 and are_lawful_pieces(@pieces) and are_lawful_signs(@signs)
}

// Its pieces and signs go from left to right. So the same street is the same value whatever order
// it was built in, and the ladder meets its solids in one order, which a route depends on.
pub type Plan { pub readonly draft: Draft }
  claim @draft.is_lawful()
  // The last sign, which ends the street, is the rightmost.
  claim every i in 1..@draft.signs.size { @draft.signs[i - 1].x <= @draft.signs[i].x }

// This is the only way to make a plan.
pub fn Plan.new(from: Draft) -> Plan fails Flaw {
  claim succeeds == from.is_lawful()
  claim if succeeds {
    result.draft.name == from.name
      and result.draft.weather == from.weather
      and is_permutation(result.draft.pieces, from.pieces)
      and is_permutation(result.draft.signs, from.signs)
  }

  if not (1 <= from.name.char_count() <= 20) { fail Flaw.name_length }
  check_pieces(from.pieces)
  check_signs(from.signs)

  var draft = copy from
  draft.pieces.sort_by(each => (each.left, each.bottom, each.top))
  draft.signs.sort_by(each => each.x)
  Plan { draft }
}

fn check_pieces(pieces: [Piece]) fails Flaw {
  claim succeeds == are_lawful_pieces(pieces)

  if pieces.size > 40 { fail Flaw.too_many_pieces }
  for each in pieces { check_piece(each) }
  for i, each in pieces {
    if pieces[..i].any(other => not are_apart(each, other)) { fail Flaw.overlap }
  }
}

fn check_piece(it: Piece) fails Flaw {
  claim succeeds == is_lawful_piece(it)

  if not piece.can_be_built(it.kind, it.form) { fail Flaw.unknown_piece }
  check_place(it.left, it.bottom)
  check_place(it.right, it.top)
  if it.right - it.left < 2 { fail Flaw.too_small }
  if it.form != :stretch and it.top - it.bottom < 2 { fail Flaw.too_small }
  if it.form == :stretch and (it.bottom != 0 or it.top != 0) { fail Flaw.raised_stretch }
}

fn check_signs(signs: [Board]) fails Flaw {
  claim succeeds == are_lawful_signs(signs)

  if signs.is_empty() { fail Flaw.no_sign }
  if signs.size > 8 { fail Flaw.too_many_signs }
  for i, each in signs {
    check_place(each.x, each.y)
    if not (1 <= each.words.char_count() <= 12) { fail Flaw.words_length }
    if signs[..i].any(other => (each.x - other.x).abs() < sign_spacing) { fail Flaw.crowded_signs }
  }
}

fn check_place(x: Int, y: Int) fails Flaw {
  if not (nearest <= x <= farthest) { fail Flaw.too_far_along }
  if not (0 <= y <= highest) { fail Flaw.too_far_up }
}

// It's stored as its draft, and checked afresh when that's read.
pub Plan is StandIn {
  fn stand_in(self) -> Draft { copy @draft }
  fn from_stand_in(take draft: Draft) -> Plan? {
    Plan(draft) catch _ { return none }
  }
}

// What a new street begins as.
pub fn Plan.blank() -> Plan {
  signs: List<Board> = [Board { x: 46, y: 38, words: "Shop" }]
  Plan(Draft { name: "My street", weather: :morning, pieces: [], signs }) catch _ {
    panic("a blank street breaks a limit")
  }
}

// No two things in a street are alike, so a thing's value says which one it is.
pub type Thing = piece(Piece) | sign(Board)

pub fn Plan.things(self) -> List<Thing> {
  @draft.signs.map(each => Thing.sign(each)) + @draft.pieces.map(each => Thing.piece(each))
}

// The street with one thing taken out and another put in, which covers adding and removing too.
pub fn Plan.swapped(self, gone: Thing?, new: Thing?) -> Draft {
  var draft = copy @draft
  draft.pieces.retain(each => gone != Thing.piece(each))
  draft.signs.retain(each => gone != Thing.sign(each))
  match new {
    some(:piece(added)) => draft.pieces.push(added)
    some(:sign(added)) => draft.signs.push(added)
    none => {}
  }

  draft
}

// They differ in nothing but the name, the weather and the words, so a crossing of one is a
// crossing of the other.
pub fn Plan.plays_like(self, other: Plan) -> Bool {
  @draft.pieces == other.draft.pieces
    and @draft.signs.map(each => (each.x, each.y))
      == other.draft.signs.map(each => (each.x, each.y))
}
