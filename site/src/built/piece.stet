// One thing that a player has put in a street. Its distances are in tenths of a meter, from the
// ladder's foot.
import ../town/place { Kind, Prop }

// A slope is a triangle that fills half of its box. A stretch replaces the cobbles.
pub type Form = block | rising | falling | peaked | stretch

pub data Piece { kind: Kind, form: Form, left: Int, right: Int, bottom: Int = 0, top: Int = 0 }

pub table can_be_built(kind: Kind, form: Form) -> Bool {
  :stall or :crates or :barrels or :wall or :railing or :house | :block => true
  :tiles or :slate or :ice | :rising or :falling or :peaked => true
  :wet_stone or :ice       | :stretch                       => true
  _                        | _                              => false
}

pub fn meters(tenths: Int) -> F64 { F64(tenths) / 10.0 }

// In twentieths of a meter, so that a peak is at a whole number too.
data Corner { x: Int, y: Int }

// They go counterclockwise. A stretch is a slab in the ground, so things may stand on it.
fn Piece.corners(self) -> List<Corner> {
  (left, right, bottom, top) = (2 * @left, 2 * @right, 2 * @bottom, 2 * @top)
  outline: List<(Int, Int)> = match @form {
    :block => [(left, bottom), (right, bottom), (right, top), (left, top)]
    :rising => [(left, bottom), (right, bottom), (right, top)]
    :falling => [(left, bottom), (right, bottom), (left, top)]
    :peaked => [(left, bottom), (right, bottom), (@left + @right, top)]
    :stretch => [(left, -1), (right, -1), (right, 0), (left, 0)]
  }

  outline.map(((x, y)) => Corner { x, y })
}

// They may touch. Two convex shapes are apart just when a side of one divides them.
pub fn are_apart(a: Piece, b: Piece) -> Bool { a.shuts_out(b) or b.shuts_out(a) }

fn Piece.shuts_out(self, other: Piece) -> Bool {
  (own, others) = (@corners(), other.corners())
  for index, from in own {
    to = own[(index + 1) % own.size]
    if others.all(it => (to.x - from.x) * (it.y - from.y) <= (to.y - from.y) * (it.x - from.x)) {
      return true
    }
  }

  false
}

pub fn Piece.prop(self) -> Prop {
  if @form == :stretch { return place.ground(@kind, meters(@left), meters(@right)) }
  place.shape(@kind, @corners().map(it => (F64(it.x) / 20.0, F64(it.y) / 20.0)))
}
