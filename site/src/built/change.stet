// A change to a street's pieces or the places of its signs, worked out before it's made.
import ../rules/crossing { Crossing }
import ./layout
import ./own { Own }
import ./plan { Plan }

// What a change would cost. A finished crossing's last sign isn't among the `signs`.
pub data Loss { has_record: Bool = false, has_route: Bool = false, signs: Int = 0 }

// `crossing` is what's left of his crossing, in the street as the `plan` has it.
pub type Change {
  pub readonly plan: Plan,
  pub readonly crossing: Crossing,
  pub readonly loss: Loss,
}

pub fn Change.new(before: Own, so_far: Crossing, new: Plan) -> Change {
  claim result.plan == new and result.crossing.is_beginning_of(so_far)

  // He's told of all that he'd lose, and of nothing that he wouldn't.
  spec gone = so_far.painted.size - result.crossing.painted.size
  claim result.loss.signs == if so_far.stage == :finished and gone > 0 { gone - 1 } else { gone }
  claim result.loss.has_record == (before.best is not none)
  claim result.loss.has_route == (before.route is not none)

  carried = so_far.carried_into(layout.place_of(new).street())
  loss = Loss {
    has_record: before.best is not none,
    has_route: before.route is not none,
    signs: max(so_far.signs_before_finish() - carried.painted.size, 0),
  }

  Change { plan: new, crossing: carried, loss }
}
