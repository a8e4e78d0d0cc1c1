// What the rules need to know about a street.
import ./ladder { Ladder }
import ./solid { Solid }
import ./space { Point }

// How far his brush reaches from his shoulders to the middle of a sign, in meters.
const brush_reach = 1.75

// A blank sign, to be painted with `words`. `hint` says how to get there from the one before.
pub data Sign { place: Point, words: Text, hint: Text }

pub fn Sign.is_in_reach(self, shoulders: Point) -> Bool {
  (@place - shoulders).length() <= brush_reach
}

// He starts `start_along` meters up the `start` ladder, and the last sign ends the street. If his
// boots sink below `lowest`, he has dropped where there's no way back.
pub data Street {
  solids: List<Solid>,
  signs: List<Sign>,
  start: Ladder,
  start_along: F64,
  lowest: F64,
}
