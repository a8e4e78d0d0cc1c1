// The ways to make, move and resize a thing. They may break any limit, since a plan checks those.
// Distances are in tenths of a meter.
import ../built/piece { Form, Piece, are_apart, meters }
import ../built/plan { Board, Plan, Thing }
import ../rules/space { Point, point }
import ../town/place { Kind }

// The pieces that can be added, and how big each begins.
pub table Stock | label: Str             | kind: Kind | form: Form | width: Int | height: Int {
  stall         | "Stall"                | :stall     | :block     | 32         | 12
  crates        | "Crates"               | :crates    | :block     | 24         | 12
  barrels       | "Barrels"              | :barrels   | :block     | 18         | 9
  wall          | "Wall"                 | :wall      | :block     | 20         | 20
  railing       | "Railing"              | :railing   | :block     | 2          | 15
  house         | "House"                | :house     | :block     | 46         | 36
  tiles         | "Slope of tiles"       | :tiles     | :peaked    | 60         | 20
  slate         | "Slope of slate"       | :slate     | :falling   | 60         | 20
  ice           | "Slope of ice"         | :ice       | :falling   | 60         | 20
  wet_stretch   | "Stretch of wet stone" | :wet_stone | :stretch   | 40         | 0
  ice_stretch   | "Stretch of ice"       | :ice       | :stretch   | 40         | 0
}

pub fn shown(distance: Int) -> Text { meters(distance).to_fixed(1) }

pub fn tenths(distance: F64) -> Int {
  (distance * 10.0).round().to_int() else panic("a distance that's no number")
}

pub fn label(thing: Thing) -> Text {
  match thing {
    :sign(it) => "Sign “{it.words}”, {shown(it.x)} m"
    :piece(it) => {
      stock = Stock.all.first_where(
        each => each.kind == it.kind and (each.form == :stretch) == (it.form == :stretch)
      ) else panic("a piece that can't be added")
      raised = if it.bottom > 0 { ", {shown(it.bottom)} m up" } else { "" }
      "{stock.label}, {shown(it.left)} to {shown(it.right)} m{raised}"
    }
  }
}

// The box that it's drawn in, in meters. A stretch's is its curb.
pub fn bounds(thing: Thing) -> (Point, Point) {
  match thing {
    :sign(it) => {
      middle = point(meters(it.x), meters(it.y))
      (middle - point(1.7, 0.42), middle + point(1.7, 0.42))
    }
    :piece(it) => (
      point(meters(it.left), if it.form == :stretch { -0.5 } else { meters(it.bottom) }),
      point(meters(it.right), meters(it.top)),
    )
  }
}

// A new piece goes in the free place that's nearest to `x`, and on the ground if it can. It's made
// small if there's no room otherwise.
pub fn new_piece(stock: Stock, design: Plan, x: Int) -> Piece {
  left = x - stock.width / 2
  wanted = Piece {
    kind: stock.kind,
    form: stock.form,
    left,
    right: left + stock.width,
    top: stock.height,
  }

  small = Piece { ..wanted, left: x, right: x + 2, top: min(stock.height, 2) }
  fitted(wanted, design.draft.pieces) else fitted(small, design.draft.pieces) else wanted
}

fn fitted(wanted: Piece, others: [Piece]) -> Piece? {
  (width, height) = (wanted.right - wanted.left, wanted.top)
  lefts = others.flat_map(it => [it.right, it.left - width])
    + [wanted.left, plan.nearest, plan.farthest - width]
  bottoms: List<Int> = if wanted.form == :stretch {
    [0]
  } else {
    others.map(it => it.top) + [0, plan.highest - height]
  }

  lefts
    .flat_map(left => bottoms.map(bottom => Piece {
      ..wanted,
      left,
      right: left + width,
      bottom,
      top: bottom + height,
    }))
    .filter(it => plan.nearest <= it.left and it.right <= plan.farthest and it.top <= plan.highest)
    .sorted_by(it => (it.left - wanted.left).abs() + 10 * it.bottom)
    .first_where(it => others.all(other => are_apart(it, other)))
}

pub fn new_sign(design: Plan, x: Int) -> Board {
  free = List
    .filled_by(plan.farthest - plan.nearest + 1, i => plan.nearest + i)
    .filter(along => design.draft.signs.all(it => (it.x - along).abs() >= plan.sign_spacing))
  Board { x: free.min_by(along => (along - x).abs()) else x, y: 38, words: "Shop" }
}

// The part of a thing that's being moved.
pub type Grip = whole | left | right | bottom | top

pub fn moved(thing: Thing, grip: Grip, right: Int, up: Int) -> Thing {
  var it = match thing {
    :sign(board) => return :sign(Board { ..board, x: board.x + right, y: board.y + up })
    :piece(found) => copy found
  }

  if grip is :whole | :left { it.left += right }
  if grip is :whole | :right { it.right += right }
  if grip is :whole | :bottom and it.form != :stretch { it.bottom += up }
  if grip is :whole | :top and it.form != :stretch { it.top += up }
  :piece(it)
}

// How far it is off the ground.
pub fn height_of(thing: Thing) -> Int {
  match thing {
    :sign(it) => it.y
    :piece(it) => it.bottom
  }
}

// In meters. A handle stands off from its side, so that even the smallest piece can be held.
const handle_gap = 0.65
const near_enough = 0.7

pub fn handles(thing: Thing) -> List<(Grip, Point)> {
  :piece(it) = thing else return []
  (low, high) = bounds(thing)
  middle = low.mix(high, 0.5)
  sides: List<(Grip, Point)> = [
    (:left, point(low.x - handle_gap, middle.y)),
    (:right, point(high.x + handle_gap, middle.y)),
  ]
  if it.form == :stretch { return sides }

  sides + [
    (Grip.bottom, point(middle.x, low.y - handle_gap)),
    (Grip.top, point(middle.x, high.y + handle_gap)),
  ]
}

// What a press takes hold of: the nearest thing, or a handle of the one that's selected. Handles
// and signs are drawn in front, so they win a tie.
pub fn under(place: Point, design: Plan, selected: Thing?) -> (Thing, Grip)? {
  var found = List<(F64, Thing, Grip)>()
  if selected is some(thing) {
    for (grip, at) in handles(thing) {
      found.push((max((place - at).length() - 0.3, 0.0), thing, grip))
    }
  }

  for thing in design.things() { found.push((distance_to(thing, place), thing, :whole)) }
  (gap, nearest, grip) = try found.min_by(each => each.0)
  if gap <= near_enough { (nearest, grip) } else { none }
}

fn distance_to(thing: Thing, place: Point) -> F64 {
  if thing is :piece(it) and it.form != :stretch {
    return max(it.prop().solid.approach(place).distance, 0.0)
  }

  (low, high) = bounds(thing)
  (place - place.max(low).min(high)).length()
}

// The numbers that can be typed, and what each one moves.
pub table Measure | label: Str | grip: Grip | is_upward: Bool {
  along           | "Along"    | :whole     | false
  up              | "Up"       | :whole     | true
  from            | "From"     | :whole     | false
  width           | "Width"    | :right     | false
  bottom          | "Bottom"   | :whole     | true
  height          | "Height"   | :top       | true
}

pub fn measures(thing: Thing) -> List<(Measure, Int)> {
  match thing {
    :sign(it) => [(:along, it.x), (:up, it.y)]
    :piece(it) if it.form == :stretch => [(:from, it.left), (:width, it.right - it.left)]
    :piece(it) => [
      (:from, it.left),
      (:width, it.right - it.left),
      (:bottom, it.bottom),
      (:height, it.top - it.bottom),
    ]
  }
}

pub fn Measure.changed(self, thing: Thing, by: Int) -> Thing {
  if @is_upward { moved(thing, @grip, 0, by) } else { moved(thing, @grip, by, 0) }
}

// A number of meters as it's typed. It's none unless it's a whole number of tenths.
pub fn parse_tenths(text: Str) -> i32? {
  steps = (try text.trim().to_float()) * 10.0
  if steps.is_near(steps.round(), 1e-6) { i32.of(try steps.round().to_int()) } else { none }
}
