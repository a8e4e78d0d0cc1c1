// Lays a plan out as a street like the town's.
import ../town/market_row { first_house, market_row }
import ../town/place { Job, Place, Prop, ground }
import ./piece { meters }
import ./plan { Plan }

// The cobbles run on this far past what can be built, which is further than any slide takes him.
const overrun = 100.0

const market: Place = market_row()

pub fn place_of(design: Plan) -> Place {
  draft = design.draft
  Place {
    name: draft.name,
    weather: draft.weather,
    start: market.start,
    start_along: market.start_along,
    props: paving(design)
      + [first_house]
      + draft.pieces.filter(each => each.form != :stretch).map(each => each.prop()),
    jobs: draft.signs.map(sign => Job {
      x: meters(sign.x),
      y: meters(sign.y),
      words: sign.words,
      hint: "Paint “{sign.words}”. Hold ← or → to lean, and ↑ or ↓ to climb.",
    }),
  }
}

// The stretches, with cobbles between them.
fn paving(design: Plan) -> List<Prop> {
  var props = List<Prop>()
  var paved = -overrun
  for each in design.draft.pieces {
    if each.form != :stretch { continue }
    if paved < meters(each.left) { props.push(cobbles(paved, meters(each.left))) }
    props.push(each.prop())
    paved = meters(each.right)
  }

  props + [cobbles(paved, meters(plan.farthest) + overrun)]
}

// They're all cut from one length, so a stretch changes nothing for a ladder that's far from it.
fn cobbles(left: F64, right: F64) -> Prop {
  whole = ground(:cobbles, -overrun, meters(plan.farthest) + overrun)
  Prop { ..whole, solid: whole.solid.cut(left, right) }
}
