// Start over and Delete, which ask before they throw anything away.
import ./controls
import ./game
import ./question
import ./shelf
import ./town/place { Place }

pub action start_over() {
  skip if running

  if game.crossing.has_signs_to_lose() {
    controls.let_go()
    asked_of = game.place_id
    signs = game.crossing.painted.size.with_noun("painted sign", "painted signs")
    is_sure = await question.ask(
      "Start {game.place.name} over?",
      detail: "You'll lose {signs}.",
      yes: "Yes, start over",
      no: "Keep going",
    )

    // Another tab may have deleted the street meanwhile.
    if not is_sure or game.place_id != asked_of { return }
    give_up_signs()
  }

  game.take_from_shelf()
}

// This is a function so that a claim in app.stet can name it, and prove that a yes comes first.
pub fn give_up_signs() { shelf.clear(game.place_id) }

pub action ask_to_delete(doomed: Place) {
  skip if running

  is_sure = await question.ask(
    "Delete {doomed.name}?",
    detail: "You'll lose the street, and any record, route or painted signs.",
    yes: "Yes, delete it",
    no: "Keep it",
  )
  if not is_sure { return }

  shelf.delete_street(doomed.id())
  if doomed.id() == game.place_id { game.leave_deleted_street() }
}
