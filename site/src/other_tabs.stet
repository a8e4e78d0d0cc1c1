// A tab follows another that plays the same street, or its next save would undo that one's signs.
// It follows one that changes or deletes the street too.
import storage
import ./game
import ./shelf
import ./streets

live crossings_watch = storage.watch(shelf.key_prefix, on.outside_change: follow())
live streets_watch = storage.watch(streets.key_prefix, on.outside_change: follow())

fn follow() {
  before = streets.get(game.place_id)
  streets.catch_up()
  for each in game.places {
    is_following = each.id() == game.place_id and (game.is_building or not game.is_finished)
    if shelf.catch_up(each) and is_following { game.take_from_shelf() }
  }

  was = before else return
  now = streets.get(game.place_id) else return game.leave_deleted_street()
  if not now.plan.plays_like(was.plan) { game.switch_without_saving(game.place_id) }
}
