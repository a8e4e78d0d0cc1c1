// The unfinished crossings. Each street has its own key in storage, so that damage to one spares
// the others. A reload has to find the crossing that goes with the stored street, so every change
// to a street that he already has is stored from here too.
import ./built/change { Change }
import ./built/own { Own }
import ./rules/crossing { Crossing }
import ./rules/kept { Kept }
import ./streets
import ./town/place { Place }
import ./town/town

pub const key_prefix = "crossing/"

fn key_of(id: Str) -> Text { key_prefix + id }

// Whether storage has a crossing. One that's `refused` was offered to it, and one that's `waiting`
// wasn't, because of an edit. If that edit changed the crossing, `street_before` is what storage
// then held of the street.
type Status = saved | refused | waiting(street_before: Text?)

// `stored` is what storage held when this tab last looked. Unless it's saved, `kept` is newer, and
// lasts as long as the page does.
data Entry { kept: Kept?, stored: Text?, status: Status = :saved }

var entries = Map.of(town.places + streets.places, place => (place.id(), read_entry(place)))

// A street that has only just been built has no entry.
fn kept_in(id: Str) -> Kept? { @entries.get(id)?.kept }

fn status_of(id: Str) -> Status { @entries.get(id)?.status else :saved }

fn read_entry(place: Place) -> Entry {
  stored = Storage.get(:local, key_of(place.id()))
  if stored is some(text)
      and Kept.from_text(text) is some(found)
      and Crossing.resumed(found, place.street()) is not none {
    return Entry { kept: found, stored }
  }

  Entry { kept: none, stored }
}

// It's none if the street has no kept crossing.
pub fn signs_so_far(place: Place) -> Size? { kept_in(place.id())?.signs.size }

// Whether storage has both the street and its crossing as they are now.
pub fn is_saved(id: Str) -> Bool { status_of(id) == :saved and not streets.is_refused(id) }

// The street's kept crossing, or else a fresh one.
pub fn crossing_of(place: Place) -> Crossing {
  street = place.street()
  if kept_in(place.id()) is some(found) and Crossing.resumed(found, street) is some(resumed) {
    return resumed
  }

  Crossing(street)
}

// A crossing that's finished, or has no painted sign, leaves nothing on the shelf.
pub fn put(id: Str, latest: Crossing) { store(id, latest.kept()) }

pub fn clear(id: Str) { store(id, none) }

// Stores a street, and then any crossing that storage doesn't have yet. The street goes first,
// since another tab would drop a crossing that didn't fit it.
pub fn put_street(id: Str, take new: Own) {
  streets.put(id, new)
  store(id, kept_in(id))
}

// Stores a change to a street's pieces or signs, with what it leaves of his crossing. Of a finished
// one, that's its earlier signs.
pub fn put_change(id: Str, made: Change) {
  (left, stored) = (made.crossing.kept_before_finish(), Storage.get(:local, key_of(id)))
  status = if left?.to_text() == stored { Status.saved } else { :waiting(streets.stored_text(id)) }
  @entries[id] = Entry { kept: left, stored, status }
  put_street(id, Own { plan: made.plan })
}

pub fn delete_street(id: Str) {
  streets.put(id, none)
  clear(id)
}

// An edit to a street's pieces or signs that a reload wouldn't find. Either storage has `refused`
// the street, or he has `undone` the edit, and the stored street is just as it was.
type UnsavedEdit = refused | undone

fn unsaved_edit(id: Str) -> UnsavedEdit? {
  if streets.would_play_differently_after_reload(id) { return :refused }

  // Undo brings the street back, but not what the edit cost the crossing.
  if (try street_before(id)) != streets.stored_text(id) { return none }
  if streets.is_refused(id) { :refused } else { :undone }
}

fn street_before(id: Str) -> Text? {
  if status_of(id) is :waiting(text) { text } else { none }
}

// What an edit cost isn't stored unless the edit is, or he undoes it and plays on.
table must_wait(unsaved: UnsavedEdit?, has_played_on: Bool) -> Bool {
  some(:refused) | _     => true
  some(:undone)  | false => true
  _              | _     => false
}

fn store(id: Str, new: Kept?) {
  has_played_on = new != kept_in(id)
  if not has_played_on and status_of(id) == :saved { return }

  status = if must_wait(unsaved_edit(id), has_played_on) {
    Status.waiting(street_before(id))
  } else if Storage.set(:local, key_of(id), new?.to_text()) {
    Status.saved
  } else {
    Status.refused
  }

  @entries[id] = Entry { kept: new, stored: Storage.get(:local, key_of(id)), status }
}

// Takes in what another tab has stored for a street, and returns whether there was anything.
pub fn catch_up(place: Place) -> Bool {
  id = place.id()
  if Storage.get(:local, key_of(id)) == @entries.get(id)?.stored { return false }
  @entries[id] = read_entry(place)
  true
}
