// The unfinished crossings. Each street has its own key in storage, so that damage to one spares
// the others.
import ./rules/crossing { Crossing }
import ./rules/kept { Kept }
import ./streets
import ./town/place { Place }
import ./town/town

pub const key_prefix = "crossing/"

fn key_of(place: Place) -> Text { key_prefix + place.id() }

// `stored` is what storage held when this tab last looked. If a save was refused, `kept` is newer,
// and lasts as long as the page does. If an edit has changed `kept`, `street_before` is what
// storage then held of the street.
data Entry { kept: Kept?, stored: Text?, is_refused: Bool = false, street_before: Text? = none }

var entries = Map.of(town.places + streets.places, place => (place.id(), read_entry(place)))

// A street that has only just been built has no entry.
fn kept_in(place: Place) -> Kept? { @entries.get(place.id())?.kept }

fn read_entry(place: Place) -> Entry {
  stored = Storage.get(:local, key_of(place))
  if stored is some(text)
      and Kept.from_text(text) is some(found)
      and Crossing.resumed(found, place.street()) is not none {
    return Entry { kept: found, stored }
  }

  Entry { kept: none, stored }
}

// It's none if the street has no kept crossing.
pub fn signs_so_far(place: Place) -> Size? { kept_in(place)?.signs.size }

pub fn is_refused(place: Place) -> Bool { @entries.get(place.id())?.is_refused == true }

// The street's kept crossing, or else a fresh one.
pub fn crossing_of(place: Place) -> Crossing {
  street = place.street()
  if kept_in(place) is some(found) and Crossing.resumed(found, street) is some(resumed) {
    return resumed
  }

  Crossing(street)
}

// A crossing that's finished, or has no painted sign, leaves nothing on the shelf.
pub fn put(place: Place, latest: Crossing) { store(place, latest.kept()) }

// Takes what an edit leaves of a crossing, which for a finished one is its earlier signs. This
// comes before the street is stored, and `save_again` after.
pub fn carry(place: Place, carried: Crossing) {
  (new, stored) = (carried.kept_before_finish(), Storage.get(:local, key_of(place)))
  is_refused = new?.to_text() != stored
  street_before = if is_refused { streets.stored_text(place.id()) } else { none }
  @entries[place.id()] = Entry { kept: new, stored, is_refused, street_before }
}

pub fn clear(place: Place) { store(place, none) }

// Tries again to store a crossing that was refused, or was waiting for its street.
pub fn save_again(place: Place) { store(place, kept_in(place)) }

fn store(place: Place, new: Kept?) {
  id = place.id()
  is_same = new == kept_in(place)
  if is_same and not is_refused(place) { return }

  // A reload has to find the crossing that goes with the stored street. So what an edit cost isn't
  // stored unless the edit is. If he undid it, and that was saved, playing on ends the wait.
  street_before = @entries.get(id)?.street_before
  is_edit_unsaved = street_before is not none and street_before == streets.stored_text(id)
  is_early =
    streets.has_unsaved_change(id) or (is_edit_unsaved and (is_same or streets.is_refused(id)))

  is_saved = not is_early and Storage.set(:local, key_of(place), new?.to_text())
  @entries[id] = Entry {
    kept: new,
    stored: Storage.get(:local, key_of(place)),
    is_refused: not is_saved,
    street_before: if is_early { street_before } else { none },
  }
}

// Takes in what another tab has stored for a street, and returns whether there was anything.
pub fn catch_up(place: Place) -> Bool {
  if Storage.get(:local, key_of(place)) == @entries.get(place.id())?.stored { return false }
  @entries[place.id()] = read_entry(place)
  true
}
