// The unfinished crossings. Each street has its own key in storage, so that damage to one spares
// the others.
import ./rules/crossing { Crossing }
import ./rules/kept { Kept }
import ./streets
import ./town/place { Place }
import ./town/town

pub const key_prefix = "crossing/"

fn key_of(place: Place) -> Text { key_prefix + place.id() }

// `stored` is what storage held when this tab last looked. If a save was refused, `kept` is newer,
// and lasts as long as the page does.
data Entry { kept: Kept?, stored: Text?, is_refused: Bool = false }

var entries = Map.of(town.places + streets.places, place => (place.id(), read_entry(place)))

// A street that has only just been built has no entry.
fn kept_in(place: Place) -> Kept? { @entries.get(place.id())?.kept }

fn read_entry(place: Place) -> Entry {
  stored = Storage.get(:local, key_of(place))
  if stored is some(text)
      and Kept.from_text(text) is some(found)
      and Crossing.resumed(found, place.street()) is not none {
    return Entry { kept: found, stored }
  }

  Entry { kept: none, stored }
}

// It's none if the street has no kept crossing.
pub fn signs_so_far(place: Place) -> Size? { kept_in(place)?.signs.size }

pub fn is_refused(place: Place) -> Bool { @entries.get(place.id())?.is_refused == true }

// The street's kept crossing, or else a fresh one.
pub fn crossing_of(place: Place) -> Crossing {
  street = place.street()
  if kept_in(place) is some(found) and Crossing.resumed(found, street) is some(resumed) {
    return resumed
  }

  Crossing(street)
}

// A crossing that's finished, or has no painted sign, leaves nothing on the shelf.
pub fn put(place: Place, latest: Crossing) { store(place, latest.kept()) }

// After an edit, a finished crossing does leave its earlier signs.
pub fn put_carried(place: Place, carried: Crossing) { store(place, carried.kept_before_finish()) }

pub fn clear(place: Place) { store(place, none) }

// Tries again to store a crossing that was refused.
pub fn save_again(place: Place) { store(place, kept_in(place)) }

fn store(place: Place, new: Kept?) {
  if new == kept_in(place) and not is_refused(place) { return }

  // It waits for its street to be stored, or a reload would find that it didn't fit, and drop it.
  is_early = new is not none and streets.has_unsaved_change(place.id())
  is_saved = not is_early and Storage.set(:local, key_of(place), new?.to_text())
  stored = Storage.get(:local, key_of(place))
  @entries[place.id()] = Entry { kept: new, stored, is_refused: not is_saved }
}

// Takes in what another tab has stored for a street, and returns whether there was anything.
pub fn catch_up(place: Place) -> Bool {
  if Storage.get(:local, key_of(place)) == @entries.get(place.id())?.stored { return false }
  @entries[place.id()] = read_entry(place)
  true
}
