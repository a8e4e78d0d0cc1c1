// The unfinished crossings. Each street has its own key in storage, so that damage to one spares
// the others.
import ./rules/crossing { Crossing }
import ./rules/kept { Kept }
import ./town/place { Place }
import ./town/town

pub const key_prefix = "crossing/"

fn key_of(place: Place) -> Text { key_prefix + place.name }

// `stored` is what storage held when this tab last looked. If a save was refused, `kept` is newer,
// and lasts as long as the page does.
data Entry { kept: Kept?, stored: Text?, is_refused: Bool = false }

var entries = Map.of(town.places, place => (place.name, read_entry(place)))

fn read_entry(place: Place) -> Entry {
  stored = Storage.get(:local, key_of(place))
  if stored is some(text)
      and Kept.from_text(text) is some(found)
      and Crossing.resumed(found, place.street()) is not none {
    return Entry { kept: found, stored }
  }

  Entry { kept: none, stored }
}

// It's none if the street has no kept crossing.
pub fn signs_so_far(place: Place) -> Size? { @entries[place.name].kept?.signs.size }

pub fn is_refused(place: Place) -> Bool { @entries[place.name].is_refused }

// The street's kept crossing, or else a fresh one.
pub fn crossing_of(place: Place) -> Crossing {
  street = place.street()
  if @entries[place.name].kept is some(found) and Crossing.resumed(found, street) is some(resumed) {
    return resumed
  }

  Crossing(street)
}

// A crossing that's finished, or has no painted sign, leaves nothing on the shelf.
pub fn put(place: Place, latest: Crossing) {
  new = latest.kept()
  if new == @entries[place.name].kept { return }

  is_saved = Storage.set(:local, key_of(place), new?.to_text())
  stored = Storage.get(:local, key_of(place))
  @entries[place.name] = Entry { kept: new, stored, is_refused: not is_saved }
}

// Takes in what another tab has stored for a street, and returns whether there was anything.
pub fn catch_up(place: Place) -> Bool {
  if Storage.get(:local, key_of(place)) == @entries[place.name].stored { return false }
  @entries[place.name] = read_entry(place)
  true
}
