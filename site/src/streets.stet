// The player's own streets. Each has its own key in storage, which is also its id, so that a change
// or damage to one spares the others.
import uuid
import ./built/layout
import ./built/own { Own }
import ./town/place { Place }

pub const key_prefix = "built/"

// `stored` is what storage held when this tab last looked. If a save was refused, `own` is newer,
// and lasts as long as the page does.
data Entry { own: Own?, stored: Text?, is_refused: Bool = false }

var entries = Map.of(stored_ids(), id => (id, read_entry(id)))

fn stored_ids() -> List<Text> {
  Storage.keys(:local).filter(key => key.starts_with(key_prefix))
}

fn read_entry(id: Str) -> Entry {
  stored = Storage.get(:local, id)
  Entry { own: if stored is some(text) { Own.from_text(text) } else { none }, stored }
}

// It's none for a street of the town's, or one that's been deleted.
pub fn get(id: Str) -> Own? { @entries.get(id)?.own }

pub fn is_refused(id: Str) -> Bool { @entries.get(id)?.is_refused == true }

pub fn stored_text(id: Str) -> Text? { @entries.get(id)?.stored }

pub fn would_play_differently_after_reload(id: Str) -> Bool {
  is_refused(id)
    and get(id) is some(now)
    and read_entry(id).own is some(stored)
    and not now.plan.plays_like(stored.plan)
}

pub live places = @entries.keys().sorted().filter_map(id => place_of(id))

fn place_of(id: Str) -> Place? {
  Place { ..layout.place_of((try get(id)).plan), built_id: id }
}

const most_streets = 20
pub const too_many = "You have {most_streets} streets already. Delete one to make room."

// Returns the new street's id, or none if there's no room. Ids sort by age, and no other tab can
// choose the same one.
pub fn add(take new: Own) -> Text? {
  if @places.size >= most_streets { return none }

  newest = uuid.parse(@places.last()?.id().strip_prefix(key_prefix) else "")
  id = "{key_prefix}{uuid.v7_after(newest, Clock.now(), Random.bytes(16))}"
  put(id, new)
  id
}

// Stores a street, or deletes it. Other files do that through the shelf, so its crossing follows.
pub fn put(id: Str, take new: Own?) {
  claim before Storage.set(_, key, _) { key == id }

  if new == get(id) { return }

  is_saved = Storage.set(:local, id, new?.to_text())
  @entries[id] = Entry { own: new, stored: Storage.get(:local, id), is_refused: not is_saved }
}

// Takes in what other tabs have stored.
pub fn catch_up() {
  for id in stored_ids() + @entries.keys() {
    if Storage.get(:local, id) != @entries.get(id)?.stored { @entries[id] = read_entry(id) }
  }
}
