// What has been achieved in each street. The town's records are in an album, and a built street is
// stored with its own record and route.
import storage
import ./rules/album { Album, Keepsake }
import ./rules/crossing { Crossing }
import ./rules/route { Route }
import ./shelf
import ./streets
import ./town/place { Place }

live album = storage.slot("album", Album {})

// Whether the latest crossing of a built street set a new time to beat.
pub var has_set_route = false

pub fn best(of: Place) -> Keepsake? {
  if streets.get(of.id()) is some(built) { built.best } else { @album.value.best.get(of.name) }
}

// A built street has none until it's been crossed.
pub fn way_across(of: Place) -> Route? {
  if streets.get(of.id()) is some(built) { built.route } else { of.route() }
}

// Only a built street has one.
pub fn time_to_beat(of: Place) -> Int? { streets.get(of.id())?.route?.ticks() }

// Keeps a finished crossing as the record and as the route, if it beats them.
pub fn offer(of: Place, done: Crossing) {
  if streets.get(of.id()) is some(built) {
    // The record is stored first, since checking the route can take a while.
    shelf.put_street(of.id(), built.recorded(done))
    after = built.crossed(done)
    @has_set_route = after.route != built.route
    shelf.put_street(of.id(), after)
  } else {
    (name, keepsake) = (of.name, Keepsake.of(done))
    @album.change(it => it.offer(name, copy keepsake))
  }
}
