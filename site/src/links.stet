// The links that carry a street. It's in the fragment, which a browser sends to no server.
import browser
import router
import widgets/toasts
import ./built/dare { Dare }
import ./game
import ./shelf
import ./streets

const prefix = "street="

pub fn link_to(dare: Dare) -> Text { "{window.origin}/#{prefix}{dare.to_code()}" }

// The code is taken out of the address, so that a reload doesn't open it again.
task open_links {
  restart on router.fragment()

  code = copy router.fragment().strip_prefix(prefix) else return
  router.replace("/")
  dare = Dare.from_code(code) catch refusal { return refuse(refusal.reason()) }
  game.play_in(take_up(dare) else return refuse(streets.too_many))
  game.show_map(false)
}

// Returns the id of the street that a link leads to, which is added unless he has the very same
// one.
fn take_up(dare: Dare) -> Text? {
  for place in copy streets.places {
    if streets.get(place.id()) is some(had) and had.plan == dare.plan {
      shelf.put_street(place.id(), dare.taken_up(had))
      return place.id()
    }
  }

  streets.add(dare.taken_up(none))
}

fn refuse(reason: Str) {
  toasts.show("That link couldn't be opened. {reason}", kind: :error, duration: 0s)
}
