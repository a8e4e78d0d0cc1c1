// The card that's shown under a finished street.
import ../built/own { Own }
import ../discarding
import ../game
import ../records
import ../streets
import ../town/town
import ./header { clock }
import ./share { Share }

pub view Finish() {
  live done = game.crossing

  // It appears under the player's thumbs, which may still be tapping the pad.
  var is_arriving = true

  task arrive {
    await sleep(1s)
    @is_arriving = false
  }

  <section class="finish" class.arriving={@is_arriving} aria-labelledby="finish-title">
    <h2 id="finish-title" role="status">"{game.place.name}, without touching the ground"</h2>
    if streets.get(game.place_id) is some(built) { <p class="verdict">{verdict(built)}</p> }
    <dl>
      <div><dt>"Time"</dt><dd>{clock(@done.ticks)}</dd></div>
      <div><dt>"Signs"</dt><dd>"{@done.painted.size} of {game.street.signs.size}"</dd></div>
      <div><dt>"Retries"</dt><dd>"{@done.retries}"</dd></div>
      <div><dt>"Paint trail"</dt><dd>"{@done.trail.length().to_fixed(0)} m"</dd></div>
    </dl>
    <div class="choices">
      <button on.click={discarding.start_over()}>"Cross it again"</button>
      if game.place.is_built() {
        <Share class="primary" autofocus/>
      } else if town.places.get(game.place_index + 1) is some(next) {
        <button class="primary" autofocus on.click={game.play_in(next.id())}>
          "On to {next.name}"
        </button>
      } else {
        <button class="primary" autofocus on.click={game.show_map(true)}>
          "See the whole town"
        </button>
      }
    </div>
  </section>
}

fn verdict(built: Own) -> Text {
  time = clock(built.route?.ticks() else return "No time to beat yet. {built.what_is_needed()}")
  if records.has_set_route {
    "A new time to beat: {time}"
  } else {
    "The time to beat is still {time}."
  }
}
