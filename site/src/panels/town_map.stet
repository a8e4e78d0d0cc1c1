// The list of streets, each with the curves of its best crossing.
import icons { Icon }
import widgets/dialog
import widgets/toasts
import ../art/camera { Camera }
import ../art/paint { TrailArt }
import ../art/plot
import ../art/water { Water }
import ../built/own { Own }
import ../built/plan { Plan }
import ../discarding
import ../game
import ../records
import ../rules/album { Keepsake }
import ../rules/trail { Trail }
import ../shelf
import ../streets
import ../town/place { Place }
import ../town/town
import ../workshop/bench
import ./header { clock }

pub view TownMap(on.close, ...dialog) {
  live finished = town.places.count(place => records.best(place) is not none)

  fn open_workshop(id: Str) {
    on.close()
    bench.open(id)
  }

  fn build() {
    id = streets.add(Own { plan: Plan.blank() })
      else return toasts.show(streets.too_many, kind: :warning)
    open_workshop(id)
  }

  <dialog.Dialog class="town-map" aria-label="The town" on.close={on.close()} ...>
    <header>
      <hgroup>
        <h2>"The town"</h2>
        <p>"{@finished} of {town.places.size} streets crossed"</p>
      </hgroup>
      <button class="primary end" on.click={build()}>"Build a street"</button>
      <button on.click={on.close()}>"Close"</button>
    </header>
    <ol tabindex="-1">
      for i, place in game.places key place.id() {
        <li>
          <button
            class="street {place.weather.name}"
            aria-label={place.name}
            aria-describedby="record-{i} to-beat-{i} so-far-{i}"
            aria-current={i == game.place_index}
            autofocus={i == game.place_index}
            on.click={
              game.play_in(place.id())
              on.close()
            }
          >
            <Thumbnail place={place} paint={records.best(place)?.trail else Trail {}}/>
            <strong>{place.name}</strong>
            <small id="record-{i}">{record(place, records.best(place))}</small>
            if records.time_to_beat(place) is some(ticks) {
              <small id="to-beat-{i}">"Time to beat: {clock(ticks)}"</small>
            }
            if shelf.signs_so_far(place) is some(signs) {
              <small id="so-far-{i}" class="so-far">
                "{signs} of {place.jobs.size} signs so far"
              </small>
            }
          </button>
          if place.is_built() {
            <div class="own-tools">
              <button aria-label="Edit {place.name}" on.click={open_workshop(place.id())}>
                <Icon name={icons.pencil}/>"Edit"
              </button>
              <button aria-label="Delete {place.name}" on.click={discarding.ask_to_delete(place)}>
                <Icon name={icons.trash_2}/>"Delete"
              </button>
            </div>
          }
        </li>
      }
    </ol>
  </dialog.Dialog>
}

fn record(place: Place, best: Keepsake?) -> Text {
  kept = best else return "Not crossed yet"
  "{kept.signs} of {place.jobs.size} signs in {clock(kept.ticks)}"
}

view Thumbnail(place: Place, paint: Trail) {
  live frame = Camera.surveying(place.street(), paint)

  <svg viewBox={@frame.view_box()} preserveAspectRatio="xMidYMid slice" aria-hidden="true">
    for i, prop in place.props key i { <path class="silhouette" d={plot.outline(prop.solid)}/> }
    if place.hazard is :canal(left, right) { <Water left={left} right={right}/> }
    <TrailArt paint={paint} is_on_show={true}/>
  </svg>
}
