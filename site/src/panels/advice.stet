// What to do next: a hint while he's on his way, and a retry when he has fallen.
import icons { Icon }
import widgets/shortcuts { KeyCaps }
import ../game
import ../lessons
import ../records
import ./header { clock }

pub view Advice() {
  live is_fall = game.shown.has_fallen()
  live has_lesson = records.way_across(game.place) is not none

  fn show_me() {
    game.hand_over()
    lessons.start(game.place, game.crossing.next_sign())
  }

  <div class="advice" class.fallen={@is_fall} class.lesson={lessons.is_watching}>
    <p role="status">
      if @is_fall { <strong>{mishap()}</strong> } else { <Hint/> }
    </p>
    if @is_fall {
      <button class="primary" autofocus on.click={game.retry()}>
        "Try again"
        <span class="wide-only" aria-hidden="true"><KeyCaps keys="r"/></span>
      </button>
    } else if lessons.is_watching {
      <button on.click={game.hand_over()}><Icon name={icons.hand}/>"My turn"</button>
    } else if @has_lesson {
      <button on.click={show_me()}><Icon name={icons.eye}/>"Show me"</button>
    }
  </div>
}

fn mishap() -> Str {
  if game.shown.stage == :grounded { return "He touched the ground!" }
  if game.place.hazard is :alleys(_) { "Down into the alley!" } else { "Into the canal!" }
}

view Hint() {
  var seems_stuck = false
  live is_at_rest = game.shown.stage == :moving and not game.shown.pose.motion.is_moving()

  task notice_a_long_rest {
    restart on @is_at_rest

    @seems_stuck = false
    if @is_at_rest {
      await sleep(10s)
      @seems_stuck = true
    }
  }

  if lessons.is_watching { <b>"Watch the arrows. "</b> }
  "{game.street.signs[game.next_sign].hint}"
  if records.time_to_beat(game.place) is some(ticks) { " The time to beat is {clock(ticks)}." }

  // On a phone, those buttons have only their icons.
  if @seems_stuck {
    <b>
      " Stuck? "
      <span><Icon name={icons.undo_2}/>" Retry,"</span>
      " or "
      <span><Icon name={icons.eraser}/>" Back a sign."</span>
    </b>
  }
}
