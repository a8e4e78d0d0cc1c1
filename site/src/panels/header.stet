// The street's nameplate, with how it's going, and the buttons beside it.
import icons { Icon }
import widgets/tooltips
import ../discarding
import ../game
import ../rules/motion
import ../shelf
import ../sound/speaker
import ../workshop/bench

pub fn clock(ticks: Int) -> Text {
  seconds = ticks / motion.ticks_a_second
  "{seconds / 60}:{(seconds % 60).zero_pad(2)}"
}

expect clock(239) == "0:00" and clock(240 * 65) == "1:05"

pub view Header() {
  <header class="top" class.built={game.place.is_built()}>
    <div class="plate">
      <h1>{game.place.name}</h1>
      <p>
        <span class="progress">
          "{game.crossing.painted.size} of {game.street.signs.size} signs"
        </span>
        <span role="timer">{clock(game.crossing.ticks)}</span>
      </p>
      if not shelf.is_saved(game.place_id) {
        <strong class="unsaved" role="alert">"Not saved"</strong>
      }
    </div>
    <div class="tools">
      <button
        data-tip="Back to the last sign"
        data-tip-keys="R"
        disabled={not game.crossing.can_retry()}
        on.click={game.retry()}
      >
        <Icon name={icons.undo_2}/><span>"Retry"</span>
      </button>
      <button
        data-tip="Give up the last sign, and go back to the one before"
        data-tip-keys="B"
        disabled={not game.crossing.has_signs_to_lose()}
        on.click={game.back_a_sign()}
      >
        <Icon name={icons.eraser}/><span>"Back a sign"</span>
      </button>
      <button data-tip="Start this street again" on.click={discarding.start_over()}>
        <Icon name={icons.skip_back}/><span>"Start over"</span>
      </button>
      if game.place.is_built() {
        <button data-tip="Change this street" on.click={bench.open(game.place_id)}>
          <Icon name={icons.pencil}/><span>"Edit"</span>
        </button>
      }
      <button data-tip="Choose a street" data-tip-keys="M" on.click={game.show_map(true)}>
        <Icon name={icons.map}/><span>"Town"</span>
      </button>
      <button
        aria-label="Sound"
        data-tip="Sound on or off"
        aria-pressed={not speaker.is_muted}
        on.click={speaker.toggle()}
      >
        if speaker.is_muted { <Icon name={icons.volume_x}/> } else { <Icon name={icons.volume_2}/> }
      </button>
    </div>
    <tooltips.Tooltips/>
  </header>
}
