// What to do next: a hint while he's on his way, and a retry when he has fallen.
import widgets/shortcuts { KeyCaps }
import ../game

pub view Advice() {
  live sign = game.street.signs[game.next_sign]

  <div class="advice" class.fallen={game.crossing.has_fallen()}>
    <p role="status">
      match game.crossing.stage {
        :grounded => <strong>"He touched the ground!"</strong>
        :dropped if game.place.hazard is :alleys(_) => <strong>"Down into the alley!"</strong>
        :dropped => <strong>"Into the canal!"</strong>
        else => "{@sign.hint}"
      }
    </p>
    if game.crossing.has_fallen() {
      <button class="primary" autofocus on.click={game.retry()}>
        if game.painted.is_empty() { "Try again" } else { "Back to the last sign" }
        <span class="wide-only" aria-hidden="true"><KeyCaps keys="r"/></span>
      </button>
    }
  </div>
}
