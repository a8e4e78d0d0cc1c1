// The workshop: its buttons, the picture, and the fields beside that.
import icons { Icon }
import widgets/menus
import widgets/shortcuts { Command }
import ../game
import ../panels/share { Share }
import ../shelf
import ./bench
import ./hand
import ./inspector { Inspector }
import ./lookout
import ./picture { Picture }
import ./shaping { Stock }

const commands: List<Command<Bool>> = [Command { id: true, label: "Undo", keys: "mod+z" }]

pub view Workshop() {
  var listener = shortcuts.Listener()

  <section
    class="workshop"
    aria-label="Workshop"
    on.keydown={
      if not event.in_text_field and @listener.press(event, commands) is not none { bench.undo() }
    }
  >
    <div class="bar">
      <h1>"Workshop"</h1>
      <menus.Menu>
        view label() { <Icon name={icons.plus}/>"Add" }
        <menus.MenuItem on.click={bench.add_sign()}>"Sign"</menus.MenuItem>
        for stock in Stock.all {
          <menus.MenuItem on.click={bench.add_piece(stock)}>{stock.label}</menus.MenuItem>
        }
      </menus.Menu>
      <button disabled={not bench.can_undo} on.click={bench.undo()}>
        <Icon name={icons.undo_2}/><span>"Undo"</span>
      </button>
      <button class="primary end" on.click={game.play_in(game.place_id)}>"Try it"</button>
      <Share/>
      <button on.click={game.show_map(true)}><Icon name={icons.map}/><span>"Town"</span></button>
    </div>
    <div class="stage">
      <Picture/>
      <div class="sky-fall"></div>
      <input
        type="range"
        aria-label="Pan along the street"
        min="0"
        max="60"
        value={lookout.along}
        on.input={lookout.pan_to(value)}
      />
      if not shelf.is_saved(game.place_id) {
        <strong class="unsaved" role="alert">"Not saved"</strong>
      }
      if hand.flaw is some(flaw) {
        <p class="refusal">{flaw.reason}</p>
      } else if bench.refusal is some(reason) {
        <p class="refusal" role="alert">{reason}</p>
      }
    </div>
    <Inspector/>
  </section>
}
