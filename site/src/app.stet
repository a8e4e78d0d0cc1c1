// Travel by Ladder: the page, and its keys.
import ./art/scene { Scene }
import ./controls

view Page() {
  <main
    class="game morning"
    on.keydown={controls.press_key(event)}
    on.keyup={controls.release_key(event)}
  >
    <Scene/>
  </main>
}
