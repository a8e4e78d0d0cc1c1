// Travel by Ladder: the page, and its keys.
import ./art/scene { Scene }
import ./controls
import ./game
import ./panels/gauges { Gauges }

view Page() {
  <main
    class="game morning"
    on.keydown={controls.press_key(event)}
    on.keyup={controls.release_key(event)}
  >
    <Scene/>
    <footer class="dashboard"><Gauges motion={game.crossing.pose.motion}/></footer>
  </main>
}
