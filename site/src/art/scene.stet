// The picture of the street, from back to front.
import ../game
import ./ladder_art { LadderArt }
import ./painter_art { PainterArt }
import ./plot

pub view Scene() {
  live pose = game.crossing.pose

  <svg class="scene" viewBox={game.camera.view_box()} role="img" aria-label={game.place.name}>
    for i, prop in game.place.props key i {
      <path class="prop" d="{plot.line(prop.solid.corners.map(corner => corner.point()))}Z"/>
    }
    <g class="player">
      <LadderArt pose={@pose.motion.ladder}/>
      <PainterArt
        man={@pose.painter}
        on={@pose.motion.ladder}
        is_alarmed={game.crossing.has_fallen()}
      />
    </g>
  </svg>
}
