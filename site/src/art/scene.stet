// The picture of the street, from back to front.
import ../game
import ../lessons
import ./backdrop { Distance, Fronts }
import ./fronts
import ./ladder_art { LadderArt }
import ./marks { Chalk, ClimbKeys, GripRings, Scuff }
import ./paint { CanArt, TrailArt }
import ./painter_art { PainterArt }
import ./prop_art { PropArt, Textures }
import ./sign_art { SignArt }
import ./water { Splash, Water }

pub view Scene() {
  live pose = game.shown.pose
  live row = fronts.behind(game.place)

  <svg
    class="scene"
    class.lesson={lessons.is_watching}
    viewBox={game.camera.view_box()}
    role="img"
    aria-label={game.place.name}
  >
    <Textures/>
    <Distance camera={game.camera.center}/>
    <Fronts row={@row} signs={game.street.signs}/>
    for i, prop in game.place.props key i { <PropArt prop={prop}/> }
    <TrailArt paint={game.shown.trail} is_on_show={game.is_finished}/>
    <Signs/>
    if not game.is_finished { <Chalk pose={game.shown.checkpoint().pose}/> }
    <g class="player">
      <LadderArt pose={@pose.motion.ladder}/>
      <CanArt tin={@pose.can} on={@pose.motion.ladder}/>
      if game.shown.is_in_play() { <ClimbKeys pose={@pose}/> }
      <PainterArt
        man={@pose.painter}
        on={@pose.motion.ladder}
        is_alarmed={game.shown.has_fallen()}
      />
      if game.shown.is_in_play() { <GripRings motion={@pose.motion}/> }
    </g>
    if game.shown.stage == :grounded { <Scuff pose={@pose}/> }
    if game.place.hazard is :canal(left, right) {
      <Water left={left} right={right}/>
      if game.shown.stage == :dropped { <Splash at={@pose.painter.boots(@pose.motion.ladder)}/> }
    }
  </svg>
}

view Signs() {
  for i, sign in game.street.signs key i {
    is_painted = game.shown.painted.has(Size(i))
    <SignArt sign={sign} is_painted={is_painted} is_next={i == game.next_sign and not is_painted}/>
  }
}
