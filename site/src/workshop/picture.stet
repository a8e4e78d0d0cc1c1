// The street as it's being built, drawn as the game draws it.
import ../art/backdrop { Distance, Fronts }
import ../art/fronts
import ../art/ladder_art { LadderArt }
import ../art/paint { CanArt }
import ../art/painter_art { PainterArt }
import ../art/plot
import ../art/prop_art { PropArt, Textures }
import ../art/sign_art { SignArt }
import ../built/plan { Thing }
import ../game
import ../rules/space { point }
import ./bench
import ./lookout
import ./shaping

pub view Picture() {
  live start = game.crossing.checkpoints[0].pose
  live row = fronts.behind(game.place)

  <svg
    id="picture"
    class="picture"
    tabindex="0"
    viewBox={lookout.camera.view_box()}
    role="img"
    aria-label={game.place.name}
  >
    <Textures/>
    <Distance camera={lookout.camera.center}/>
    <Fronts row={@row} signs={game.street.signs}/>
    for i, prop in game.place.props key i { <PropArt prop={prop}/> }
    <Ruler/>
    for i, sign in game.street.signs key i {
      <SignArt sign={sign} is_painted={true} is_next={false}/>
    }
    <LadderArt pose={@start.motion.ladder}/>
    <CanArt tin={@start.can} on={@start.motion.ladder}/>
    <PainterArt man={@start.painter} on={@start.motion.ladder} is_alarmed={false}/>
    if bench.selected is some(thing) { <path class="selection" d={outline(thing)}/> }
  </svg>
}

// The edge of where things may go, with a mark at each meter.
view Ruler() {
  <g class="ruler">
    <path class="limit" d="M100 0V-1200H6000V0"/>
    <path class="ticks" d={List.filled_by(61, i => "M{i * 100} 0v30").join("")}/>
    for i in 0..=30 { <text x={i * 200} y="95">"{i * 2}"</text> }
  </g>
}

fn outline(thing: Thing) -> Text {
  (low, high) = shaping.bounds(thing)
  plot.line([low, point(high.x, low.y), high, point(low.x, high.y)]) + "Z"
}
