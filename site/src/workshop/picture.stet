// The street as it's being built, drawn as the game draws it.
import ../art/backdrop { Distance, Fronts }
import ../art/fronts
import ../art/ladder_art { LadderArt }
import ../art/paint { CanArt }
import ../art/painter_art { PainterArt }
import ../art/plot
import ../art/prop_art { PropArt, Textures }
import ../art/sign_art { SignArt }
import ../built/layout
import ../built/plan { Thing }
import ../game
import ../rules/space { point }
import ./bench
import ./hand
import ./lookout
import ./shaping

pub view Picture() {
  live pose = game.crossing.checkpoint().pose
  live laid_out = layout.place_of(hand.preview)
  live row = fronts.behind(game.place)

  <svg
    id="picture"
    class="picture"
    tabindex="0"
    viewBox={lookout.camera.view_box()}
    role="img"
    aria-label="{game.place.name}. The arrow keys move what's selected, and Delete removes it."
    on.pointerdown={hand.press(event)}
    on.pointermove={hand.move(event)}
    on.pointerup={hand.lift(event)}
    on.pointercancel={hand.cancel(event)}
    on.wheel={hand.turn_wheel(event)}
    on.keydown={hand.press_key(event)}
  >
    <Textures/>
    <Distance camera={lookout.camera.center}/>
    <Fronts row={@row} signs={game.street.signs}/>
    for i, prop in @laid_out.props key i { <PropArt prop={prop}/> }
    <Ruler/>
    for i, sign in @laid_out.street().signs key i {
      <SignArt sign={sign} is_painted={true} is_next={false}/>
    }
    <LadderArt pose={@pose.motion.ladder}/>
    <CanArt tin={@pose.can} on={@pose.motion.ladder}/>
    <PainterArt man={@pose.painter} on={@pose.motion.ladder} is_alarmed={false}/>
    if (hand.dragged else bench.selected) is some(thing) {
      <g class="selection" class.refused={hand.flaw is not none}>
        <path d={outline(thing)}/>
        for (grip, at) in shaping.handles(thing) key grip {
          <path class="handle {grip.name}" d="M{plot.pair(at)}h0.1"/>
        }
      </g>
    }
  </svg>
}

// The edge of where things may go, with a mark at each meter.
view Ruler() {
  <g class="ruler">
    <path class="limit" d="M100 0V-1200H6000V0"/>
    <path class="ticks" d={List.filled_by(61, i => "M{i * 100} 0v30").join("")}/>
    for i in 0..=30 { <text x={i * 200} y="95">"{i * 2}"</text> }
  </g>
}

fn outline(thing: Thing) -> Text {
  (low, high) = shaping.bounds(thing)
  plot.line([low, point(high.x, low.y), high, point(low.x, high.y)]) + "Z"
}
