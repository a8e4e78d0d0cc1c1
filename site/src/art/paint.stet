// The paint can, and the curves that it drips.
import ../rules/can { Can }
import ../rules/ladder { Ladder }
import ../rules/space { point }
import ../rules/trail { Drop, Trail }
import ./plot

pub view CanArt(tin: Can, on: Ladder) {
  live hook = can.hook(on)

  // A can that's standing on something has a slack cord, and stays upright.
  live up = if @hook.y > tin.place.y + 0.2 { @hook - tin.place } else { point(0.0, 1.0) }

  <path class="cord" d={plot.line([@hook, tin.place])}/>
  <g class="can" transform={plot.aim(tin.place, -@up.perpendicular())}>
    <rect class="tin" x="-15" y="-16" width="30" height="32" rx="3"/>
    <path class="spill" d="M-15 -16h30v9q-4 9 -8 1q-3 20 -8 2q-4 -5 -7 2q-4 4 -7 -4z"/>
  </g>
}

// When it `is_on_show`, the line is drawn bolder, and painted over again from start to end.
pub view TrailArt(paint: Trail, is_on_show: Bool) {
  <g class="trail" class.on-show={is_on_show} style.--strokes={paint.strokes.size}>
    for i, drops in paint.strokes key i {
      <g style.--order={i}><Stroke drops={drops}/></g>
    }
  </g>
}

// The line is drawn again a little way off on a slant, which gives it a broad brush's thicks and
// thins.
view Stroke(drops: [Drop]) {
  live line = plot.line(drops.map(drop => drop.point()))

  <path class="curve" d={@line} pathLength="1"/>
  <path class="nib left" d={@line} pathLength="1"/>
  <path class="nib right" d={@line} pathLength="1"/>
  <path class="runs" d={runs(drops)}/>
}

// Here and there the paint runs down the wall, and lets go of a drop. The drop's own position picks
// where, so that a run stays put.
fn runs(drops: [Drop]) -> Text {
  var path = ""
  for drop in drops {
    luck = (Int(drop.x) * 7919 + Int(drop.y) * 104_729).floor_mod(1009)
    if luck % 5 != 0 { continue }

    length = 12 + luck % 11 * (luck % 7)
    path.add("M{plot.pair(drop.point())}v{length}m0 {10 + luck % 13}v2")
  }

  path
}
