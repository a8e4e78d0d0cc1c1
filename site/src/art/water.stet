// The canal, which is drawn over whatever sinks into it.
import ../rules/space { Point, point }
import ./plot

// In meters. It's a little above the depth at which he counts as having dropped in.
const level = -0.6

// It lies between two places along the street.
pub view Water(left: F64, right: F64) {
  live width = plot.cm(right - left)

  <g class="water" transform={plot.move_to(point(left, level))}>
    <rect class="shallows" width={@width} height="9900"/>
    <rect class="depths" y="110" width={@width} height="9800"/>
    <path class="surface" d="M0 0h{@width}"/>
    <path
      class="ripples"
      d="M60 45H{@width - 60.0}M260 110H{@width - 60.0}M140 190H{@width - 60.0}"
    />
  </g>
}

pub view Splash(at: Point) {
  <g transform={plot.move_to(point(at.x, level))}>
    <path
      class="splash"
      d="M-30 0q-20 -70 -75 -85M30 0q20 -70 75 -85M-12 -10q-5 -80 -35 -130M12 -10q5 -80 35 -130"
    />
  </g>
}
