// The painter, in his whites and his beret.
import ../rules/ladder { Ladder }
import ../rules/painter { Painter }
import ../rules/space { Point }
import ./figure { Figure }
import ./plot

pub view PainterArt(man: Painter, on: Ladder, is_alarmed: Bool) {
  live pose = Figure(man, on)

  <g class="painter">
    if man.lean.abs() > 0.15 {
      <path class="strap" d={plot.line([@pose.holding_arm[2], @pose.hold])}/>
    }
    <Arm joints={@pose.holding_arm}/>
    for i, leg in @pose.legs key i { <Leg joints={leg}/> }
    <g transform={plot.aim(@pose.hips, -@pose.spine.perpendicular())}>
      <path class="shirt" d="M-14 -20v-22q0 -13 14 -13t14 13v22z"/>
      <path class="whites" d="M-15 -22h8l2 -14h17l3 14q6 30 -15 30t-15 -30z"/>
      <path class="splash" d="M3 -22a4 4 0 1 0 1 0zM-6 -8a2.5 2.5 0 1 0 1 0z"/>
    </g>
    <Head at={@pose.head} tilt={man.lean * 22.0} is_alarmed={is_alarmed}/>
    <g transform={plot.aim(@pose.brush_arm[2], @pose.brush_arm[2] - @pose.brush_arm[1])}>
      <path class="brush-handle" d="M-8 0h28"/>
      <path class="bristles" d="M18 -5q14 -4 22 5q-8 9 -22 5z"/>
    </g>
    <Arm joints={@pose.brush_arm}/>
  </g>
}

view Arm(joints: [Point]) {
  <path class="arm-outline" d={plot.line(joints)}/>
  <path class="arm" d={plot.line(joints)}/>
  <circle class="skin" cx={plot.x(joints[2])} cy={plot.y(joints[2])} r="6.5"/>
}

view Leg(joints: [Point]) {
  <path class="leg-outline" d={plot.line(joints)}/>
  <path class="leg" d={plot.line(joints)}/>
  <path class="boot" transform={plot.move_to(joints[2])} d="M-9 -6h15q13 3 13 13h-28z"/>
}

view Head(at: Point, tilt: F64, is_alarmed: Bool) {
  <g class="face" transform="{plot.move_to(at)} rotate({tilt.to_fixed(1)})">
    <circle class="skin" r="18"/>
    <circle class="skin" cx="19" cy="1" r="5.5"/>
    if is_alarmed {
      <circle class="wide-eye" cx="8" cy="-4" r="5.5"/>
      <ellipse class="inked" cx="10" cy="14" rx="3.5" ry="4.5"/>
    }
    <circle class="inked" cx="8.5" cy="-4" r="2.4"/>
    <path class="inked" d="M14 5q-8 -1 -11 2q-3 2 -6 -2q0 9 10 7q5 -1 7 -3q6 5 12 -3q-6 3 -12 -1z"/>
    <path class="beret" d="M-22 -7q-6 -17 16 -19l1 -5l4 5q24 1 22 13q-22 -3 -43 6z"/>
  </g>
}
