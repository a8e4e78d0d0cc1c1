// Everything behind the street, which the ladder can't touch.
import ../rules/space { Point, point }
import ../rules/street { Sign }
import ./fronts { Front, Gable }
import ./plot
import ./prop_art { middles }

// The far layer slides along with the camera, so that it seems to pass more slowly.
pub view Distance(camera: Point) {
  // This is where the camera is when he's at street level.
  live shift = camera - point(0.0, 2.7)

  <g transform={plot.move_to(@shift * 0.9)}>
    <circle class="sun" cx="700" cy="-760" r="100"/>
  </g>
  <g transform={plot.move_to(@shift * 0.6)}>
    for i in -4..6 {
      <path
        class="cloud"
        transform="translate({i * 830} {-900 - i.floor_mod(3) * 170})"
        d="M0 0a45 45 0 0 1 40 -62a70 70 0 0 1 130 -22a55 55 0 0 1 85 30a28 28 0 0 1 10 54z"
      />
    }
    for i in -3..4 {
      <path class="skyline" transform="translate({i * 1500} 0)" d={skyline}/>
    }
  </g>
}

const skyline =
  "M0 2000V-640h140l70 -90l70 90h90v-110h50l35 -260l35 260h50v170h160v-70l110 -80l110 80"
    + "v40h60v-130a95 110 0 0 1 85 -118l10 -70l10 70a95 110 0 0 1 85 118v180h90v-120h30v60h213V2000z"

pub view Fronts(row: [Front], signs: [Sign]) {
  for i, front in row key i {
    <g class="front shade-{front.shade}" transform="translate({plot.cm(front.left)} 0)">
      <path class="wall" d={wall(front)}/>
      <path class="trim" d="M0 {plot.cm(-front.eaves)}h{plot.cm(front.width)}"/>
      <path class="windows" d={windows(front, signs)}/>
      <path class="shopfront" d={shopfront(plot.cm(front.width))}/>
      if front.gable != :corniced {
        <circle
          class="windows"
          cx={plot.cm(front.width / 2.0)}
          cy={plot.cm(-front.eaves - 0.75)}
          r="26"
        />
      }
    </g>
  }
}

fn wall(front: Front) -> Text {
  width = plot.cm(front.width)
  "M0 200V{plot.cm(-front.eaves)}{gable(front.gable, width)}H{width}V200z"
}

fn gable(shape: Gable, width: F64) -> Text {
  unit = (width / 7.0).round()
  match shape {
    :stepped => "v-45h{unit}".repeat(4) + "v45h{unit}".repeat(3)
    :bell => "q{unit * 2.0} 0 {unit * 2.0} -90c0 -130 {unit * 3.0} -130 {unit * 3.0} 0q0 90 {unit * 2.0} 90"
    :pitched => "l{unit} -55v-110h45v72l{unit * 2.5 - 45.0} -100l{unit * 3.5} 193"
    :corniced => "v-50h{unit}v-70h50v70H{width}"
  }
}

// The upstairs windows, apart from any that a sign would cover.
fn windows(front: Front, signs: [Sign]) -> Text {
  covered = signs.filter(sign => front.left < sign.place.x < front.left + front.width)

  var path = ""
  var height = front.eaves - 1.1
  while height > 3.2 {
    if covered.all(sign => (sign.place.y - height).abs() > 1.1) {
      for x in middles(plot.cm(front.width), 150.0) {
        path.add("M{x - 30.0} {plot.cm(-height) + 55.0}v-85a30 25 0 0 1 60 0v85z")
      }
    }

    height -= 2.0
  }

  path
}

fn shopfront(width: F64) -> Text {
  door = "M40 0v-175a42 42 0 0 1 84 0v175z"
  if width < 300.0 { door } else { "{door}M165 -70v-140H{width - 40.0}v140z" }
}
