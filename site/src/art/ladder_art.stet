// The ladder, drawn just as wide and as long as the one that meets the town.
import ../rules/contact
import ../rules/ladder { Ladder }
import ./plot

const length = plot.cm(ladder.length)
const shoe_radius = plot.cm(contact.radius) - 1.5
const rails = "M0 -10H{length}M0 10H{length}"
const rungs = List.filled_by(16, i => "M{25 + 30 * i} -10v20").join("")

pub view LadderArt(pose: Ladder) {
  <g class="ladder" transform={plot.aim(pose.foot.point(), pose.direction())}>
    <path class="outline" d={rails + rungs}/>
    <path class="rungs" d={rungs}/>
    <path class="rails" d={rails}/>
    <circle class="shoe foot" r={shoe_radius}/>
    <circle class="shoe head" cx={length} r={shoe_radius}/>
  </g>
}
