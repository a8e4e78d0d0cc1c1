// Guides that are drawn on the ladder itself, where the player is already looking.
import ../panels/gauges
import ../rules/crossing { Pose }
import ../rules/ladder { End }
import ../rules/motion { Motion }
import ../rules/painter
import ./plot

// A ring round each end that's on a surface, which closes as its grip is used up.
pub view GripRings(motion: Motion) {
  for end in End.all {
    footing = gauges.gauged(motion.footing(end)) else continue
    <g
      class="ring {end.name} {gauges.strain(footing).name}"
      transform="{plot.move_to(motion.ladder.end(end).point())} rotate(-90)"
    >
      <circle class="track" r="29"/>
      <circle class="used" r="29" pathLength="100" stroke-dasharray="{footing.percent()} 100"/>
    </g>
  }
}

// Up and down are ambiguous on a level ladder, so these show where each would take him.
pub view ClimbKeys(pose: Pose) {
  live upper = painter.upper_end(pose.motion.ladder)

  <g class="climb-keys" class.busy={pose.painter.climb is not none or pose.painter.lean != 0.0}>
    for end in End.all {
      along = key_position(pose, end) else continue
      <g
        class="key"
        class.up={end == @upper}
        transform={plot.move_to(pose.motion.ladder.at(along))}
      >
        <rect x="-17" y="-17" width="34" height="34" rx="8"/>
        <path d={if end == @upper { "M0 9V-9m-7 7l7 -7l7 7" } else { "M0 -9V9m-7 -7l7 7l7 -7" }}/>
      </g>
    }
  </g>
}

// How far along the ladder to draw the key for one end. It's none if he's too near that end, or if
// the ladder is steep enough to leave no doubt.
fn key_position(pose: Pose, end: End) -> F64? {
  along = pose.painter.along + if end == :head { 0.8 } else { -0.8 }
  is_steep = pose.motion.ladder.direction().y.abs() > 0.7
  if is_steep or not (0.3 < along < ladder.length - 0.3) { none } else { along }
}

// A chalk line where the ladder lay at the checkpoint, with a cross where he stood.
pub view Chalk(pose: Pose) {
  live on = pose.motion.ladder

  <g class="chalk" transform={plot.aim(@on.foot.point(), @on.direction())}>
    <rect x="-14" y="-14" width={plot.cm(ladder.length) + 28.0} height="28" rx="14"/>
    <path d="M{plot.cm(pose.painter.along) - 8.0} -8l16 16m0 -16l-16 16"/>
  </g>
}

// A burst round the place where his boots met the ground.
pub view Scuff(pose: Pose) {
  <path
    class="scuff"
    transform={plot.move_to(pose.painter.boots(pose.motion.ladder))}
    d="M-45 5l-40 -8M-38 -22l-34 -28M45 5l40 -8M38 -22l34 -28M-24 32l-20 30M0 38v36M24 32l20 30"
  />
}
