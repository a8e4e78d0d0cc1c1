// A gauge for each end of the ladder, which shows how close it is to slipping.
import ../rules/footing { Footing }
import ../rules/ladder { End }
import ../rules/motion { Motion }

pub type Strain = easy | hard | slipping

pub fn strain(footing: Footing) -> Strain {
  match footing.percent() {
    100 => :slipping
    75..=99 => :hard
    else => :easy
  }
}

// A wall has no grip to use up, so it has nothing to gauge.
pub fn gauged(footing: Footing?) -> Footing? {
  if footing?.surface == :wall { none } else { footing }
}

pub view Gauges(motion: Motion) {
  <div class="gauges">
    for end in End.all { <Gauge end={end} footing={motion.footing(end)}/> }
  </div>
}

view Gauge(end: End, footing: Footing?) {
  live name = if end == :foot { "Blue end" } else { "Red end" }
  live reading = gauged(footing)
  live percent = @reading?.percent() else 0

  <div
    class="gauge {end.name} {(@reading.map(strain) else :easy).name}"
    class.idle={@reading is none}
  >
    <svg
      viewBox="-60 -58 120 70"
      role="meter"
      aria-label="Grip used by the {@name.lower_ascii()}"
      aria-valuemin="0"
      aria-valuemax="100"
      aria-valuenow={@percent}
    >
      <path class="dial" d={dial}/>
      <path class="warning-band" d={dial} pathLength="100"/>
      <path class="used" d={dial} pathLength="100" stroke-dasharray="{@percent} 100"/>
      <path class="needle" d="M0 -4L-46 0L0 4z" transform="rotate({F64(@percent * 18) / 10.0})"/>
      <circle class="hub" r="10"/>
    </svg>
    <p>
      <small>{@name}</small>
      <strong>{verdict(footing)}</strong>
      <span class="surface">{footing?.surface.label else "In the air"}</span>
    </p>
  </div>
}

const dial = "M-50 0a50 50 0 0 1 100 0"

fn verdict(footing: Footing?) -> Text {
  reading = gauged(footing) else return if footing is none { "Free" } else { "No grip" }
  if reading.holds() { "{reading.percent()}%" } else { "Slipping" }
}
