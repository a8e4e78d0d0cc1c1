// What there is to hear, from how one tick differs from the one before.
import ../rules/crossing { Crossing, Stage }
import ../rules/ladder { End }

pub type Cue = rung | knock | skid | sign | fall | finish

// In meters, and radians a second.
const rung_spacing = 0.6
const least_jolt = 0.35

// The little that has to be remembered from one tick to the next.
pub data Instant { stage: Stage, signs: Size, rung: F64, spin: F64, is_skidding: Bool }

pub fn Instant.of(crossing: Crossing) -> Instant {
  motion = crossing.pose.motion
  Instant {
    stage: crossing.stage,
    signs: crossing.painted.size,
    rung: (crossing.pose.painter.along / rung_spacing).floor(),
    spin: motion.spin(),
    is_skidding: End.all.any(
      end => motion.footing(end) is some(it) and it.surface != :wall and not it.holds()
    ),
  }
}

pub fn between(before: Instant, now: Instant) -> Cue? {
  if now.stage != before.stage and now.stage == :finished { return :finish }
  if now.stage != before.stage and now.stage is :grounded | :dropped { return :fall }
  if now.signs > before.signs { return :sign }
  if (now.spin - before.spin).abs() > least_jolt { return :knock }
  if now.is_skidding and not before.is_skidding { return :skid }
  if now.rung != before.rung { :rung } else { none }
}
