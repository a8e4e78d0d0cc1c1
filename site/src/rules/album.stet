// The best crossing of each street, which is kept between visits.
import json { Json }
import ./crossing { Crossing }
import ./trail { Trail }

pub data Keepsake { signs: Size, ticks: Size, trail: Trail }
Keepsake is Json

pub fn Keepsake.of(done: Crossing) -> Keepsake {
  claim result.trail == done.trail
    and result.signs == done.painted.size
    and result.ticks == done.ticks

  Keepsake { signs: done.painted.size, ticks: done.ticks, trail: done.trail }
}

// More signs come first, and then less time.
pub fn Keepsake.beats(self, other: Keepsake) -> Bool {
  (@signs, -Int(@ticks)) > (other.signs, -Int(other.ticks))
}

// The keys are the streets' names.
pub data Album { best: Map<Text, Keepsake> = Map() }
pub Album is Json

pub fn Album.offer(edit self, street: Str, take new: Keepsake) {
  claim @best.has(street)

  // No street is forgotten, or has its record swapped for fewer signs or the same signs more
  // slowly.
  claim every name, before in old @best {
    @best.get(name) is some(now)
      and (now.signs > before.signs or (now.signs == before.signs and now.ticks <= before.ticks))
  }

  // A first or a better crossing is kept whole, with its paint, and nothing else changes.
  spec is_best = if (old @best).get(street) is some(kept) {
    (old new).signs > kept.signs or ((old new).signs == kept.signs and (old new).ticks < kept.ticks)
  }

  claim if is_best { @best.get(street) == old new } else { identical(self, old self) }
  claim every name, before in old @best { name == street or @best.get(name) == before }

  if @best.get(street) is some(kept) and not new.beats(kept) { return }
  @best[street] = new
}

test "a crossing is kept if it has more signs, or as many in less time" {
  var album = Album {}
  for (signs, ticks, kept_ticks) in [(3, 500, 500), (3, 400, 400), (4, 900, 900), (3, 100, 900)] {
    album.offer("Mews", Keepsake { signs, ticks, trail: Trail {} })
    expect album.best.get("Mews")?.ticks == kept_ticks
  }
}
