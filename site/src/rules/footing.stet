// What one end of the ladder is standing on, and how close it is to slipping. The same Footing
// decides whether the end may move, and sets the gauge.
import ./forces { Support }
import ./ladder { End }
import ./solid { Surface }

// Both forces are in newtons. `pressure` is straight into the surface, and `sideways` is along it.
pub data Footing { surface: Surface, pressure: F64, sideways: F64 }

// The most sideways force that the surface can take.
pub fn Footing.grip(self) -> F64 { @surface.grip * @pressure }

pub fn Footing.holds(self) -> Bool { not (@sideways > @grip()) }

// How much of the grip is in use, as a percentage. It's rounded down, so it's 100 only when the
// end is free to slip.
pub fn Footing.percent(self) -> Int {
  claim 0 <= result <= 100
  claim (result == 100) == (@sideways > @surface.grip * @pressure)

  // Below that it's the true share to within one point, for any force from a millinewton up.
  spec grip = @surface.grip * @pressure
  claim if 0.001 <= grip <= 1e9 and 0.0 <= @sideways <= grip {
    -1e-9 <= 100.0 * @sideways / grip - F64(result) <= 1.000001
  }

  if not @holds() { return 100 }
  if @sideways == 0.0 { return 0 }
  (100.0 * @sideways / @grip()).to_int_clamped(0, 99)
}

// The support is pressing on that end.
pub spec fn bears(support: Support, end: End) -> Bool {
  support.contact.end == end and support.contact.is_touching() and support.pressure > 0.0
}

// The support's surface and forces, in a tick of `seconds`.
pub spec fn reading(support: Support, seconds: F64) -> Footing {
  Footing {
    surface: support.contact.surface,
    pressure: support.pressure / seconds,
    sideways: support.needed.abs() / seconds,
  }
}

// It's none if nothing presses on the end. An end that's wedged between two surfaces goes by the
// one that holds it better.
pub fn footing_of(end: End, supports: [Support], seconds: F64) -> Footing? {
  claim if result is some(footing) {
    any each in supports {
      bears(each, end) and identical(footing, reading(each, seconds))
    }
  }

  claim every each in supports {
    if bears(each, end) {
      result is some(footing) and footing.percent() <= reading(each, seconds).percent()
    }
  }

  supports
    .filter(each => each.contact.end == end and each.contact.is_touching() and each.pushes())
    .map(each => Footing {
      surface: each.contact.surface,
      pressure: each.pressure / seconds,
      sideways: each.needed.abs() / seconds,
    })
    .min_by(footing => (footing.percent(), footing.surface == :wall))
}

test "the percentage is the share of the grip that's in use" {
  on_slate = Footing { surface: :slate, pressure: 400.0, sideways: 0.0 }
  expect on_slate.percent() == 0
  expect Footing { ..on_slate, sideways: 25.0 }.percent() == 25
  expect Footing { ..on_slate, sideways: 100.0 }.percent() == 99
  expect Footing { ..on_slate, sideways: 100.1 }.percent() == 100
  expect Footing { ..on_slate, surface: :railing, sideways: 400.0 }.percent() == 50
}
