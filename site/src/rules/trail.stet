// The curves that the paint can leaves behind it.
import json { Json }
import ./space { Point, point }

// In meters.
const drop_spacing = 0.12

const longest_stroke = 60

// A place in whole centimeters, which keeps a saved trail small.
pub data Drop { x: i16, y: i16 }
Drop is Json

pub fn Drop.point(self) -> Point { point(F64(@x), F64(@y)) / 100.0 }

fn Drop.nearest(to: Point) -> Drop { Drop { x: centimeters(to.x), y: centimeters(to.y) } }

fn centimeters(meters: F64) -> i16 {
  i16((meters * 100.0).round().to_int_clamped(-30_000, 30_000))
}

// One unbroken line. It's kept in strokes, each of which begins where the one before ends, so that
// only the newest has to be drawn again as the line grows.
pub data Trail { strokes: List<List<Drop>> = [] }
pub Trail is Json

// Every drop of the earlier trail is still there, in the same place in the same stroke.
pub spec fn Trail.keeps(self, earlier: Trail) -> Bool {
  earlier.strokes.size <= @strokes.size and every i, stroke in earlier.strokes {
    stroke.size <= @strokes[i].size and every j, drop in stroke { @strokes[i][j] == drop }
  }
}

// The line ends where `place` is, to the centimeter, or at any rate within 12 cm of it.
pub spec fn Trail.reaches(self, place: Point) -> Bool {
  @strokes.last()?.last() is some(tip)
    and (tip == Drop.nearest(place) or (place - tip.point()).length() < 0.12)
}

// Each stroke begins where the one before it ends.
pub spec fn Trail.is_unbroken(self) -> Bool {
  (every stroke in @strokes { not stroke.is_empty() })
    and every i in 1..@strokes.size { @strokes[i].first() == @strokes[i - 1].last() }
}

// The same, for a trail that has come from storage.
pub fn Trail.has_no_gaps(self) -> Bool {
  claim result == @is_unbroken()

  for i, stroke in @strokes {
    if stroke.is_empty() or (i > 0 and stroke.first() != @strokes[i - 1].last()) { return false }
  }

  true
}

// All that's new since the earlier trail is a line from its tip to `place`.
pub spec fn Trail.adds_only(self, earlier: Trail, place: Point) -> Bool {
  every i, stroke in @strokes {
    every j, drop in stroke {
      (i < earlier.strokes.size and j < earlier.strokes[i].size)
        or drop == Drop.nearest(place)
        or (j == 0 and drop == earlier.strokes.last()?.last())
    }
  }
}

pub fn Trail.drip(edit self, place: Point) {
  claim @keeps(old self) and @adds_only(old self, place) and @reaches(place)
  claim if (old self).is_unbroken() { @is_unbroken() }

  drop = Drop.nearest(place)
  latest = @strokes.last()?.last() else {
    @strokes.push([drop])
    return
  }

  if (place - latest.point()).length() < drop_spacing { return }
  if @strokes[@strokes.size - 1].size == longest_stroke { @strokes.push([latest]) }
  @strokes[@strokes.size - 1].push(drop)
}

// In meters.
pub fn Trail.length(self) -> F64 {
  var total = 0.0
  for stroke in @strokes {
    for i in 1..stroke.size {
      total += (stroke[i].point() - stroke[i - 1].point()).length()
    }
  }

  total
}

test "a can that's barely moving adds nothing, and a long line has no gaps" {
  var trail = Trail {}
  for _ in 0..9 { trail.drip(point(0.0, 1.0)) }
  expect trail.strokes == [[Drop { x: 0, y: 100 }]]

  for i in 0..=400 { trail.drip(point(F64(i) * 0.05, 1.0)) }
  expect trail.strokes.size == 3 and trail.strokes[1].first() == trail.strokes[0].last()
  expect trail.length().is_near(19.95, 1e-9)
}
