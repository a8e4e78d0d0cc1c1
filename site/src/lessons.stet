// Show me, which plays the way to his next sign while his own crossing stands still.
import ./records
import ./rules/lesson { Lesson }
import ./town/place { Place }

pub var current: Lesson? = none
pub live is_watching = @current is not none

// It does nothing if the street has no route.
pub fn start(place: Place, sign: Size) {
  way = records.way_across(place) else return
  @current = Lesson.of(place.street(), way, sign)
}

pub fn tick() {
  if edit @current is some(lesson) { lesson.tick() }
}

pub fn end() { @current = none }
