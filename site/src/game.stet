// The state of play: the street that he's in, his crossing of it, and what's on the screen.
import storage
import ./art/camera { Camera }
import ./built/change { Change }
import ./controls
import ./lessons
import ./records
import ./rules/crossing { Crossing, Stage }
import ./rules/motion
import ./rules/painter { Held }
import ./shelf
import ./streets
import ./town/place { Place }
import ./town/town

pub live places = town.places + streets.places

live last_street = storage.slot("street", "", shows_notice: false)

// Someone who comes back carries on where they were, or else starts at the first street that they
// haven't crossed.
fn opening_street() -> Text {
  index = @places.find_where(
    it => it.id() == @last_street.value and shelf.signs_so_far(it) is not none
  )
    else @places.find_where(it => records.best(it) is none)
    else 0
  @places[index].id()
}

pub var place_id = opening_street()
pub live place_index = @places.find_where(it => it.id() == @place_id) else 0
pub live place = @places[@place_index]
pub live street = @place.street()

pub var crossing = shelf.crossing_of(@place)
pub live is_finished = @crossing.stage == :finished

pub var is_map_open = false
pub var is_building = false

// What's on the screen: the lesson if there is one, and otherwise the player's crossing.
pub live shown = lessons.current?.crossing else @crossing
pub live shown_held = lessons.current?.held() else controls.held
pub live next_sign = lessons.current?.sign else @crossing.next_sign()

live wanted_camera = if @is_finished {
  Camera.surveying(@street, @crossing.trail)
} else {
  Camera.following(@shown.pose, @street, @next_sign)
}

pub var camera = @wanted_camera
pub live is_camera_settled = @camera == @wanted_camera

pub fn ease_camera(seconds: F64) { @camera = @camera.eased_toward(@wanted_camera, seconds) }

pub fn retry() {
  if @is_finished { return }
  hand_over()
  @crossing.retry()
  save()
}

pub fn back_a_sign() {
  if not @crossing.has_signs_to_lose() { return }
  hand_over()
  @crossing.back_a_sign()
  save()
}

// Choosing a street, on the map or by a link. A crossing that's under way in that very street
// carries on.
pub fn play_in(id: Str) {
  if id == @place_id and not @is_finished and not @is_building { return }
  if not @is_finished { save() }
  @last_street.set(id)
  @is_building = false
  switch_without_saving(id)
}

// Going to the workshop keeps his crossing, as going to another street does. One that has just
// finished comes along until he leaves, unless another tab has begun one that an edit could lose.
pub fn build_in(id: Str) {
  if id == @place_id and @is_finished and (@is_building or shelf.signs_so_far(@place) is none) {
    @last_street.set(id)
  } else {
    play_in(id)

    // If he was already playing there, he may have moved on from his checkpoint, where the workshop
    // shows him. Going back by way of the shelf keeps his time, and isn't a retry.
    save()
    take_from_shelf()
  }

  @is_building = true
}

// Puts a street on the screen. The crossing that was there isn't saved, so this is for one that's
// been saved already, or whose street has changed under it.
pub fn switch_without_saving(id: Str) {
  if id != @place_id { @is_building = false }
  @place_id = id
  take_from_shelf()
  @camera = @wanted_camera
}

pub fn leave_deleted_street() { switch_without_saving(opening_street()) }

// Takes up the street's kept crossing, or begins a new one.
pub fn take_from_shelf() {
  hand_over()
  @crossing = shelf.crossing_of(@place)
}

fn save() {
  shelf.put(@place_id, @crossing)
  if @last_street.value != @place_id { @last_street.set(@place_id) }
}

// Stores a change to the street's pieces or signs, and carries on with what's left of his crossing.
pub fn carry_on_through(made: Change) {
  @crossing = made.crossing
  shelf.put_change(@place_id, made)
}

pub fn show_map(is_open: Bool) {
  controls.let_go()
  @is_map_open = is_open
}

// Gives the player a clean start. A key that's still down from before would set him off at once,
// and a button that kept the focus would be pressed again by Enter.
pub fn hand_over() {
  lessons.end()
  controls.let_go()
  if not @is_building { Window.focus("game") }
}

pub fn tick(held: Held) {
  if not @crossing.is_in_play() { return }

  saved = milestone()
  @crossing.tick(held)
  if milestone() != saved { save() }
  if @crossing.stage == :finished { records.offer(@place, copy @crossing) }
}

// The crossing is saved whenever one of these changes, so a reload loses less than a second.
fn milestone() -> (Stage, Size, Int) {
  (@crossing.stage, @crossing.painted.size, @crossing.ticks / motion.ticks_a_second)
}
