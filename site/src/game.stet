// The state of play.
import storage
import ./art/camera { Camera }
import ./built/change { Change }
import ./built/plan { Plan }
import ./controls
import ./lessons
import ./question
import ./records
import ./rules/crossing { Crossing, Stage }
import ./rules/motion
import ./rules/painter { Held }
import ./shelf
import ./streets
import ./town/place { Place }
import ./town/town

pub live places = town.places + streets.places

live last_street = storage.slot("street", "", shows_notice: false)

// Someone who comes back carries on where they were, or else starts at the first street that they
// haven't crossed.
fn opening_street() -> Text {
  index = @places.find_where(
    it => it.id() == @last_street.value and shelf.signs_so_far(it) is not none
  )
    else @places.find_where(it => records.best(it) is none)
    else 0
  @places[index].id()
}

pub var place_id = opening_street()
pub live place_index = @places.find_where(it => it.id() == @place_id) else 0
pub live place = @places[@place_index]
pub live street = @place.street()

pub var crossing = shelf.crossing_of(@place)
pub live is_finished = @crossing.stage == :finished

pub var is_map_open = false
pub var is_building = false

// What's on the screen: the lesson if there is one, and otherwise the player's crossing.
pub live shown = lessons.current?.crossing else @crossing
pub live shown_held = lessons.current?.held() else controls.held
pub live next_sign = lessons.current?.sign else @crossing.next_sign()

live wanted_camera = if @is_finished {
  Camera.surveying(@street, @crossing.trail)
} else {
  Camera.following(@shown.pose, @street, @next_sign)
}

pub var camera = @wanted_camera
pub live is_camera_settled = @camera == @wanted_camera

pub fn ease_camera(seconds: F64) { @camera = @camera.eased_toward(@wanted_camera, seconds) }

pub fn retry() {
  if @is_finished { return }
  hand_over()
  @crossing.retry()
  save()
}

pub fn back_a_sign() {
  if not @crossing.has_signs_to_lose() { return }
  hand_over()
  @crossing.back_a_sign()
  save()
}

pub action start_over() {
  skip if running

  if @crossing.has_signs_to_lose() {
    controls.let_go()
    asked_of = @place_id
    is_sure = await question.ask(
      "Start {@place.name} over?",
      detail: "You'll lose {@crossing.painted.size.with_noun("painted sign", "painted signs")}.",
      yes: "Yes, start over",
      no: "Keep going",
    )

    // Another tab may have deleted the street meanwhile.
    if not is_sure or @place_id != asked_of { return }
    give_up_signs()
  }

  enter()
}

pub fn give_up_signs() { shelf.clear(@place_id) }

pub action ask_to_delete(doomed: Place) {
  skip if running

  is_sure = await question.ask(
    "Delete {doomed.name}?",
    detail: "You'll lose the street, and any record, route or painted signs.",
    yes: "Yes, delete it",
    no: "Keep it",
  )
  if is_sure { delete(doomed) }
}

pub fn delete(doomed: Place) {
  shelf.delete_street(doomed.id())
  if doomed.id() == @place_id { arrive(opening_street()) }
}

// A crossing that's under way in that very street carries on.
pub fn go_to(id: Str) {
  if id == @place_id and not @is_finished and not @is_building { return }
  if not @is_finished { save() }
  @last_street.set(id)
  @is_building = false
  arrive(id)
}

fn arrive(id: Str) {
  if id != @place_id { @is_building = false }
  @place_id = id
  enter()
  @camera = @wanted_camera
}

// Going to the workshop keeps his crossing, as going to another street does. One that has just
// finished comes along until he leaves, unless another tab has begun one that an edit could lose.
pub fn start_building(id: Str) {
  if id == @place_id and @is_finished and (@is_building or shelf.signs_so_far(@place) is none) {
    @last_street.set(id)
  } else {
    go_to(id)
    save()
    enter()
  }

  @is_building = true
}

// It's none if the street has been deleted.
pub fn change_to(new: Plan) -> Change? { Change(try streets.get(@place_id), @crossing, new) }

pub fn rebuild(planned: Change) {
  @crossing = planned.crossing
  shelf.put_change(@place_id, planned)
}

// This is for the name, the weather and the words.
pub fn revise(new: Plan) {
  before = streets.get(@place_id) else return
  shelf.put_street(@place_id, before.revised(new) else panic("it plays differently"))
}

// Takes up the street's kept crossing, or begins a new one.
fn enter() {
  hand_over()
  @crossing = shelf.crossing_of(@place)
}

fn save() {
  shelf.put(@place_id, @crossing)
  if @last_street.value != @place_id { @last_street.set(@place_id) }
}

// A tab follows another that plays the same street, or its next save would undo that one's signs.
live other_tabs = storage.watch(shelf.key_prefix, on.outside_change: follow_other_tabs())
live other_workshops = storage.watch(streets.key_prefix, on.outside_change: follow_other_tabs())

fn follow_other_tabs() {
  before = streets.get(@place_id)
  streets.catch_up()
  for each in @places {
    is_following = each.id() == @place_id and (@is_building or not @is_finished)
    if shelf.catch_up(each) and is_following { enter() }
  }

  was = before else return
  now = streets.get(@place_id) else return arrive(opening_street())
  if not now.plan.plays_like(was.plan) { arrive(@place_id) }
}

pub fn show_map(is_open: Bool) {
  controls.let_go()
  @is_map_open = is_open
}

// Gives the player a clean start. A key that's still down from before would set him off at once,
// and a button that kept the focus would be pressed again by Enter.
pub fn hand_over() {
  lessons.end()
  controls.let_go()
  if not @is_building { Window.focus("game") }
}

pub fn tick(held: Held) {
  if not @crossing.is_in_play() { return }

  saved = milestone()
  @crossing.tick(held)
  if milestone() != saved { save() }
  if @crossing.stage == :finished { records.offer(@place, copy @crossing) }
}

// The crossing is saved whenever one of these changes, so a reload loses less than a second.
fn milestone() -> (Stage, Size, Int) {
  (@crossing.stage, @crossing.painted.size, @crossing.ticks / motion.ticks_a_second)
}
