// The state of play, and the loop that moves it on.
import storage
import widgets/dialog
import ./art/camera { Camera }
import ./controls
import ./rules/album { Album, Keepsake }
import ./rules/crossing { Crossing, Stage }
import ./rules/lesson { Lesson }
import ./rules/motion
import ./rules/painter { Held }
import ./shelf
import ./sound/cues { Instant }
import ./sound/speaker
import ./town/place { Place }
import ./town/town

live album = storage.slot("album", Album {})

pub fn best(of: Place) -> Keepsake? { @album.value.best.get(of.name) }

live last_street = storage.slot("street", "", shows_notice: false)

// Someone who comes back carries on where they were, or else starts at the first street that they
// haven't crossed.
fn opening_street() -> Size {
  town.places.find_where(it => it.name == @last_street.value and shelf.signs_so_far(it) is not none)
    else town.places.find_where(it => best(it) is none)
    else 0
}

pub var place_index: Size = opening_street()
pub live place = town.places[@place_index]
pub live street = @place.street()

pub var crossing = shelf.crossing_of(@place)
pub live is_finished = @crossing.stage == :finished

// The player's own crossing stands still during a lesson, and while the game is paused.
var lesson: Lesson? = none
pub var is_map_open = false
pub live is_watching = @lesson is not none

// What's on the screen: the lesson if there is one, and otherwise the player's crossing.
pub live shown = @lesson?.crossing else @crossing
pub live shown_held = @lesson?.held() else controls.held
pub live next_sign = @lesson?.sign else @crossing.next_sign()

live wanted_camera = if @is_finished {
  Camera.surveying(@street, @crossing.trail)
} else {
  Camera.following(@shown.pose, @street, @next_sign)
}

pub var camera = @wanted_camera

pub fn retry() {
  if @is_finished { return }
  hand_over()
  @crossing.retry()
  save()
}

pub fn back_a_sign() {
  if not @crossing.has_signs_to_lose() { return }
  hand_over()
  @crossing.back_a_sign()
  save()
}

pub action start_over() {
  skip if running

  if @crossing.has_signs_to_lose() {
    controls.let_go()
    is_sure = await dialog.confirm(
      "Start {@place.name} over?",
      detail: "You'll lose {@crossing.painted.size.with_noun("painted sign", "painted signs")}.",
      accept: "Yes, start over",
      decline: "Keep going",
      is_destructive: true,
    )
    if not is_sure { return }
    give_up_signs()
  }

  enter()
}

pub fn give_up_signs() { shelf.put(@place, Crossing(@street)) }

// A crossing that's under way in that very street carries on.
pub fn go_to(index: Size) {
  if index == @place_index and not @is_finished { return }
  if not @is_finished { save() }
  @place_index = index
  @last_street.set(@place.name)
  enter()
  @camera = @wanted_camera
}

// Takes up the street's kept crossing, or begins a new one.
fn enter() {
  hand_over()
  @crossing = shelf.crossing_of(@place)
}

fn save() {
  shelf.put(@place, @crossing)
  if @last_street.value != @place.name { @last_street.set(@place.name) }
}

// A tab follows another that plays the same street, or its next save would undo that one's signs.
live other_tabs = storage.watch(shelf.key_prefix, on.outside_change: follow_other_tabs())

fn follow_other_tabs() {
  for index, each in town.places {
    if shelf.catch_up(each) and index == @place_index and not @is_finished { enter() }
  }
}

pub fn show_map(is_open: Bool) {
  controls.let_go()
  @is_map_open = is_open
}

pub fn start_lesson() {
  hand_over()
  @lesson = Lesson(@street, @place.jobs.map(job => job.route), @crossing.next_sign())
}

pub fn end_lesson() { hand_over() }

// Gives the player a clean start. A key that's still down from before would set him off at once,
// and a button that kept the focus would be pressed again by Enter.
fn hand_over() {
  @lesson = none
  controls.let_go()
  Window.focus("game")
}

fn tick() {
  if @lesson?.is_over() == true or controls.held != Held {} { @lesson = none }

  before = Instant.of(@shown)
  if edit @lesson is some(lesson) {
    lesson.tick()
  } else if @crossing.is_in_play() {
    saved = milestone()
    @crossing.tick(controls.held)
    if milestone() != saved { save() }
    if @crossing.stage == :finished { keep(@place.name, Keepsake.of(@crossing)) }
  }

  if cues.between(before, Instant.of(@shown)) is some(cue) { speaker.play(cue) }
}

// The crossing is saved whenever one of these changes, so a reload loses less than a second.
fn milestone() -> (Stage, Size, Int) {
  (@crossing.stage, @crossing.painted.size, @crossing.ticks / motion.ticks_a_second)
}

fn keep(name: Str, keepsake: Keepsake) { @album.change(it => it.offer(name, copy keepsake)) }

live is_paused = @is_map_open or start_over.running

live is_moving = @is_watching
  or @crossing.stage == :moving
  or (@crossing.stage == :ready and controls.held != Held {})

// A hidden tab gets no frames, so a long gap counts as a short one.
const longest_frame_seconds = 0.1

// The rules go in ticks of one length, whatever the screen's rate, so the same moves always give
// the same result.
task play {
  run while not @is_paused and (@is_moving or @camera != @wanted_camera)

  var last_frame = await Window.next_frame()
  var unspent = 0.0
  loop {
    now = await Window.next_frame()
    seconds = min((now - last_frame) / 1000.0, longest_frame_seconds)
    last_frame = now

    unspent += seconds
    while unspent >= motion.tick_seconds {
      tick()
      unspent -= motion.tick_seconds
    }

    @camera = @camera.eased_toward(@wanted_camera, seconds)
  }
}
