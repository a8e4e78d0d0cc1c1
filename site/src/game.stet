// The state of play, and the loop that moves it on.
import storage
import ./art/camera { Camera }
import ./controls
import ./rules/album { Album, Keepsake }
import ./rules/crossing { Crossing }
import ./rules/motion
import ./rules/painter { Held }
import ./town/place { Place }
import ./town/town

live album = storage.slot("album", Album {})

pub fn best(of: Place) -> Keepsake? { @album.value.best.get(of.name) }

// Someone who comes back starts at the first street that they haven't crossed.
pub var place_index: Size = town.places.find_where(it => best(it) is none) else 0
pub live place = town.places[@place_index]
pub live street = @place.street()

pub var crossing = Crossing(@street)
pub var camera = Camera.following(@crossing.pose, @street)

// The clock stops while the map is open.
pub var is_map_open = false

pub live painted = @crossing.painted
pub live next_sign = @crossing.next_sign(@street)
pub live is_finished = @crossing.stage == :finished

live wanted_camera = if @is_finished {
  Camera.surveying(@street, @crossing.trail)
} else {
  Camera.following(@crossing.pose, @street)
}

live is_moving =
  @crossing.stage == :moving or (@crossing.stage == :ready and controls.held != Held {})

// Whatever is still held from before would set him off again at once.
pub fn retry() {
  if not @crossing.can_retry() { return }
  controls.let_go()
  @crossing.retry()
}

pub fn start_over() {
  controls.let_go()
  @crossing = Crossing(@street)
}

pub fn go_to(index: Size) {
  @place_index = index
  start_over()
  @camera = Camera.following(@crossing.pose, @street)
}

pub fn show_map(is_open: Bool) {
  controls.let_go()
  @is_map_open = is_open
}

fn tick() {
  if not @crossing.is_in_play() { return }
  @crossing.tick(@street, controls.held)

  if @crossing.stage == :finished {
    (name, keepsake) = (copy @place.name, Keepsake.of(@crossing))
    @album.change(it => it.offer(name, copy keepsake))
  }
}

// A hidden tab gets no frames, so a long gap counts as a short one.
const longest_frame_seconds = 0.1

// The rules go in ticks of one length, whatever the screen's rate, so the same moves always give
// the same result.
task play {
  run while not @is_map_open and (@is_moving or @camera != @wanted_camera)

  var last_frame = await Window.next_frame()
  var unspent = 0.0
  loop {
    now = await Window.next_frame()
    seconds = min((now - last_frame) / 1000.0, longest_frame_seconds)
    last_frame = now

    unspent += seconds
    while unspent >= motion.tick_seconds {
      tick()
      unspent -= motion.tick_seconds
    }

    @camera = @camera.eased_toward(@wanted_camera, seconds)
  }
}
