// The loop that moves the game on, a frame at a time.
import ./controls
import ./discarding
import ./game
import ./lessons
import ./rules/motion
import ./rules/painter { Held }
import ./sound/cues { Instant }
import ./sound/speaker

live is_paused = game.is_map_open or game.is_building or discarding.start_over.running

live is_moving = lessons.is_watching
  or game.crossing.stage == :moving
  or (game.crossing.stage == :ready and controls.held != Held {})

// A hidden tab gets no frames, so a long gap counts as a short one.
const longest_frame_seconds = 0.1

// The rules go in ticks of one length, whatever the screen's rate, so the same moves always give
// the same result.
task play {
  run while not @is_paused and (@is_moving or not game.is_camera_settled)

  var last_frame = await Window.next_frame()
  var unspent = 0.0
  loop {
    now = await Window.next_frame()
    seconds = min((now - last_frame) / 1000.0, longest_frame_seconds)
    last_frame = now

    unspent += seconds
    while unspent >= motion.tick_seconds {
      tick()
      unspent -= motion.tick_seconds
    }

    game.ease_camera(seconds)
  }
}

fn tick() {
  if lessons.current?.is_over() == true or controls.held != Held {} { lessons.end() }

  before = Instant.of(game.shown)
  if lessons.is_watching { lessons.tick() } else { game.tick(controls.held) }
  if cues.between(before, Instant.of(game.shown)) is some(cue) { speaker.play(cue) }
}
