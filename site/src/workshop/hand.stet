// What a finger or the mouse is doing in the picture: selecting, dragging or panning.
import extra/gestures
import ../built/plan { Flaw, Plan, Thing }
import ../question
import ../rules/space { Point, point }
import ./bench
import ./lookout
import ./shaping { Grip }

var pointers = gestures.Pointers.new()

// Where the pointer went down in the street, and where it is now from the middle of the picture.
// Both are in meters.
var pressed_at = point(0.0, 0.0)
var offset = point(0.0, 0.0)

// How far it's into the strip at the picture's left or right edge, from -1 to 1.
var edging = 0.0

type Work = idle | panning | dragging(thing: Thing, grip: Grip)

var work = Work.idle

// The thing as it would be if he let go now. The ground stops it, so that it's easy to set down.
pub live dragged: Thing? = if @work is :dragging(thing, grip) {
  travel = lookout.camera.center + @offset - @pressed_at
  room_below = if grip is :whole | :bottom { shaping.height_of(thing) } else { plan.highest }
  shaping.moved(thing, grip, shaping.tenths(travel.x), max(shaping.tenths(travel.y), -room_below))
} else {
  none
}

type Outcome = fits(Plan) | breaks(Flaw)

live outcome = outcome_of(@work, @dragged, bench.design)

fn outcome_of(doing: Work, new: Thing?, design: Plan) -> Outcome {
  :dragging(thing, _) = doing else return :fits(design)
  :fits(Plan(design.swapped(thing, new)) catch flaw { return :breaks(flaw) })
}

// The street with the drag in it, unless that would be refused.
pub live preview = if @outcome is :fits(design) { design } else { bench.design }
pub live flaw: Flaw? = if @outcome is :breaks(it) { it } else { none }

pub fn press(event: PointerEvent) {
  if event.button != 0 { return }

  // A number that's half typed is taken now, before anything else can be selected.
  question.note_touch(event)
  Window.focus("picture")
  @pointers.press(event)
  @work = :idle
  track(event)
  @pressed_at = lookout.camera.center + @offset
}

pub fn move(event: PointerEvent) {
  motion = @pointers.move(event) else return
  if motion.pointer_count > 1 { return cancel(event) }
  if @work == :idle { grab() }
  track(event)
  if @work == :panning { lookout.pan_to(@pressed_at.x - @offset.x) }
}

fn grab() {
  (thing, grip) = shaping.under(@pressed_at, bench.design, bench.selected) else {
    @work = :panning
    return
  }

  bench.select(thing)
  @work = :dragging(thing, grip)
}

pub fn lift(event: PointerEvent) {
  (doing, new) = (copy @work, copy @dragged)
  @work = :idle
  if @pointers.lift(event) {
    bench.select(shaping.under(@pressed_at, bench.design, bench.selected)?.0)
  } else if doing is :dragging(thing, _) and bench.selected == thing {
    question.note_touch(event)
    bench.replace_selected(new, none)
  }
}

pub fn cancel(event: PointerEvent) {
  @pointers.cancel(event)
  @work = :idle
}

pub fn turn_wheel(event: PointerEvent) {
  if event.ctrl or event.meta { return }
  event.prevent_default()
  lookout.pan_to(lookout.along + (event.dx + event.dy) / scale(event))
}

// In pixels a meter.
fn scale(event: PointerEvent) -> F64 {
  min(event.width / lookout.camera.size.x, event.height / lookout.camera.size.y)
}

// In pixels.
const edge_strip = 32.0

// What's being dragged stops short of the picture's edge, so it stays in view as the street pans.
fn track(event: PointerEvent) {
  half = point(event.width, event.height) / 2.0
  from_middle = point(event.x - half.x, half.y - event.y)
  bound = if @work is :dragging(_, _) { half - point(edge_strip, 0.0) } else { half }
  held = from_middle.max(-bound).min(bound)
  @offset = held / scale(event)
  @edging = ((from_middle.x - held.x) / edge_strip).clamp(-1.0, 1.0)
}

// In meters a second.
const fastest_pan = 10.0

task pan_at_the_edge {
  run while @work is :dragging(_, _) and @edging != 0.0

  var last_frame = await Window.next_frame()
  loop {
    now = await Window.next_frame()
    lookout.pan_to(lookout.along + @edging * fastest_pan * min((now - last_frame) / 1000.0, 0.1))
    last_frame = now
  }
}

// The arrow keys move what's selected, or else pan.
pub fn press_key(event: KeyEvent) {
  if event.ctrl or event.meta or event.alt { return }
  if event.key is "Delete" | "Backspace" { return bench.remove_selected() }

  (right, up) = match event.key {
    "ArrowLeft" => (-1, 0)
    "ArrowRight" => (1, 0)
    "ArrowDown" => (0, -1)
    "ArrowUp" => (0, 1)
    else => return
  }

  event.prevent_default()
  thing = bench.selected else return lookout.pan_to(lookout.along + F64(right))
  bench.replace_selected(shaping.moved(thing, :whole, right, up))
}
