// Which controls the player is holding.
import ./rules/painter { Control, Held }

// These are physical keys, so W, A, S and D are in the same places on any keyboard.
pub table control_of(code: Str) -> Control? {
  "ArrowUp" or "KeyW"    => :up
  "ArrowDown" or "KeyS"  => :down
  "ArrowLeft" or "KeyA"  => :left
  "ArrowRight" or "KeyD" => :right
  else                   => none
}

var keys = Map<Text, Control>()

// The buttons on the screen, by the id of the finger or the mouse that's holding each.
var buttons = Map<Int, Control>()

pub live held = Held.of(@keys.values() + @buttons.values())

// A key that's only repeating doesn't count, so that after `let_go` it has to be pressed afresh.
pub fn press_key(event: KeyEvent) {
  if event.ctrl or event.meta or event.alt { return }
  control = control_of(event.code) else return
  event.prevent_default()
  if not event.repeat { @keys[event.code] = control }
}

pub fn release_key(event: KeyEvent) { _ = @keys.swap_remove(event.code) }

pub fn press_button(pointer: Int, control: Control) { @buttons[pointer] = control }

pub fn release_button(pointer: Int) { _ = @buttons.swap_remove(pointer) }

pub fn let_go() {
  @keys = Map()
  @buttons = Map()
}

// A key that's let go in another window is never reported.
task let_go_on_leaving {
  loop {
    await Window.wait_for(["blur"])
    let_go()
  }
}
