// The questions that come before anything is lost. A question's yes opens in the other half of the
// screen from the finger that raised it, so tapping on at that spot can't answer yes. The halves
// are the left and the right, since a phone's keyboard changes the screen's height as it comes and
// goes.
import widgets/dialog

// Where a finger or the mouse last went down or came up, in pixels from the screen's left.
var touched_at = 0.0

// style.css places the buttons.
pub var is_yes_on_left = false

// The page hears of a touch last. So a handler that may ask as a finger goes down or comes up has
// to call this first.
pub fn note_touch(event: PointerEvent) { @touched_at = event.client_x }

pub fn ask(title: Str, detail: Str, yes: Str, no: Str) -> Bool {
  @is_yes_on_left = @touched_at > F64(Window.size().0) / 2.0
  await dialog.confirm(title, detail: detail, accept: yes, decline: no, is_destructive: true)
}
