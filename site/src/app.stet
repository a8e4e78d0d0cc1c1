// Travel by Ladder: the page, and its keys.
import widgets/dialog
import widgets/shortcuts { Command }
import widgets/toasts
import ./art/scene { Scene }
import ./built/change { Loss }
import ./built/own { Own }
import ./controls
import ./discarding
import ./frames
import ./game
import ./lessons
import ./links
import ./other_tabs
import ./panels/advice { Advice }
import ./panels/finish { Finish }
import ./panels/gauges { Gauges }
import ./panels/header { Header }
import ./panels/pad { Pad }
import ./panels/title { Title }
import ./panels/town_map { TownMap }
import ./question
import ./rules/album { Keepsake }
import ./shelf
import ./streets
import ./workshop/workshop { Workshop }

// Whichever control leads there, a crossing, a record or a street is thrown away only after the
// player has said yes.
claim before discarding.give_up_signs() { dialog.confirm returned true }
claim before game.carry_on_through(made) { made.loss == Loss {} or dialog.confirm returned true }
claim before shelf.delete_street(_) { dialog.confirm returned true }

// And every question is one that keeps its yes away from the finger.
claim never uses dialog.confirm except [question.ask]

// A street is never stored behind the shelf's back, which could strand its crossing.
claim never uses streets.put except [shelf.put_street, shelf.delete_street, streets.add]

// Checking a finished crossing's route can take a while, and the page may be closed meanwhile. So
// by then, that crossing or one as good has been stored as the record.
claim before Own.crossed(_, done) {
  any streets.put(_, stored) returned _ {
    stored?.best is some(record) and not Keepsake.of(done).beats(record)
  }
}

type Shortcut = retry | back | map

const commands: List<Command<Shortcut>> = [
  Command { id: Shortcut.retry, label: "Retry", keys: "r" },
  Command { id: Shortcut.back, label: "Back a sign", keys: "b" },
  Command { id: Shortcut.map, label: "Town", keys: "m" },
]

// The keys that move him go by their places, and come first, since on some keyboards one of them
// types an R. So a shortcut is also found at its place on a US keyboard.
fn shortcut_of(edit listener: shortcuts.Listener, event: KeyEvent) -> Shortcut? {
  if controls.control_of(event.code) is not none { return none }
  if listener.press(event, commands) is some(by_letter) { return by_letter }

  us_letter = try event.code.strip_prefix("Key")
  listener.press(KeyEvent { ..event, key: us_letter.lower_ascii() }, commands)
}

view Page() {
  var listener = shortcuts.Listener()

  // A key that's held a little too long mustn't cost a second sign, or make the map flicker.
  fn press(event: KeyEvent) {
    match shortcut_of(edit @listener, event) {
      some(:map) => if not event.repeat { game.show_map(not game.is_map_open) }
      _ if game.is_map_open or game.is_building => {}
      some(:retry) => game.retry()
      some(:back) => if not event.repeat { game.back_a_sign() }
      none => controls.press_key(event)
    }
  }

  <main
    id="game"
    tabindex="-1"
    class="game light {game.place.weather.name}"
    class.finished={game.is_finished}
    class.yes-on-left={question.is_yes_on_left}
    on.pointerdown={question.note_touch(event)}
    on.pointerup={question.note_touch(event)}
    on.keydown={press(event)}
    on.keyup={controls.release_key(event)}
  >
    if game.is_building { <Workshop key={game.place_id}/> } else { <Play/> }
    // A key that's pressed in a dialog doesn't reach the page.
    if game.is_map_open {
      <TownMap on.close={game.show_map(false)} on.keydown={press(event)}/>
    }
    <dialog.ConfirmDialog/>
    <toasts.ToastList/>
  </main>
}

view Play() {
  <Scene key={game.place_id}/>
  <div class="sky-fall"></div>
  if game.place_index == 0 {
    <Title is_raised={game.crossing.ticks > 0 or lessons.is_watching}/>
  }
  <Header/>
  if game.is_finished {
    <Finish/>
  } else {
    <footer class="dashboard">
      <Gauges motion={game.shown.pose.motion}/>
      <Advice/>
      <Pad held={game.shown_held}/>
    </footer>
  }
}
