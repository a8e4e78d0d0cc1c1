// The state of the workshop, and the edits that change the street. An edit is proposed as a draft.
// If that keeps the limits, and he agrees to any cost, it's saved as a step that Undo can take
// back.
import ../built/change { Change, Loss }
import ../built/plan { Draft, Plan, Thing }
import ../game
import ../question
import ../shelf
import ../streets
import ../town/place { Weather }
import ./lookout
import ./shaping { Grip, Measure, Stock }

// Outside the workshop, the street may be one of the town's.
pub live design = streets.get(game.place_id)?.plan else Plan.blank()

var chosen: Thing? = none
pub live selected = if @chosen is some(it) and @design.things().has(it) { @chosen } else { none }

// Why the latest edit was refused.
pub var refusal: Text? = none

// What Undo goes back to.
data Step { design: Plan, selected: Thing? }

live now = Step { design: @design, selected: @selected }

// The latest is last.
var history = List<Step>()

// Each letter is saved, but all that's typed in one go is one step, which began here.
var typed_from: Step? = none

// The street as this tab left it. Once another has changed it, Undo would erase that one's work.
var latest: Plan? = none

pub live can_undo = @latest == @design
  and (not @history.is_empty() or (@typed_from is some(it) and it.design != @design))

pub fn open(id: Str) {
  game.build_in(id)
  @latest = none
  select(none)
  lookout.reset(game.crossing)
  Window.focus("picture")
}

pub fn select(thing: Thing?) {
  end_typing()
  @chosen = thing
  @refusal = none
}

pub fn add_piece(stock: Stock) {
  add_thing(:piece(shaping.new_piece(stock, @design, lookout.middle())))
}

pub fn add_sign() {
  add_thing(:sign(shaping.new_sign(@design, lookout.middle())))
}

fn add_thing(new: Thing) { propose(@design.swapped(none, new), new) }

pub fn remove_selected() { propose(@design.swapped(@selected, none), none) }

// The picture pans to show the `grip`, if there's one.
pub fn replace_selected(new: Thing?, grip: Grip? = Grip.whole) {
  propose(@design.swapped(@selected, new), new, grip)
}

pub fn nudge(measure: Measure, by: Int) {
  thing = @selected else return
  replace_selected(measure.changed(thing, by), measure.grip)
}

pub fn set_weather(weather: Weather) {
  propose(Draft { ..@design.draft, weather }, @selected, none)
}

fn propose(draft: Draft, selection: Thing?, grip: Grip? = Grip.whole) {
  end_typing()
  new = Plan(draft) catch flaw { return refuse(flaw.reason) }
  @refusal = none
  if new != @design and not @is_asking {
    step_forward(Step { design: new, selected: selection }, grip)
  }
}

pub fn refuse(reason: Str) { @refusal = reason }

pub fn undo() {
  end_typing()
  @refusal = none
  if not @is_asking and @history.last() is some(earlier) { step_back(copy earlier) }
}

// A step waits only for the answer to a question, and no other may begin meanwhile.
live is_asking = step_forward.running or step_back.running

action step_forward(to: Step, grip: Grip?) {
  skip if running

  from = copy @now
  if await try_to_reach(to, grip) { @history.push(from) }
}

action step_back(to: Step) {
  skip if running

  if await try_to_reach(to, Grip.whole) { _ = @history.pop() }
}

// Returns false, and changes nothing, if there's a cost that he doesn't agree to.
fn try_to_reach(step: Step, grip: Grip?) -> Bool {
  if not step.design.plays_like(@design) and not await rebuild_if_agreed(step.design) {
    return false
  }

  save_and_select(step)
  if step.selected is some(thing) and grip is some(part) { lookout.show(thing, part) }
  true
}

// Changes the street's pieces or signs. It asks first if that would lose anything, and returns
// whether the street was changed.
fn rebuild_if_agreed(new: Plan) -> Bool {
  (id, before) = (game.place_id, copy @design)
  var planned = work_out(new) else return false
  while planned.loss != Loss {} {
    asked = copy planned.loss
    is_sure = await question.ask(
      "Change {before.draft.name}?",
      detail: warning(asked),
      yes: "Yes, change it",
      no: "Leave it",
    )

    // Another tab may have changed or deleted the street meanwhile. If it has played on, and the
    // cost isn't what he agreed to, he's asked again.
    if not is_sure or game.place_id != id or @design != before { return false }
    planned = work_out(new) else return false
    if planned.loss == asked { break }
  }

  game.carry_on_through(planned)
  true
}

// It's none if the street has been deleted.
fn work_out(new: Plan) -> Change? { Change(try streets.get(game.place_id), game.crossing, new) }

fn warning(loss: Loss) -> Text {
  var results = List<Text>(), text = ""
  if loss.has_record { results.push("its record") }
  if loss.has_route { results.push("its route") }
  if not results.is_empty() { text.add("That clears {results.join(" and ")}. ") }
  if loss.signs > 0 {
    text.add("{loss.signs.with_noun("sign", "signs")} would go blank. ")
  }

  text + "Undo won't bring back what's lost."
}

// By now the step may differ from the street only in its name, its weather and its words.
fn save_and_select(step: Step) {
  if streets.get(game.place_id) is some(before) {
    shelf.put_street(game.place_id, before.revised(step.design) else panic("it plays differently"))
  }

  @latest = step.design
  @chosen = step.selected
}

pub fn type_name(name: Str) {
  from = begin_typing()
  save_typed(from, Draft { ..from.design.draft, name: name.trim() }, from.selected)
}

pub fn type_words(words: Str) {
  from = begin_typing()
  some(:sign(board)) = from.selected else return
  new = Thing.sign(plan.Board { ..board, words: words.trim() })
  save_typed(from, from.design.swapped(from.selected, new), new)
}

// While what's typed breaks a limit, the street is as it was before the first letter.
fn save_typed(from: Step, draft: Draft, selection: Thing?) {
  new = Plan(draft) catch flaw {
    refuse(flaw.reason)
    return save_and_select(from)
  }

  @refusal = none
  save_and_select(Step { design: new, selected: selection })
}

fn begin_typing() -> Step {
  forget_if_changed_elsewhere()
  from = @typed_from else @now
  @typed_from = from
  from
}

pub fn end_typing() {
  forget_if_changed_elsewhere()
  if @typed_from.take() is some(from) and from.design != @design { @history.push(from) }
}

fn forget_if_changed_elsewhere() {
  if @latest == @design { return }
  @history.clear()
  @typed_from = none
  @latest = @design
}
