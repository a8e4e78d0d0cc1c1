// The state of the workshop, and the edits that change the street.
import extra/undo
import ../built/change { Loss }
import ../built/plan { Draft, Plan, Thing }
import ../game
import ../question
import ../streets
import ./lookout
import ./shaping { Grip, Measure, Stock }

// Outside the workshop, the street may be one of the town's.
pub live design = streets.get(game.place_id)?.plan else Plan.blank()

var chosen: Thing? = none
pub live selected = if @chosen is some(it) and @design.things().has(it) { @chosen } else { none }

// Why the latest edit was refused.
pub var refusal: Text? = none

// What Undo goes back to.
data Step { design: Plan, selected: Thing? }

live now = Step { design: @design, selected: @selected }

var history = undo.History<Step>.new(Size.largest())

// Each letter is saved, but all that's typed in one go is one step, which began here.
var typed_from: Step? = none

// The street as this tab left it. Once another has changed it, Undo would erase that one's work.
var latest: Plan? = none

pub live can_undo =
  @latest == @design and (@history.can_undo() or (@typed_from is some(it) and it.design != @design))

pub fn open(id: Str) {
  game.build_in(id)
  @latest = none
  select(none)
  lookout.reset(game.crossing)
  Window.focus("picture")
}

pub fn select(thing: Thing?) {
  end_typing()
  @chosen = thing
  @refusal = none
}

pub fn add_piece(stock: Stock) {
  swap(none, :piece(shaping.new_piece(stock, @design, lookout.middle())))
}

pub fn add_sign() {
  swap(none, :sign(shaping.new_sign(@design, lookout.middle())))
}

pub fn swap(gone: Thing?, new: Thing?) { change(@design.swapped(gone, new), new) }

pub fn nudge(measure: Measure, by: Int) {
  thing = @selected else return
  new = measure.changed(thing, by)
  change(@design.swapped(thing, new), new, measure.grip)
}

// The picture pans to show the `grip`, if there's one.
pub fn change(draft: Draft, selection: Thing?, grip: Grip? = Grip.whole) {
  end_typing()
  new = Plan(draft) catch flaw { return refuse(flaw.reason) }
  @refusal = none
  if new != @design {
    go_on_to(Step { design: new, selected: selection }, grip, false)
  }
}

pub fn refuse(reason: Str) { @refusal = reason }

pub fn take_back() {
  end_typing()
  @refusal = none

  // The step leaves the history only once it's sure to be taken.
  var step = copy @now
  if not @history.undo(edit step) { return }
  earlier = copy step
  @history.redo(edit step)
  go_on_to(earlier, Grip.whole, true)
}

action go_on_to(step: Step, grip: Grip?, is_undo: Bool) {
  skip if running

  before = copy @now
  if not step.design.plays_like(before.design) and not await rebuild(step.design) { return }

  var undone = copy before
  if is_undo { @history.undo(edit undone) } else { @history.record(before) }
  put(step)
  if step.selected is some(thing) and grip is some(part) { lookout.show(thing, part) }
}

// Asks first if that would lose anything, and returns whether the street was changed.
fn rebuild(new: Plan) -> Bool {
  (id, before) = (game.place_id, copy @design)
  var planned = game.change_to(new) else return false
  while planned.loss != Loss {} {
    asked = copy planned.loss
    is_sure = await question.ask(
      "Change {before.draft.name}?",
      detail: warning(asked),
      yes: "Yes, change it",
      no: "Leave it",
    )

    // Another tab may have changed or deleted the street meanwhile. If it has played on, and the
    // cost isn't what he agreed to, he's asked again.
    if not is_sure or game.place_id != id or @design != before { return false }
    planned = game.change_to(new) else return false
    if planned.loss == asked { break }
  }

  game.rebuild(planned)
  true
}

fn warning(loss: Loss) -> Text {
  var results = List<Text>(), text = ""
  if loss.has_record { results.push("its record") }
  if loss.has_route { results.push("its route") }
  if not results.is_empty() { text.add("That clears {results.join(" and ")}. ") }
  if loss.signs > 0 {
    text.add("{loss.signs.with_noun("sign", "signs")} would go blank. ")
  }

  text + "Undo won't bring back what's lost."
}

fn put(step: Step) {
  game.revise(step.design)
  @latest = step.design
  @chosen = step.selected
}

pub fn type_name(name: Str) {
  from = begin_typing()
  put_typed(from, Draft { ..from.design.draft, name: name.trim() }, from.selected)
}

pub fn type_words(words: Str) {
  from = begin_typing()
  some(:sign(board)) = from.selected else return
  new = Thing.sign(plan.Board { ..board, words: words.trim() })
  put_typed(from, from.design.swapped(from.selected, new), new)
}

// While what's typed breaks a limit, the street is as it was before the first letter.
fn put_typed(from: Step, draft: Draft, selection: Thing?) {
  new = Plan(draft) catch flaw {
    refuse(flaw.reason)
    return put(from)
  }

  @refusal = none
  put(Step { design: new, selected: selection })
}

fn begin_typing() -> Step {
  forget_if_changed_elsewhere()
  from = @typed_from else @now
  @typed_from = from
  from
}

pub fn end_typing() {
  forget_if_changed_elsewhere()
  if @typed_from.take() is some(from) and from.design != @design { @history.record(from) }
}

fn forget_if_changed_elsewhere() {
  if @latest == @design { return }
  @history.clear()
  @typed_from = none
  @latest = @design
}
