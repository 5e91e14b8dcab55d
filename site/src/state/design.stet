// What the marketer has designed. It's saved in the browser at each change.
import storage
import extra/undo { History }
import widgets/toasts
import ../rules/plan { Plan, parse }
import ../rules/replaced_plan { ReplacedPlan }
import ../rules/samples { Sample }

var history = History<Plan>.new(max_steps: 200)

live saved = storage.slot(
  "journeys.plan",
  Sample.alone.plan(),
  from_text: parse,
  on.outside_change: forget_history(),
)

pub live current = @saved.value

// A run follows this, so moving a card doesn't run everyone again, or count as the latest change.
pub live logic = @current.without_layout()
pub var earlier_logic: Plan? = none

pub var replaced = ReplacedPlan()

pub live is_unreadable = @saved.is_unreadable
pub live can_undo = @history.can_undo()
pub live can_redo = @history.can_redo()

// Makes a change as one step that can be undone, or as more of the last step if it `continues`
// that. Returns whether the plan took it.
pub fn change(make_change: fn(edit Plan), continues: Bool = false) -> ignorable Bool {
  var changed = copy @current
  make_change(edit changed)
  if changed == @current { return false }

  // Each edit is proved to keep a plan sound, but nothing makes a caller use one. An unsound plan
  // would be refused at the next reload, and the marketer's work lost.
  if not changed.is_sound() { panic("a change made the plan unsound") }

  if not (continues and @can_undo and not @can_redo) { @history.record(@current) }
  save(changed)
}

// Returns whether the plan changed.
pub fn replace_with(chosen: Plan) -> Bool {
  outgoing = copy @current
  if not change(it => it = chosen) { return false }
  @replaced.note_replacement(outgoing, chosen)
  true
}

pub fn step_back() {
  var restored = copy @current
  if @history.undo(edit restored) { restore(restored) }
}

pub fn step_forward() {
  var restored = copy @current
  if @history.redo(edit restored) { restore(restored) }
}

fn restore(restored: Plan) {
  outgoing = copy @current
  if save(restored) { @replaced.note_undo_or_redo(outgoing, restored) }
}

// A tab that was frozen has missed what the others saved, and mustn't write over that.
fn save(changed: Plan) -> ignorable Bool {
  shown = copy @current
  is_saved = @saved.change(newest => {
    if newest != shown { return false }
    newest = changed
    true
  })

  if not is_saved {
    forget_history()
    toasts.show(
      "Another tab has changed the plan, and this is the latest. Try that again.",
      kind: :warning,
    )
  } else if changed.without_layout() != shown.without_layout() {
    @earlier_logic = shown.without_layout()
  }

  is_saved
}

// Otherwise Undo would erase what another tab has just saved.
fn forget_history() {
  @history.clear()
  @earlier_logic = none
}
