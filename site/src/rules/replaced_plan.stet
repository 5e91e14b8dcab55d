// What a tab offers as "My replaced plan": the last plan of the marketer's own that it replaced.
// Undo may not reach that plan, since the history is short, and is cleared by another tab's change.
import ./plan { Plan }
import ./samples { Sample }

// Choosing "My replaced plan" over other work swaps the two, so that `kept` is then that work.
// `swapped_with` is the plan that went onto the canvas in its place, or none if there was no swap.
pub type ReplacedPlan { pub readonly kept: Plan?, swapped_with: Plan? }

pub fn ReplacedPlan.new() -> ReplacedPlan { ReplacedPlan { kept: none, swapped_with: none } }

// What opening another plan does to the marketer's work. If it replaces any, that work is kept in
// place of the plan that was kept before, which may then be lost.
pub type Risk = nothing | replaces_work | replaces_work_and_loses_kept

pub fn ReplacedPlan.risk(self, current: Plan, chosen: Plan) -> Risk {
  if chosen == current or not is_own_work(current) { return :nothing }
  loses_kept = @kept is some(kept) and kept != chosen and kept != current
  if loses_kept { :replaces_work_and_loses_kept } else { :replaces_work }
}

pub fn ReplacedPlan.note_replacement(edit self, outgoing: Plan, incoming: Plan) {
  if is_own_work(outgoing) { @keep(outgoing, incoming) }
}

// If two plans changed places, Undo and Redo change them back, so that neither is lost.
pub fn ReplacedPlan.note_undo_or_redo(edit self, outgoing: Plan, incoming: Plan) {
  if @kept == incoming and @swapped_with == outgoing { @keep(outgoing, incoming) }
}

fn ReplacedPlan.keep(edit self, outgoing: Plan, incoming: Plan) {
  @swapped_with = if @kept == incoming { incoming } else { none }
  @kept = outgoing
}

// A plan that's just the same as an example needs no keeping, since Examples always has it.
fn is_own_work(plan: Plan) -> Bool { not Sample.all.any(sample => sample.plan() == plan) }
