// The plan that's being worked on, with its saving and its Undo.
import storage
import extra/undo
import ../rules/plan { Plan }
import ../rules/samples { Sample }

live saved = storage.slot("plan", Sample.foundry.plan(), on.outside_change: forget_history())

// While something is being dragged, this is the plan as it would be if that were let go. So a drag
// is saved once, is one step to undo, and leaves no trace if drag.stet calls it off.
var draft: Plan? = none

var history = undo.History<Plan>.new(max_steps: 200)

pub live settled = @saved.value
pub live plan = @draft else @settled
pub live has_draft = @draft is not none
pub live is_unreadable = @saved.is_unreadable
pub live can_undo = @history.can_undo()
pub live can_redo = @history.can_redo()

pub fn change(make_change: fn(edit Plan)) {
  @draft = changed(make_change)
  keep_draft()
}

// Each draft starts again from the settled plan.
pub fn draft_change(make_change: fn(edit Plan)) { @draft = changed(make_change) }

fn changed(make_change: fn(edit Plan)) -> Plan {
  var next = @settled
  make_change(edit next)
  next
}

pub fn keep_draft() {
  next = @draft.take() else return
  if next != @settled { step_to(next) }
}

// This is always one step for Undo, even if `next` is the same as the present plan.
pub fn step_to(next: Plan) {
  drop_draft()
  @history.record(@settled)
  @saved.set(next)
}

pub fn drop_draft() { @draft = none }

pub fn undo() {
  drop_draft()
  var earlier = copy @settled
  if @history.undo(edit earlier) { @saved.set(earlier) }
}

pub fn redo() {
  drop_draft()
  var later = copy @settled
  if @history.redo(edit later) { @saved.set(later) }
}

// Once another tab has changed the plan, an Undo here would erase its work.
fn forget_history() {
  drop_draft()
  @history.clear()
}
