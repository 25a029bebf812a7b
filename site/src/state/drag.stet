// When a drag goes on, and when it's called off. All that a drag does is done to the document's
// draft, so one that's called off leaves no trace.
//
// A drag is called off by a second finger, by any shortcut, by the browser, and by any other change
// to the plan. One in the drawing is also called off by a change of train, direction or tool.
import ../rules/plan { Plan }
import ./document
import ./fingers
import ./focus
import ./tools

// Nothing can be dragged until every finger of a pinch is lifted.
pub live is_allowed = not fingers.is_pinching

// A press on the drawing may have no draft until it's moved or let go.
pub var is_in_drawing = false

fn call_off() {
  @is_in_drawing = false
  document.drop_draft()
}

task call_off_for_a_pinch {
  run while not @is_allowed

  call_off()
}

// A drag in the drawing is measured against these as they were when it began.
task call_off_when_overtaken {
  restart on document.settled, focus.chosen.id, focus.direction, tools.tool

  cancel_in_drawing()
}

// During a drag or a pinch, a shortcut only calls that off. Returns true if it's been used up so.
pub fn call_off_for_a_shortcut() -> Bool {
  was_busy = @is_in_drawing or document.has_draft or not @is_allowed
  call_off()
  was_busy
}

// Shows the plan as it would be if the drag were let go now.
pub fn draft(make_change: fn(edit Plan)) {
  if @is_allowed { document.draft_change(make_change) }
}

pub fn begin_in_drawing() { @is_in_drawing = true }

pub fn finish_in_drawing() {
  @is_in_drawing = false
  document.keep_draft()
}

pub fn cancel_in_drawing() {
  if @is_in_drawing { call_off() }
}

// A drag of the mark, on the chart or the slider. Its view makes a draft as soon as it begins, so
// whatever takes that draft away ends it, and any other change to the plan does.
pub helper slide() {
  var is_held = false

  pub live is_on = @is_held and document.has_draft

  // The pointer is still down, but has to be ignored until it's let go.
  pub live is_called_off = @is_held and not document.has_draft

  pub fn begin() { @is_held = true }

  pub fn finish() {
    if replace(edit @is_held, false) { document.keep_draft() }
  }

  pub fn cancel() {
    if replace(edit @is_held, false) { document.drop_draft() }
  }
}

// A sorted list's drag can't be called off from outside, so a pinch only voids its drop.
pub fn drop_in_list(reorder: fn()) {
  if @is_allowed { reorder() }
}
