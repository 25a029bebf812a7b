// The tool that's in hand, and what's selected on the plan.
import widgets/toasts
import ../rules/points { without_point }
import ./document

pub table Tool | label: Str | hint: Str {
  move         | "Move"     | "Drag the train, a pillar, a barrier or an exit. Under each door is its gap in mm."
  edge         | "Edge"     | "Drag a point, click to add one, or sketch a whole new edge in one stroke."
  pillar       | "Pillar"   | "Click the platform to put up a pillar."
  barrier      | "Barrier"  | "Drag along the platform to close off a stretch of it."
  exit         | "Exit"     | "Click the platform to put an exit in its back wall, or drag along it."
}

pub type Selection = nothing | obstacle(id: Int) | exit(id: Int) | point(index: Size)

pub var tool = Tool.move
var chosen = Selection.nothing

// Once the planner has turned to something else, Delete and Backspace aren't meant for what's
// chosen.
var is_just_chosen = false

// An Undo may have taken away what was chosen.
pub live selection: Selection = match @chosen {
  :obstacle(id) if document.plan.obstacles.any(it => it.id == id) => @chosen
  :exit(id) if document.plan.exits.any(it => it.id == id) => @chosen
  :point(index) if index < document.plan.edge.points.size => @chosen
  else => :nothing
}

pub fn take_up(next: Tool) {
  @tool = next
  @chosen = :nothing
}

pub fn select(next: Selection) {
  @chosen = next
  @is_just_chosen = true
}

pub fn turn_away() { @is_just_chosen = false }

// A key may be pressed by mistake, so this says what it has removed.
pub fn remove_by_key() {
  if not @is_just_chosen { return }
  name = selected_name() else return
  before = document.settled
  remove_selected()
  if document.settled != before { toasts.show("Removed {name}.") }
}

fn selected_name() -> Text? {
  match @selection {
    :obstacle(id) => document.plan.obstacles.first_where(it => it.id == id)?.name()
    :exit(id) => document.plan.exits.first_where(it => it.id == id)?.name()
    :point(index) => "point {index + 1}"
    :nothing => none
  }
}

pub fn remove_selected() {
  match @selection {
    :obstacle(id) => remove_obstacle(id)
    :exit(id) => remove_exit(id)
    :point(index) => remove_point(index)
    :nothing => {}
  }
}

pub fn remove_obstacle(id: Int) {
  document.change(plan => plan.obstacles.retain(it => it.id != id))
  @chosen = :nothing
}

pub fn remove_exit(id: Int) {
  document.change(plan => plan.exits.retain(it => it.id != id))
  @chosen = :nothing
}

pub fn remove_point(index: Size) {
  next = without_point(document.settled, index) catch refusal {
    toasts.show(refusal.message(), kind: :warning)
    return
  }

  document.change(plan => plan = next)
  @chosen = :nothing
}
