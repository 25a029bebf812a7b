// The tool that's in hand, and what's selected on the plan.
import ../rules/features { FeatureId }
import ./document

pub table Tool | label: Str | hint: Str {
  move         | "Move"     | "Drag the train, a pillar, a barrier or an exit. Under each door is its gap in mm."
  edge         | "Edge"     | "Drag a point, click to add one, or sketch a whole new edge in one stroke."
  pillar       | "Pillar"   | "Click the platform to put up a pillar."
  barrier      | "Barrier"  | "Drag along the platform to close off a stretch of it."
  exit         | "Exit"     | "Click the platform to put an exit in its back wall, or drag along it."
}

pub type Selection = nothing | feature(FeatureId) | point(index: Size)

pub var tool = Tool.move
var selected = Selection.nothing

// Once the planner has turned to something else, Delete and Backspace aren't meant for what's
// selected.
pub var is_just_selected = false

// An Undo may have taken away what was selected.
pub live selection: Selection = match @selected {
  :feature(id) if features.find(document.plan, id) is not none => @selected
  :point(index) if index < document.plan.edge.points.size => @selected
  else => :nothing
}

pub fn take_up(next: Tool) {
  @tool = next
  @selected = :nothing
}

pub fn select(next: Selection) {
  @selected = next
  @is_just_selected = true
}

pub fn turn_away() { @is_just_selected = false }

pub fn selection_name() -> Text? {
  match @selection {
    :feature(id) => features.find(document.plan, id)?.name()
    :point(index) => "point {index + 1}"
    :nothing => none
  }
}
