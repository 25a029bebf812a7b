// Which panel is showing under the plan.
import ./tools

pub table Panel | title: Str {
  marks         | "Stopping mark"
  doors         | "Doors"
  platform      | "Platform"
  trains        | "Trains"
  notice        | "Notice"
}

pub var panel = Panel.marks

pub fn show(next: Panel) {
  @panel = next
  tools.turn_away()
}

// For a control that doesn't take the focus. A field that's removed while it has the focus loses
// what was typed in it, so the focus goes to the panel's tab first.
pub action go_to(next: Panel) {
  restart if running

  Window.focus_match("[role=tab]", Int(next))
  await next_draw()
  show(next)
}
