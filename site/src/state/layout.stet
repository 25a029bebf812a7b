// Which panel is showing under the plan.

pub table Panel | title: Str {
  marks         | "Stopping mark"
  doors         | "Doors"
  platform      | "Platform"
  trains        | "Trains"
}

pub var panel = Panel.marks

pub fn show(next: Panel) { @panel = next }
