// Which panel is showing under the plan.

pub table Panel | title: Str {
  marks         | "Stopping mark"
  doors         | "Doors"
  platform      | "Platform"
  trains        | "Trains"
  notice        | "Notice"
}

pub var panel = Panel.marks

pub fn show(next: Panel) { @panel = next }
