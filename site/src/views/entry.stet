// Fields that take effect as they're left. One that's refused says why and goes back to its value,
// so it never shows something other than what the plan uses.
import unicode
import widgets/toasts
import ../rules/names { as_seen }
import ../rules/plan { Name }
import ../rules/units { Unit }

pub fn refuse(reason: Str) { toasts.show(reason, kind: :warning) }

// `length`, `least` and `most` are in millimeters.
pub view LengthField(
  label: Str,
  length: Int,
  unit: Unit = :m,
  least: Int,
  most: Int,
  on.enter: Int,
) {
  fn enter(text: Str) {
    if unit.read(text) is some(entered) and least <= entered <= most { return on.enter(entered) }
    refuse("{label} has to be from {unit.write(least)} to {unit.write(most)} {unit.name}.")
  }

  <span class="input length">
    <input
      aria-label={label}
      inputmode={if least < 0 { "text" } else { "decimal" }}
      value={unit.write(length)}
      on.change={enter(value)}
    />
    <span class="muted">{unit.name}</span>
  </span>
}

pub view NameField(label: Str, name: Text, on.enter: Name) {
  fn enter(text: Str) {
    if Name.of(unicode.trim(text)) is some(entered) and not as_seen(entered).is_empty() {
      return on.enter(entered)
    }

    refuse("{label} can't be blank.")
  }

  <label>{label} <input maxlength="40" value={name} on.change={enter(value)}/></label>
}
