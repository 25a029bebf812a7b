// The fields for where a pillar, a barrier or an exit starts, and for how long it is.
import ../rules/features { least_size, placed }
import ../rules/units { Stretch }
import ../state/focus
import ./entry { LengthField, refuse }

// `field` is the table's column, which is "from" or "length".
pub view StretchField(name: Str, stretch: Stretch, field: Str, on.enter: Stretch) {
  fn place(from: Int, length: Int) {
    if placed(from, length) is some(next) { return on.enter(next) }
    refuse("That would end more than 1,000 m along the platform.")
  }

  size = stretch.to - stretch.from

  // One that's been left beyond the west end can be edited where it stands.
  overhang = max(-stretch.from, 0)

  if field == "from" {
    <LengthField
      label="Start of {name}"
      length={stretch.from}
      least={if overhang > 0 { -1_000_000 } else { 0 }}
      most={focus.site.length}
      on.enter={place(value, size)}
    />
  } else {
    <LengthField
      label="Length of {name}"
      length={size}
      least={least_size}
      most={focus.site.length + overhang}
      on.enter={place(stretch.from, value)}
    />
  }
}
