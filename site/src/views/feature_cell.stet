// The cells that a pillar, a barrier and an exit all have in their tables.
import icons { Icon }
import ../rules/features { Feature, least_size, placed }
import ../state/focus
import ../state/platform
import ../state/tools
import ./entry { LengthField, refuse }

// `field` is the table's column.
pub view FeatureCell(feature: Feature, field: Str) {
  match field {
    "name" => <button
      class="plain"
      aria-pressed={tools.selection == :feature(feature.id())}
      on.click={tools.select(:feature(feature.id()))}
    >
      {feature.name()}
    </button>
    "from" | "length" => <StretchField feature={feature} field={field}/>
    else => <button
      class="ghost icon small"
      aria-label="Remove {feature.name()}"
      on.click={platform.remove(:feature(feature.id()))}
    >
      <Icon name={icons.x}/>
    </button>
  }
}

view StretchField(feature: Feature, field: Str) {
  fn place(from: Int, length: Int) {
    if placed(from, length) is some(next) { return platform.update_feature(feature.moved_to(next)) }
    refuse("That would end more than 1,000 m along the platform.")
  }

  (name, stretch) = (feature.name(), feature.stretch())
  size = stretch.to - stretch.from

  // One that's been left beyond the west end can be edited where it stands.
  overhang = max(-stretch.from, 0)

  if field == "from" {
    <LengthField
      label="Start of {name}"
      length={stretch.from}
      least={if overhang > 0 { -1_000_000 } else { 0 }}
      most={focus.site.length}
      on.enter={place(value, size)}
    />
  } else {
    <LengthField
      label="Length of {name}"
      length={size}
      least={least_size}
      most={focus.site.length + overhang}
      on.enter={place(stretch.from, value)}
    />
  }
}
