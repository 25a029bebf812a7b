// The tools for drawing on the plan, and a line that says how to use the one in hand.
import icons { Icon }
import ../rules/units { to_meters }
import ../state/focus
import ../state/gesture
import ../state/platform
import ../state/tools { Tool }

pub view Toolbox() {
  <div class="toolbox">
    <button
      class="ghost"
      disabled={tools.selection == :nothing}
      on.click={platform.remove(tools.selection)}
    >
      <Icon name={icons.trash_2}/>
      "Remove"
    </button>
    <div class="segmented" role="group" aria-label="Tool">
      for tool in Tool.all {
        <button aria-pressed={tool == tools.tool} on.click={tools.take_up(tool)}>
          match tool {
            :move => <Icon name={icons.move}/>
            :edge => <Icon name={icons.spline}/>
            :pillar => <Icon name={icons.square_dot}/>
            :barrier => <Icon name={icons.construction}/>
            :exit => <Icon name={icons.door_open}/>
          }
          {tool.label}
        </button>
      }
    </div>
  </div>
}

// No choice of mark helps a train that strikes the edge, so that comes before any advice.
pub view Hint() {
  if gesture.refusal is some(refusal) {
    <p class="hint alarm" role="alert">{refusal.message()}</p>
  } else if focus.approach.is_strike() {
    <p class="hint alarm strike" role="alert">
      "{focus.chosen.name} would strike the edge near {to_meters(focus.approach.at).to_fixed(0)} m, "
      "overlapping it by {-focus.approach.gap} mm. Ease the bend, or widen the track offset."
    </p>
  } else {
    <p class="hint">{tools.tool.hint}</p>
  }
}
