// The tools for drawing on the plan, and a line that says how to use the one in hand.
import icons { Icon }
import ../state/gesture
import ../state/tools { Tool }

pub view Toolbox() {
  <div class="toolbox">
    <button class="ghost" disabled={tools.selection == :nothing} on.click={tools.remove_selected()}>
      <Icon name={icons.trash_2}/>
      "Remove"
    </button>
    <div class="segmented" role="group" aria-label="Tool">
      for tool in Tool.all {
        <button aria-pressed={tool == tools.tool} on.click={tools.take_up(tool)}>
          match tool {
            :move => <Icon name={icons.move}/>
            :edge => <Icon name={icons.spline}/>
            :pillar => <Icon name={icons.square_dot}/>
            :barrier => <Icon name={icons.construction}/>
          }
          {tool.label}
        </button>
      }
    </div>
  </div>
}

pub view Hint() {
  <p class="hint" class.shuts={gesture.flaw is not none}>
    {gesture.flaw?.message else tools.tool.hint}
  </p>
}
