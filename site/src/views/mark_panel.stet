// Where the planner slides the stopping mark, and sees what comes of it.
import icons { Icon }
import ../rules/plan { first_mark, last_mark }
import ../rules/steps { steps_text }
import ../state/document
import ../state/drag
import ../state/fleet
import ../state/focus
import ./advice { Advice }
import ./chart { Chart }
import ./door_lists { DoorLists }

pub view MarkPanel() {
  <div class="mark-panel">
    <section><MarkSlider/><Chart/></section>
    <div class="findings"><Advice/><DoorLists/></div>
  </div>
}

view MarkSlider() {
  live slide = drag.slide()

  <div class="mark-heading">
    <h2>"Nose stops at " <output>{steps_text(focus.mark)}</output></h2>
    <button
      class="icon small"
      aria-label="10 cm west"
      data-tip="10 cm west"
      on.click={fleet.set_mark(focus.mark - 1)}
    >
      <Icon name={icons.chevron_left}/>
    </button>
    <button
      class="icon small"
      aria-label="10 cm east"
      data-tip="10 cm east"
      on.click={fleet.set_mark(focus.mark + 1)}
    >
      <Icon name={icons.chevron_right}/>
    </button>
    <small class="muted">
      "from the west end, give or take {steps_text(document.plan.tolerance)}"
    </small>
  </div>
  <input
    type="range"
    class="mark-slider"
    aria-label="Mark"
    aria-valuetext={steps_text(focus.mark)}
    min={first_mark}
    max={last_mark(focus.track)}
    value={Int(focus.mark)}
    on.pointerdown={
      if event.button != 0 { return }
      @slide.begin()
      fleet.draft_mark(focus.mark)
    }
    on.input={if not @slide.is_called_off { fleet.draft_mark(value) }}
    on.change={document.keep_draft()}
    // A thumb that's put back where it began sends no change.
    on.pointerup={@slide.finish()}
    on.pointercancel={@slide.cancel()}
  />
}
