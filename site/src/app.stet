// A planner for where trains should stop at a curved platform. The rules are in rules/, what the
// page remembers is in state/, and what it draws is in views/.
import widgets/tooltips
import ./views/advice { StrikeWarning }
import ./views/door_lists { Tally }
import ./views/drawing { Drawing }
import ./views/mark_panel { MarkPanel }
import ./views/masthead { Masthead }
import ./views/train_bar { TrainBar }

view Page() {
  <div class="app">
    <Masthead/>
    <main>
      <section class="stage dark" aria-label="Plan">
        <div class="stage-bar"><TrainBar/><Tally/></div>
        <Drawing/>
        <StrikeWarning/>
      </section>
      <div class="desk"><MarkPanel/></div>
    </main>
    <tooltips.Tooltips/>
  </div>
}
