// A planner for where trains should stop at a curved platform. The rules are in rules/, what the
// page remembers is in state/, and what it draws is in views/.
import widgets/dialog
import widgets/tabs
import widgets/toasts
import widgets/tooltips
import ./state/commands
import ./state/files
import ./state/fingers
import ./state/layout { Panel }
import ./state/tools
import ./views/door_lists { Tally }
import ./views/doors_panel { DoorsPanel }
import ./views/mark_panel { MarkPanel }
import ./views/masthead { Masthead }
import ./views/notice_panel { NoticePanel }
import ./views/platform_panel { PlatformPanel }
import ./views/toolbox { Hint, Toolbox }
import ./views/train_bar { TrainBar }
import ./views/trains_panel { TrainsPanel }
import ./views/viewport { Viewport }

// The browser holds just one plan, so nobody's is swapped for another without their say.
claim before files.replace_plan(_) { dialog.confirm returned true }

view Page() {
  <div class="app" on.mount={fingers.watch()} on.keydown={commands.press(event)}>
    <Masthead/>
    <main>
      <section class="stage dark" aria-label="Plan">
        <div class="stage-bar"><TrainBar/><Tally/><Toolbox/></div>
        <Viewport/>
        <Hint/>
      </section>
      <Desk/>
    </main>
    <dialog.ConfirmDialog/>
    <toasts.ToastList/>
    <tooltips.Tooltips/>
  </div>
}

view Desk() {
  <div class="desk">
    <tabs.Tabs
      id="panels"
      aria-label="Panels"
      items={Panel.all}
      selected={layout.panel}
      on.select={layout.show(value)}
    >
      view label(panel) { {panel.title} }
    </tabs.Tabs>
    // A control may have kept the focus while something was selected, so focusin isn't enough.
    <tabs.Panel
      id="panels"
      class="panel"
      on.focusin={tools.turn_away()}
      on.pointerdown={tools.turn_away()}
      on.input={tools.turn_away()}
    >
      match layout.panel {
        :marks => <MarkPanel/>
        :doors => <DoorsPanel/>
        :platform => <PlatformPanel/>
        :trains => <TrainsPanel/>
        :notice => <NoticePanel/>
      }
    </tabs.Panel>
  </div>
}
