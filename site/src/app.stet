// A planner for where trains should stop at a curved platform. The rules are in rules/, what the
// page remembers is in state/, and what it draws is in views/.
import ./state/document
import ./views/drawing { Drawing }
import ./views/train_bar { TrainBar }

view Page() {
  <div class="app">
    <header class="masthead">
      <h1>"Where the Train Should Stop"</h1>
      <p class="station">{document.plan.name}</p>
    </header>
    <main>
      <section class="stage dark" aria-label="Plan">
        <div class="stage-bar"><TrainBar/></div>
        <Drawing/>
      </section>
    </main>
  </div>
}
