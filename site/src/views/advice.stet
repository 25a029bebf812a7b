// The marks that the page recommends.
import ../rules/outlook { Suggestion }
import ../rules/steps { steps_text }
import ../state/document
import ../state/fleet
import ../state/focus
import ../state/forecast
import ../state/motion

pub view Advice() {
  <section class="advice" class.stale={forecast.is_stale}>
    <h2>"Recommended marks"</h2>
    if forecast.outlook.suggestions.is_empty() {
      <p class="muted">"No door of this train can open at any mark."</p>
    }
    for rank, suggestion in forecast.outlook.suggestions key rank {
      <OwnMark rank={rank + 1} suggestion={suggestion}/>
    }
    if forecast.shared is some(shared) {
      <SharedMark shared={shared}/>
    } else if forecast.is_sharing {
      <p class="muted">"No one mark opens a door of every train."</p>
    }
  </section>
}

view OwnMark(rank: Int, suggestion: Suggestion) {
  <button
    class="plain suggestion own"
    aria-pressed={focus.mark == suggestion.mark}
    on.click={motion.roll_after(() => fleet.set_mark(suggestion.mark))}
  >
    <span class="rank">"{rank}"</span>
    " "
    <strong>{steps_text(suggestion.mark)}</strong>
    " "
    <span>"{suggestion.open_count} of {forecast.outlook.door_count} doors"</span>
    " "
    <small>
      if suggestion.slack == 0 {
        "no room to spare"
      } else {
        "{steps_text(suggestion.slack)} to spare"
      }
    </small>
  </button>
}

// With one board for every train, a driver can't stop at the wrong one.
view SharedMark(shared: Suggestion) {
  live is_used = forecast.runners.all(i => {
    document.plan.train_types[i].mark(focus.track, focus.direction) == shared.mark
  })

  live door_count = forecast.runners.sum(i => forecast.outlooks[i].door_count)

  <button
    class="plain suggestion shared"
    aria-pressed={@is_used}
    on.click={motion.roll_after(() => forecast.use_shared_mark(shared.mark))}
  >
    <span class="rank">"="</span>
    " "
    <strong>{steps_text(shared.mark)}</strong>
    " "
    <span>"{shared.open_count} of {@door_count} doors"</span>
    " "
    <small>"one mark for all trains"</small>
  </button>
}
