// The marks that the page recommends.
import ../rules/outlook { Suggestion }
import ../rules/plan { mark_text }
import ../state/document
import ../state/focus
import ../state/forecast
import ../state/motion

pub view Advice() {
  <section class="advice" class.stale={forecast.is_stale}>
    <h2>"Recommended marks"</h2>
    if forecast.outlook.suggestions.is_empty() {
      <p class="muted">"No door of this train can open at any mark."</p>
    }
    for rank, suggestion in forecast.outlook.suggestions key rank {
      <OwnMark rank={rank + 1} suggestion={suggestion}/>
    }
    if forecast.outlooks.size > 1 and forecast.shared.open_count > 0 { <SharedMark/> }
  </section>
}

view OwnMark(rank: Int, suggestion: Suggestion) {
  <button
    class="plain suggestion own"
    aria-pressed={focus.mark == suggestion.mark}
    on.click={motion.roll_after(() => focus.set_mark(suggestion.mark))}
  >
    <span class="rank">"{rank}"</span>
    " "
    <strong>{mark_text(suggestion.mark)}</strong>
    " "
    <span>"{suggestion.open_count} of {forecast.outlook.door_count} doors"</span>
    " "
    <small>
      if suggestion.slack == 0 {
        "no room to spare"
      } else {
        "{mark_text(suggestion.slack)} to spare"
      }
    </small>
  </button>
}

// With one board for every train, a driver can't stop at the wrong one.
view SharedMark() {
  live is_used = document.plan.train_types.all(it => {
    it.mark(focus.track, focus.direction) == forecast.shared.mark
  })

  live door_count = forecast.outlooks.sum(it => it.door_count)

  <button
    class="plain suggestion shared"
    aria-pressed={@is_used}
    on.click={motion.roll_after(() => forecast.use_shared_mark())}
  >
    <span class="rank">"="</span>
    " "
    <strong>{mark_text(forecast.shared.mark)}</strong>
    " "
    <span>"{forecast.shared.open_count} of {@door_count} doors"</span>
    " "
    <small>"one mark for all trains"</small>
  </button>
}
