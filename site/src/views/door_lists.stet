// The doors to keep shut at the present mark, and those that may open.
import ../rules/train { list_names }
import ../rules/verdict { open_doors }
import ../state/document
import ../state/focus
import ./wording { reason }

pub view Tally() {
  live open_count = open_doors(focus.verdicts).size
  live shut_count = focus.verdicts.size - @open_count

  <p class="tally" role="status">
    <span class="opens"><strong>"{@open_count}"</strong>" open"</span>
    " "
    <span class.shuts={@shut_count > 0}><strong>"{@shut_count}"</strong>" shut"</span>
  </p>
}

pub view DoorLists() {
  live shut = focus.verdicts.filter(it => not it.is_open())

  <section class="door-lists">
    if document.plan.exits.is_empty() {
      <p class="muted">"No exits are drawn, so ways out aren't checked."</p>
    }
    <h2>"Keep shut"</h2>
    if focus.verdicts.is_empty() {
      <p class="muted">"This train has no doors on the platform's side."</p>
    } else if @shut.is_empty() {
      <p class="opens">"None. Every door is clear across the whole tolerance."</p>
    }
    <ul class="shut-list">
      for verdict in @shut {
        <li>
          <span class="door-chip shut">{focus.label(verdict.id)}</span>
          " {reason(verdict, focus.direction)}"
        </li>
      }
    </ul>
    <h2>"Open"</h2>
    <p class="open-list">{list_names(open_doors(focus.verdicts).map(id => focus.label(id)))}</p>
  </section>
}
