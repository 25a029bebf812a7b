// The bar across the top, which has what applies to the plan as a whole.
import icons { Icon }
import ../state/document

pub view Masthead() {
  <header class="masthead">
    <h1><Icon name={icons.train_front_tunnel}/>"Where the Train Should Stop"</h1>
    <p class="station">{document.plan.name}</p>
    <div class="masthead-buttons">
      <button
        class="ghost icon"
        aria-label="Undo"
        data-tip="Undo"
        disabled={not document.can_undo}
        on.click={document.undo()}
      >
        <Icon name={icons.undo_2}/>
      </button>
      <button
        class="ghost icon"
        aria-label="Redo"
        data-tip="Redo"
        disabled={not document.can_redo}
        on.click={document.redo()}
      >
        <Icon name={icons.redo_2}/>
      </button>
    </div>
  </header>
  if document.is_unreadable {
    <p class="alert warning" role="alert">
      "The plan that was saved here couldn't be read, so this is a sample."
    </p>
  }
}
