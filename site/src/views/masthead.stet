// The bar across the top, which has what applies to the plan as a whole.
import icons { Icon }
import uploads
import widgets/menus
import ../rules/samples { Sample }
import ../state/document
import ../state/files
import ./help { Help }

pub view Masthead() {
  var shows_help = false

  <header class="masthead">
    <h1><Icon name={icons.train_front_tunnel}/>"Where the Train Should Stop"</h1>
    <p class="station">{document.plan.name}</p>
    <div class="masthead-buttons">
      <IconButton label="Undo" disabled={not document.can_undo} on.click={document.undo()}>
        <Icon name={icons.undo_2}/>
      </IconButton>
      <IconButton label="Redo" disabled={not document.can_redo} on.click={document.redo()}>
        <Icon name={icons.redo_2}/>
      </IconButton>
      <FileButtons/>
      <IconButton label="How it works" on.click={@shows_help = true}>
        <Icon name={icons.circle_question_mark}/>
      </IconButton>
    </div>
  </header>
  if document.is_unreadable {
    <p class="alert warning" role="alert">
      "The plan that was saved here couldn't be read, so this is a sample."
    </p>
  }
  if @shows_help { <Help on.close={@shows_help = false}/> }
}

view IconButton(label: Str, children: view(), ...button) {
  <button class="ghost icon" aria-label={label} data-tip={label} ...>children()</button>
}

view FileButtons() {
  <menus.Menu class="ghost">
    view label() { "New" <Icon name={icons.chevron_down}/> }
    for sample in Sample.all {
      <menus.MenuItem on.click={files.offer(sample.plan())}>{sample.title}</menus.MenuItem>
    }
  </menus.Menu>
  <uploads.FileButton
    class="ghost"
    accept=".json"
    multiple={false}
    on.files={for file in value { files.open(file) }}
  >
    "Open a file"
  </uploads.FileButton>
  <button class="ghost" on.click={files.download()}>"Download"</button>
}
