// What the page assumes, and its keys.
import widgets/dialog
import widgets/shortcuts
import ../state/commands

pub view Help(on.close) {
  <dialog.Dialog aria-label="How it works" class="help" on.close={on.close()}>
    <h2>"How it works"</h2>
    <p>
      "A car is rigid, and only its two bogies follow the track. So on a bend its middle swings one "
      "way and its ends the other, and the gap differs from door to door."
    </p>
    <p>
      "A door may open only if it's on the platform, within the widest gap, and clear of every "
      "pillar and barrier, wherever in the tolerance the train stops. The best mark opens the "
      "most doors, and is in the middle of a run of marks that open the same ones."
    </p>
    <p>
      "If the plan has exits, a door also needs an open one within the longest walk, with no barrier "
      "cutting the platform on the way. Floor that's cut off from every open exit is shaded. "
      "Crowding isn't judged."
    </p>
    <p>
      "If a door is locked out, tick it as out of use under Doors. It keeps its name, and stays shut "
      "at every mark. The door across the car has its own box, in the other direction."
    </p>
    <p>
      "The plan is flat. It knows nothing of sway, cant or step height, so check its marks on site."
    </p>
    <shortcuts.Sheet commands={commands.commands}/>
    <footer><button class="primary" on.click={on.close()}>"Close"</button></footer>
  </dialog.Dialog>
}
