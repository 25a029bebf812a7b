// Chooses the train and the direction that the rest of the page is about.
import icons { Icon }
import ../rules/train { Direction }
import ../state/document
import ../state/focus

pub view TrainBar() {
  <div class="segmented" role="group" aria-label="Train type">
    for each in document.plan.train_types {
      <button aria-pressed={each.id == focus.chosen.id} on.click={focus.choose_train(each.id)}>
        {each.name}
      </button>
    }
  </div>
  <div class="segmented" role="group" aria-label="Direction">
    for direction in [Direction.west, Direction.east] {
      <button
        aria-pressed={direction == focus.direction}
        on.click={focus.choose_direction(direction)}
      >
        if direction == :west { <Icon name={icons.arrow_left}/> }
        {direction.label}
        if direction == :east { <Icon name={icons.arrow_right}/> }
      </button>
    }
  </div>
}
