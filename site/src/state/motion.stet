// The train rolls to its mark when it arrives or is sent there. This only moves its picture, and
// every figure on the page is about the mark itself.
import ../rules/steps { stop_meters }
import ./focus

const run_in_meters = 30.0
const roll_ms = 900.0

// How many meters east of its mark the train is drawn.
pub var lag = 0.0

task arrive {
  restart on focus.chosen.id, focus.direction

  roll_from(-F64(focus.direction.sign) * run_in_meters)
}

// Makes a change that moves the mark, and has the train follow.
pub fn roll_after(move_mark: fn()) {
  before = focus.mark
  move_mark()
  roll_from(@lag + stop_meters(before - focus.mark))
}

action roll_from(distance: F64) {
  restart if running

  @lag = 0.0
  if Window.matches_media("(prefers-reduced-motion: reduce)") { return }

  @lag = distance
  start = await Window.next_frame()
  while @lag != 0.0 {
    left = max(1.0 - (await Window.next_frame() - start) / roll_ms, 0.0)
    @lag = distance * left * left * left
  }
}
