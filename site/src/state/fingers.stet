// Whether more than one finger is on the page.
import browser

var down = Set<Int>()

// It's true from when a second finger lands until the last one is lifted.
pub var is_pinching = false

// These listeners hear a finger before the element under it does, wherever it lands.
pub fn watch() {
  document.on_pointerdown(event => land(event), capture: true)
  document.on_pointerup(event => lift(event), capture: true)
  document.on_pointercancel(event => lift(event), capture: true)
}

fn land(event: browser.PointerEvent) {
  if event.pointer_type != "touch" { return }

  // The primary finger lands alone, so any others were lifted without the page being told.
  if event.is_primary { @down.clear() }
  @down.add(event.pointer_id)
  @is_pinching = @down.size > 1
}

fn lift(event: browser.PointerEvent) { @down.swap_remove(event.pointer_id) }

// It waits so that whatever the last finger does as it's lifted is still part of the pinch.
task end_pinch {
  run while @is_pinching and @down.is_empty()

  _ = await Window.next_frame()
  @is_pinching = false
}
