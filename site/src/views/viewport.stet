// The frame that the drawing is zoomed and panned in. It decides whether a pointer is moving the
// picture or changing the plan.
import page
import extra/zoomable { Zoom, Zoomable }
import ../rules/framing { Frame }
import ../rules/steps { stop_meters }
import ../rules/vector { Vector }
import ../state/document
import ../state/drag
import ../state/fingers
import ../state/focus
import ../state/gesture
import ./drawing { Drawing }

pub view Viewport() {
  // The frame holds still during a drag, and fits itself to the edge afterward.
  live frame = Frame.around(document.settled.edge)

  // A phone starts zoomed in, since the whole platform would be too small to read.
  var zoom = Zoom.new(scale: if Window.size().0 < 700 { 3.0 } else { 1.0 })

  // Any finger may turn out to be the first of a pinch, so Zoomable hears even one that's for the
  // plan. While a finger is down, this is the zoom from before its latest event, to go back to.
  var zoom_to_restore: Zoom? = none

  // It would be the first half of a double tap.
  var was_last_press_for_plan = false

  // The view goes with the train, unless the planner has hold of something in it or is pinching it.
  task keep_nose_in_view {
    restart on focus.mark, focus.direction, @frame

    if drag.is_in_drawing or fingers.is_pinching { return }
    if @zoom.scale > 1.0 { @zoom = zoom_on_nose(@frame, @zoom.scale) }
  }

  fn point_under(event: PointerEvent) -> Vector {
    box = page.rect("#plan") else panic("the drawing is on the page")
    @frame.point((event.client_x - box.x) / box.width, (event.client_y - box.y) / box.height)
  }

  // This comes before Zoomable, which never hears a mouse that's for the plan.
  fn press(event: PointerEvent) {
    is_for_plan = gesture.begin(event, point_under(event))
    if event.touch { @zoom_to_restore = @zoom } else if is_for_plan { event.stop_propagation() }
  }

  // This comes after Zoomable, and takes back its pan if the finger is dragging something.
  fn follow(event: PointerEvent) {
    if @zoom_to_restore is some(earlier) {
      if drag.is_in_drawing { @zoom = earlier } else { @zoom_to_restore = @zoom }
    }

    gesture.follow(event, point_under(event))
  }

  // So does this, and takes back a double tap's zoom if either tap was for the plan.
  fn release(event: PointerEvent) {
    is_either_for_plan = drag.is_in_drawing or @was_last_press_for_plan
    @was_last_press_for_plan = drag.is_in_drawing
    if @zoom_to_restore.take() is some(earlier) and is_either_for_plan { @zoom = earlier }
    gesture.finish(event)
  }

  fn cancel() {
    @zoom_to_restore = none
    drag.cancel_in_drawing()
  }

  <div
    class="board-frame"
    style.--shape="{@frame.width / @frame.height}"
    on.pointermove={follow(event)}
    on.pointerup={release(event)}
    on.pointercancel={cancel()}
  >
    <Zoomable label="Platform plan" class="board" zoom={edit @zoom} fills>
      <Drawing frame={@frame} on.press={press(value)}/>
    </Zoomable>
  </div>
}

fn zoom_on_nose(frame: Frame, scale: F64) -> Zoom {
  behind = F64(focus.direction.sign) * frame.width / scale / 4.0
  middle = focus.track.curve.point(stop_meters(focus.mark) - behind)
  Zoom.new(scale, (middle.x - frame.x) / frame.width, (middle.y - frame.y) / frame.height)
}
