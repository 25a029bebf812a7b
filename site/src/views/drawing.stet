// The plan of the platform, with the chosen train standing at its mark.
import page
import extra/zoomable { Zoomable }
import ../rules/framing { Frame, platform_depth }
import ../rules/notice { do_not_run }
import ../rules/plan { mark_text }
import ../rules/survey { stop_meters }
import ../rules/vector { Vector }
import ../state/document
import ../state/drag
import ../state/fingers
import ../state/focus
import ../state/gesture
import ../state/layout
import ../state/motion
import ../state/tools
import ./handles { EdgeHandles, MovableExit, MovableObstacle }
import ./rolling_stock { CarBody, DoorTag, Doorway, Landing, at_sill }
import ./scenery { CutOffFloor, Patterns, Platform, Rails, Ruler }
import ./shapes { at_place }

pub view Drawing() {
  // The frame holds still during a drag, and fits itself to the edge afterward.
  live frame = Frame.around(document.settled.edge)

  // A phone starts zoomed in, since the whole platform would be too small to read.
  var zoom = zoomable.Zoom.new(scale: if Window.size().0 < 700 { 3.0 } else { 1.0 })

  // While a finger is down, this is the zoom from before its latest event.
  var earlier_zoom: zoomable.Zoom? = none
  var was_last_press_for_plan = false

  // The view goes with the train, unless the planner has hold of something in it or is pinching it.
  task keep_nose_in_view {
    restart on focus.mark, focus.direction, @frame

    if drag.is_in_drawing or fingers.is_pinching { return }
    if @zoom.scale > 1.0 { @zoom = zoom_on_nose(@frame, @zoom.scale) }
  }

  fn point_under(event: PointerEvent) -> Vector {
    box = page.rect("#plan") else panic("the drawing is on the page")
    @frame.point((event.client_x - box.x) / box.width, (event.client_y - box.y) / box.height)
  }

  // Any finger may turn out to be the first of a pinch, so Zoomable hears even one that's for the
  // plan. `follow` and `release` come after it, and take back its pan or its double tap.
  fn press(event: PointerEvent) {
    is_for_plan = gesture.begin(event, point_under(event))
    if event.touch { @earlier_zoom = @zoom } else if is_for_plan { event.stop_propagation() }
  }

  fn follow(event: PointerEvent) {
    if @earlier_zoom is some(earlier) {
      if drag.is_in_drawing { @zoom = earlier } else { @earlier_zoom = @zoom }
    }

    gesture.follow(event, point_under(event))
  }

  fn release(event: PointerEvent) {
    was_for_plan = replace(edit @was_last_press_for_plan, drag.is_in_drawing)
    if @earlier_zoom.take() is some(earlier) and (drag.is_in_drawing or was_for_plan) {
      @zoom = earlier
    }

    gesture.finish(event)
  }

  <div
    class="board-frame"
    style.--shape="{@frame.width / @frame.height}"
    on.pointermove={follow(event)}
    on.pointerup={release(event)}
    on.pointercancel={
      @earlier_zoom = none
      drag.cancel_in_drawing()
    }
  >
    <Zoomable label="Platform plan" class="board" zoom={edit @zoom} fills>
      <svg
        id="plan"
        class="drawing tool-{tools.tool.name}"
        viewBox="{@frame.x} {@frame.y} {@frame.width} {@frame.height}"
        class.rolling={motion.lag.abs() > 0.3}
        role="img"
        aria-label="The platform, with the train at its mark"
        on.pointerdown={press(event)}
        // With this, it follows a pointer outside its edges.
        on.pointermove={}
      >
        <Patterns/>
        <Rails track={focus.track}/>
        <Platform curve={focus.track.curve}/>
        <CutOffFloor curve={focus.track.curve} site={focus.site}/>
        <Ruler curve={focus.track.curve}/>
        for obstacle in document.plan.obstacles {
          <MovableObstacle obstacle={obstacle}/>
        }
        for way in focus.site.ways_out key way.exit.id {
          <MovableExit way={way}/>
        }
        for verdict in focus.verdicts {
          <Landing curve={focus.track.curve} limits={focus.site.limits} verdict={verdict}/>
        }
        <StandingTrain/>
        <MarkFlag/>
        if tools.tool == :edge { <EdgeHandles/> }
      </svg>
    </Zoomable>
  </div>
}

fn zoom_on_nose(frame: Frame, scale: F64) -> zoomable.Zoom {
  behind = F64(focus.direction.sign) * frame.width / scale / 4.0
  middle = focus.track.curve.point(stop_meters(focus.mark) - behind)
  zoomable.Zoom.new(scale, (middle.x - frame.x) / frame.width, (middle.y - frame.y) / frame.height)
}

view StandingTrain() {
  live seats =
    focus.track.seat_train(focus.train, focus.direction, stop_meters(focus.mark) + motion.lag)

  <g class="train" on.pointerdown={gesture.grab(:train)}>
    for index, seat in @seats key index {
      <CarBody train={focus.train} index={index} seat={seat} direction={focus.direction}/>
    }
    for verdict in focus.verdicts {
      <g
        class="door"
        on.pointerdown={gesture.grab(:door(verdict.id))}
        class.shut={not verdict.is_open()}
        class.picked={layout.panel == :doors and focus.picked?.id == verdict.id}
        transform={at_sill(focus.train, verdict, @seats[verdict.id.car], focus.direction)}
      >
        <Doorway car={focus.train.cars[verdict.id.car]}/>
        <DoorTag
          train={focus.train}
          label={focus.label(verdict.id)}
          gap={focus.site.gap(verdict.at_mark)}
        />
      </g>
    }
  </g>
}

view MarkFlag() {
  tolerance = stop_meters(document.plan.tolerance)

  <g
    class="flag"
    class.forbids={focus.approach.is_strike()}
    on.pointerdown={gesture.grab(:train)}
    transform={at_place(focus.track.curve, stop_meters(focus.mark))}
  >
    <rect class="tolerance" x={-tolerance} y="-0.6" width={2.0 * tolerance} height="4.4"/>
    <path d="M 0 3.8 V {-platform_depth - 3.0}"/>
    <rect class="sign" x="-5.6" y={-platform_depth - 5.6} width="11.2" height="2.7" rx="0.6"/>
    <text y={-platform_depth - 3.75}>
      if focus.approach.is_strike() { {do_not_run} } else { "Stop {mark_text(focus.mark)}" }
    </text>
  </g>
}
