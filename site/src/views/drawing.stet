// The plan of the platform, with the chosen train standing at its mark.
import ../rules/framing { Frame, platform_depth }
import ../rules/notice { do_not_run }
import ../rules/steps { steps_text, stop_meters }
import ../state/document
import ../state/focus
import ../state/gesture
import ../state/layout
import ../state/motion
import ../state/tools
import ./handles { EdgeHandles, MovableExit, MovableObstacle }
import ./rolling_stock { CarBody, DoorTag, Doorway, Landing, at_sill }
import ./scenery { CutOffFloor, Patterns, Platform, Rails, Ruler }
import ./shapes { at_place }

// `on.press` comes after the piece under the pointer has reported it to `gesture.grab`.
pub view Drawing(frame: Frame, on.press: PointerEvent) {
  <svg
    id="plan"
    class="drawing tool-{tools.tool.name}"
    viewBox="{frame.x} {frame.y} {frame.width} {frame.height}"
    class.rolling={motion.lag.abs() > 0.3}
    role="img"
    aria-label="The platform, with the train at its mark"
    on.pointerdown={on.press(event)}
    // With this, it follows a pointer outside its edges.
    on.pointermove={}
  >
    <Patterns/>
    <Rails track={focus.track}/>
    <Platform curve={focus.track.curve}/>
    <CutOffFloor curve={focus.track.curve} site={focus.site}/>
    <Ruler curve={focus.track.curve}/>
    for obstacle in document.plan.obstacles {
      <MovableObstacle obstacle={obstacle}/>
    }
    for way in focus.site.ways_out key way.exit.id {
      <MovableExit way={way}/>
    }
    for verdict in focus.verdicts {
      <Landing curve={focus.track.curve} limits={focus.site.limits} verdict={verdict}/>
    }
    <StandingTrain/>
    <MarkFlag/>
    if tools.tool == :edge { <EdgeHandles/> }
  </svg>
}

view StandingTrain() {
  live seats =
    focus.track.seat_train(focus.train, focus.direction, stop_meters(focus.mark) + motion.lag)

  <g class="train" on.pointerdown={gesture.grab(:train)}>
    for index, seat in @seats key index {
      <CarBody train={focus.train} index={index} seat={seat} direction={focus.direction}/>
    }
    for verdict in focus.verdicts {
      <g
        class="door"
        on.pointerdown={gesture.grab(:door(verdict.id))}
        class.shut={not verdict.is_open()}
        class.picked={layout.panel == :doors and focus.picked?.id == verdict.id}
        transform={at_sill(focus.train, verdict, @seats[verdict.id.car], focus.direction)}
      >
        <Doorway car={focus.train.cars[verdict.id.car]}/>
        <DoorTag
          train={focus.train}
          label={focus.label(verdict.id)}
          gap={focus.site.gap(verdict.at_mark)}
        />
      </g>
    }
  </g>
}

view MarkFlag() {
  tolerance = stop_meters(document.plan.tolerance)

  <g
    class="flag"
    class.forbids={focus.approach.is_strike()}
    on.pointerdown={gesture.grab(:train)}
    transform={at_place(focus.track.curve, stop_meters(focus.mark))}
  >
    <rect class="tolerance" x={-tolerance} y="-0.6" width={2.0 * tolerance} height="4.4"/>
    <path d="M 0 3.8 V {-platform_depth - 3.0}"/>
    <rect class="sign" x="-5.6" y={-platform_depth - 5.6} width="11.2" height="2.7" rx="0.6"/>
    <text y={-platform_depth - 3.75}>
      if focus.approach.is_strike() { {do_not_run} } else { "Stop {steps_text(focus.mark)}" }
    </text>
  </g>
}
