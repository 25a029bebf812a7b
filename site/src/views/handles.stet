// The parts of the drawing that are there to be taken hold of.
import ../rules/exits { WayOut }
import ../rules/features { Part }
import ../rules/framing { platform_depth }
import ../rules/obstacles { Obstacle }
import ../rules/units { to_meters }
import ../state/document
import ../state/focus
import ../state/gesture
import ../state/tools
import ./scenery { ExitShape, ObstacleShape }
import ./shapes { at_place, coordinates }

pub view MovableObstacle(obstacle: Obstacle) {
  <g
    class="movable"
    class.selected={tools.selection == :feature(:obstacle(obstacle.id))}
    on.pointerdown={gesture.grab(:feature(:obstacle(obstacle.id), :whole))}
  >
    <ObstacleShape curve={focus.track.curve} obstacle={obstacle}/>
    match obstacle.kind {
      // A pillar is only a few pixels wide, so it can be caught from a little way off.
      :pillar => {
        middle = to_meters(obstacle.from + obstacle.to) / 2.0
        depth = to_meters(obstacle.setback) + to_meters(obstacle.to - obstacle.from) / 2.0
        <circle
          class="halo"
          r="1.2"
          transform={at_place(focus.track.curve, middle, across: depth)}
        />
      }
      :barrier => {
        <BarrierSide obstacle={obstacle} part={:west_side} along={obstacle.from}/>
        <BarrierSide obstacle={obstacle} part={:east_side} along={obstacle.to}/>
      }
    }
  </g>
}

view BarrierSide(obstacle: Obstacle, part: Part, along: Int) {
  middle = (to_meters(obstacle.setback) + platform_depth) / 2.0

  <rect
    class="barrier-side"
    x="-0.35"
    y="-1.1"
    width="0.7"
    height="2.2"
    rx="0.35"
    transform={at_place(focus.track.curve, to_meters(along), across: middle)}
    on.pointerdown={gesture.grab(:feature(:obstacle(obstacle.id), part))}
  />
}

pub view MovableExit(way: WayOut) {
  <g
    class="movable"
    class.selected={tools.selection == :feature(:exit(way.exit.id))}
    on.pointerdown={gesture.grab(:feature(:exit(way.exit.id), :whole))}
  >
    <ExitShape curve={focus.track.curve} way={way}/>
    <ExitSide id={way.exit.id} part={:west_side} along={way.exit.from}/>
    <ExitSide id={way.exit.id} part={:east_side} along={way.exit.to}/>
  </g>
}

view ExitSide(id: Int, part: Part, along: Int) {
  <rect
    class="exit-side"
    x="-0.2"
    y="-0.8"
    width="0.4"
    height="1.6"
    rx="0.2"
    transform={at_place(focus.track.curve, to_meters(along), across: platform_depth)}
    on.pointerdown={gesture.grab(:feature(:exit(id), part))}
  />
}

pub view EdgeHandles() {
  for index, point in document.plan.edge.points key index {
    <circle
      class="edge-point"
      class.selected={tools.selection == :point(index)}
      cx={point.vector().x}
      cy={point.vector().y}
      r="1"
      on.pointerdown={gesture.grab(:point(index))}
    />
  }
  if gesture.stroke.size > 1 {
    <path class="stroke" d="M {gesture.stroke.map(coordinates).join(" L ")}"/>
  }
}
