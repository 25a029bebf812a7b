// The parts of the drawing that stand still. They're in meters, and are styled in drawing.css.
import ../rules/clearance { Site }
import ../rules/curve { Curve }
import ../rules/exits { WayOut, cut_off_floor }
import ../rules/framing { platform_depth }
import ../rules/obstacles { Obstacle }
import ../rules/seating { Track }
import ../rules/units { to_meters }
import ./shapes { at_place, band, line }

const half_gauge = 0.72

// The track is drawn this far past each end, which is always out of the frame.
const run_on = 110.0

// An exit is drawn this deep, with its middle on the back wall.
const exit_depth = 1.4

pub view Patterns() {
  <defs>
    <pattern
      id="hazard"
      width="1.4"
      height="1.4"
      patternUnits="userSpaceOnUse"
      patternTransform="rotate(45)"
    >
      <rect class="hazard-ground" width="1.4" height="1.4"/>
      <rect class="hazard-stripe" width="0.55" height="1.4"/>
    </pattern>
    <pattern
      id="cut-off"
      width="0.9"
      height="0.9"
      patternUnits="userSpaceOnUse"
      patternTransform="rotate(-45)"
    >
      <rect class="cut-off-ground" width="0.9" height="0.9"/>
      <rect class="cut-off-stripe" width="0.16" height="0.9"/>
    </pattern>
  </defs>
}

pub view Rails(track: Track) {
  end = track.curve.length + run_on

  <path class="ballast" d={line(track.curve, -run_on, end, -track.offset)}/>
  <path class="sleepers" d={line(track.curve, -run_on, end, -track.offset)}/>
  for side in [-1, 1] {
    <path class="rail" d={line(track.curve, -run_on, end, F64(side) * half_gauge - track.offset)}/>
  }
}

pub view Platform(curve: Curve) {
  <path class="floor" d={band(curve, 0.0, curve.length, 0.0, platform_depth)}/>
  <path class="warning-strip" d={band(curve, 0.0, curve.length, 0.0, 0.35)}/>
}

pub view CutOffFloor(curve: Curve, site: Site) {
  for index, it in cut_off_floor(site.ways_out, site.length) key index {
    <path
      class="cut-off"
      d={band(curve, to_meters(it.from), to_meters(it.to), 0.35, platform_depth)}
    />
  }
}

pub view Ruler(curve: Curve) {
  for meters in 0..=curve.length.to_int_clamped(0, 400) by 10 {
    <g class="tick" transform={at_place(curve, F64(meters), across: platform_depth)}>
      <path d="M 0 0 v -0.6"/>
      <text y="-1.1">
        if meters == 0 { "0 m" } else { "{meters}" }
      </text>
    </g>
  }
}

// A barrier closes the floor from its face to the back wall, and a pillar is square.
pub view ObstacleShape(curve: Curve, obstacle: Obstacle) {
  (from, to, face) = (to_meters(obstacle.from), to_meters(obstacle.to), to_meters(obstacle.setback))
  back = if obstacle.kind == :pillar {
    min(face + to - from, platform_depth)
  } else {
    platform_depth
  }

  <path class="obstacle {obstacle.kind.name}" d={band(curve, from, to, face, back)}/>
}

pub view ExitShape(curve: Curve, way: WayOut) {
  (from, to) = (to_meters(way.exit.from), to_meters(way.exit.to))
  (face, back) = (platform_depth - exit_depth / 2.0, platform_depth + exit_depth / 2.0)

  <g class="exit" class.closed={way.floor is none}>
    <path d={band(curve, from, to, face, back)}/>
    <text y="1.4" transform={at_place(curve, (from + to) / 2.0, across: face)}>
      if way.floor is none { "{way.exit.name()} closed" } else { {way.exit.name()} }
    </text>
  </g>
}
