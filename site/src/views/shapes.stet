// Turns places on the platform into SVG's paths and transforms.
import ../rules/curve { Curve }
import ../rules/vector { Vector }

pub fn coordinates(point: Vector) -> Text { "{point.x.to_fixed(3)} {point.y.to_fixed(3)}" }

fn trace(curve: Curve, from: F64, to: F64, across: F64) -> Text {
  pieces = (to - from).abs().ceil().to_int_clamped(1, 400)
  List
    .filled_by(pieces + 1, i => {
      coordinates(curve.point(from + (to - from) * F64(i) / F64(pieces), across))
    })
    .join(" L ")
}

// A line that keeps its distance from the edge.
pub fn line(curve: Curve, from: F64, to: F64, across: F64) -> Text {
  "M {trace(curve, from, to, across)}"
}

// The floor between two such lines.
pub fn band(curve: Curve, from: F64, to: F64, near: F64, far: F64) -> Text {
  "M {trace(curve, from, to, near)} L {trace(curve, to, from, far)} Z"
}

// Moves the origin to a point, and turns the x axis to a heading.
pub fn placement(point: Vector, heading: Vector) -> Text {
  "translate({coordinates(point)}) rotate({heading.degrees().to_fixed(4)})"
}

// Puts the origin at a place, with x along the edge and y toward the track.
pub fn at_place(curve: Curve, along: F64, across: F64 = 0.0) -> Text {
  placement(curve.point(along, across), curve.station(along).heading)
}
