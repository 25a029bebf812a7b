// Fits an edge to a stroke that's drawn freehand.
import ./edge { Edge, Flaw, snapped_point }
import ./units { from_meters, to_meters }
import ./vector { Vector }

// The edge that follows a freehand stroke. If that's too shaky for a train, fewer points are used,
// which smooths it. It's never flattened to a straight line, since that isn't what was drawn.
pub fn sketched_edge(stroke: [Vector]) -> Edge {
  require not stroke.is_empty()

  path = stroke.sorted_by(point => from_meters(point.x))
  (west, east) = (path[0].x, path[path.size - 1].x)
  if east - west < to_meters(edge.least_span) { fail Flaw.too_short }

  var pieces = ((east - west) / 35.0).round().to_int_clamped(2, 7)
  loop {
    points = List.filled_by(pieces + 1, i => {
      snapped_point(point_on(path, west + (east - west) * F64(i) / F64(pieces)))
    })

    return Edge.through(points) catch flaw {
      if pieces == 2 { fail flaw }
      pieces -= 1
      continue
    }
  }
}

fn point_on(path: [Vector], x: F64) -> Vector {
  next = path.partition_point(point => point.x < x).clamp(1, path.size - 1)
  (before, after) = (path[next - 1], path[next])
  if after.x - before.x < 0.001 { return after }
  before + (after - before) * ((x - before.x) / (after.x - before.x))
}
