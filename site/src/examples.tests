// Shapes that several files' tests use, whose answers can be worked out by hand.
import ./edge { Edge, Point }
import ./units { from_meters }

pub fn straight_edge(meters: Int) -> Edge {
  Edge { points: [Point { x: 0, y: 0 }, Point { x: meters * 1000, y: 0 }] }
}

// 110 m of a circle, whose middle runs due east. With a positive radius the center is to the north,
// so the platform is on the inside of the bend, and bulges toward the train.
pub fn circular_edge(radius: F64) -> Edge {
  points = List.filled_by(12, i => {
    angle = (F64(i) * 10.0 - 55.0) / radius
    Point { x: from_meters(radius * angle.sin()), y: from_meters(radius * (angle.cos() - 1.0)) }
  })

  Edge { points }
}
