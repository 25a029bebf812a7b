// Which part of the ground the drawing shows.
import ./edge { Edge }
import ./vector { Vector }

// In meters. This is only for the drawing, since no rule depends on it.
pub const platform_depth = 7.0

pub data Frame { x: F64, y: F64, width: F64, height: F64 }

// The frame is always wide and low, and has room round the platform to drag its edge into.
pub fn Frame.around(edge: Edge) -> Frame {
  spline = edge.spline()
  (west, east) = (edge.west_end().x, edge.east_end().x)
  var top = edge.west_end().y, bottom = top
  for part in 0..=50 {
    y = spline.at(west + (east - west) * F64(part) / 50.0).y
    (top, bottom) = (min(top, y), max(bottom, y))
  }

  needed_height = bottom - top + platform_depth + 22.0
  width = max(max(east - west + 22.0, 130.0), needed_height * 3.0)
  height = max(needed_height, width / 5.0)
  Frame { x: (west + east - width) / 2.0, y: (top + bottom - height) / 2.0 - 1.0, width, height }
}

// The point that's drawn at these fractions of the way across and down.
pub fn Frame.point(self, across: F64, down: F64) -> Vector {
  Vector { x: @x + across * @width, y: @y + down * @height }
}
