// A smooth curve through some points, as a height `y` for each `x`.
import ./vector { Vector }

// This is a cubic spline whose first and last pieces are parabolas. So three points give an even
// bend, where a natural spline would straighten out at its ends. `bends` has the second derivative
// at each point.
pub type Spline { points: List<Vector>, bends: List<F64> }

pub data Sample { y: F64, slope: F64, bend: F64 }

pub fn Sample.radius(self) -> F64 {
  stretch = (1.0 + @slope * @slope).sqrt()
  stretch * stretch * stretch / @bend.abs()
}

// The points have to run from west to east.
pub fn Spline.new(points: [Vector]) -> Spline {
  require points.size >= 2

  Spline { points, bends: solve_bends(points) }
}

// The slopes have to match at each inner point, which gives an equation in three bends. Each
// equation outweighs its neighbors, so a sweep at least halves the error, and 60 leave none.
fn solve_bends(points: [Vector]) -> List<F64> {
  last = points.size - 1
  var bends = List.filled(points.size, 0.0)
  for _ in 0..60 {
    for i in 1..last {
      (before, after) = (points[i] - points[i - 1], points[i + 1] - points[i])
      turn = 6.0 * (after.y / after.x - before.y / before.x)
      pull = before.x * bends[i - 1] + after.x * bends[i + 1]
      bends[i] = (turn - pull) / (2.0 * (before.x + after.x))
    }

    bends[0] = bends[1]
    bends[last] = bends[last - 1]
  }

  bends
}

// Beyond the first or the last point, the curve goes on as its end piece does.
pub fn Spline.at(self, x: F64) -> Sample {
  piece = (@points.partition_point(point => point.x <= x) - 1).clamp(0, @points.size - 2)
  (start, end) = (@points[piece], @points[piece + 1])
  (width, run) = (end.x - start.x, x - start.x)
  bend = @bends[piece]
  growth = (@bends[piece + 1] - bend) / width
  slope = (end.y - start.y) / width - width * (bend / 2.0 + growth * width / 6.0)
  Sample {
    y: start.y + run * (slope + run * (bend / 2.0 + run * growth / 6.0)),
    slope: slope + run * (bend + run * growth / 2.0),
    bend: bend + run * growth,
  }
}

test "three points give the parabola through them" {
  spline = Spline([Vector { x: -10.0, y: 1.0 }, Vector {}, Vector { x: 30.0, y: 9.0 }])
  for x in [-20.0, -4.0, 0.0, 17.0, 50.0] {
    expect spline.at(x).y.is_near(x * x / 100.0, 1e-9)
    expect spline.at(x).slope.is_near(x / 50.0, 1e-9)
  }

  expect spline.at(0.0).radius().is_near(50.0, 1e-9)
}

test "it passes through every point without a corner" (first: i8, second: i8, more: List<i8>) {
  var points = List<Vector>()
  for i, y in [first, second] + more { points.push(Vector { x: F64(i * (i + 8)), y: F64(y) }) }
  spline = Spline(points)
  for point in points {
    expect spline.at(point.x).y.is_near(point.y, 1e-6)
    expect spline.at(point.x - 1e-7).slope.is_near(spline.at(point.x + 1e-7).slope, 1e-4)
  }
}
