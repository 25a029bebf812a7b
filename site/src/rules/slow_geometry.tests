// A second way to seat the cars and measure the gaps, to check the first against. It works straight
// from the spline, by bisection, and has to stay free of curve.stet and seating.stet.
//
// A place on the edge is given by its x. Lengths are in meters, unless they say otherwise.
import ./edge { Edge }
import ./spline { Spline }
import ./train { Car }
import ./vector { Vector }

pub data Ground { spline: Spline, west: F64, east: F64, offset: F64 }

pub fn Ground.new(edge: Edge, offset_mm: Int) -> Ground {
  Ground {
    spline: edge.spline(),
    west: F64(edge.points[0].x) / 1000.0,
    east: F64(edge.points[edge.points.size - 1].x) / 1000.0,
    offset: F64(offset_mm) / 1000.0,
  }
}

// Where a rising function passes through zero.
fn solve(from: F64, to: F64, rising: fn(F64) -> F64) -> F64 {
  var low = from, high = to
  while high - low > 1e-6 {
    middle = (low + high) / 2.0
    if rising(middle) < 0.0 { low = middle } else { high = middle }
  }

  low
}

fn Ground.edge_at(self, x: F64) -> Vector { Vector { x, y: @spline.at(x).y } }

// y runs south, which is where the track is.
fn Ground.track_at(self, x: F64) -> Vector {
  slope = @spline.at(x).slope
  @edge_at(x) + Vector { x: -slope, y: 1.0 } * (@offset / slope.hypot(1.0))
}

// The length of the edge from its west end.
pub fn Ground.along(self, x: F64) -> F64 {
  piece = (x - @west) / 400.0
  var length = 0.0
  for i in 0..400 {
    length += @spline.at(@west + (F64(i) + 0.5) * piece).slope.hypot(1.0) * piece
  }

  length
}

pub fn Ground.x_at(self, along: F64) -> F64 {
  solve(@west - 20.0, @east + 20.0, x => @along(x) - along)
}

// The place on the edge that's nearest to a point.
pub fn Ground.foot(self, point: Vector) -> F64 {
  solve(point.x - 5.0, point.x + 5.0, x => {
    sample = @spline.at(x)
    x - point.x + (sample.y - point.y) * sample.slope
  })
}

// In millimeters. It's negative for a point that's over the platform.
pub fn Ground.gap(self, point: Vector) -> F64 {
  distance = (point - @edge_at(@foot(point))).length() * 1000.0
  if point.y > @spline.at(point.x).y { distance } else { -distance }
}

// The two ends of a car's axis.
pub data Body { west: Vector, east: Vector }

// Evenly spaced points along a stretch of the side that faces the platform. The stretch begins
// `start_mm` from the car's west end.
pub fn Body.side(self, start_mm: F64, length_mm: Int, width_mm: Int, pieces: Int) -> List<Vector> {
  axis = (@east - @west) / (@east - @west).length()
  corner = @west + Vector { x: axis.y, y: -axis.x } * (F64(width_mm) / 2000.0)
  List.filled_by(
    pieces + 1,
    i => corner + axis * ((start_mm + F64(length_mm * i) / F64(pieces)) / 1000.0),
  )
}

pub fn Ground.body_on_west_bogie(self, car: Car, x: F64) -> Body {
  (wheelbase, bogie) = (F64(car.wheelbase) / 1000.0, @track_at(x))
  other = @track_at(solve(x, x + 30.0, it => (@track_at(it) - bogie).length() - wheelbase))
  overhang = (other - bogie) * (F64(car.length - car.wheelbase) / 2000.0 / wheelbase)
  Body { west: bogie - overhang, east: other + overhang }
}

// The car with its front end level with the place x.
pub fn Ground.body(self, car: Car, is_eastbound: Bool, x: F64) -> Body {
  bogie = solve(x - 30.0, x + 10.0, it => {
    body = @body_on_west_bogie(car, it)
    @foot(if is_eastbound { body.east } else { body.west }) - x
  })

  @body_on_west_bogie(car, bogie)
}
