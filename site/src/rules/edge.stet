// The platform's edge as the planner draws it: a few points that a smooth curve passes through.
import json { Json }
import ./spline { Spline }
import ./units { Millimeters, snap, to_meters }
import ./vector { Vector }

pub const most_points = 12
pub const least_spacing = 8000
pub const least_span = 30_000
pub const most_span = 250_000

// In meters. Few subways have a tighter curve than this anywhere, let alone at a platform.
pub const least_radius = 60.0

pub data Point { x: Millimeters, y: Millimeters }

pub fn Point.vector(self) -> Vector { Vector { x: to_meters(@x), y: to_meters(@y) } }

pub fn snapped_point(at: Vector) -> Point { Point { x: snap(at.x), y: snap(at.y) } }

// No Edge has a flaw, whether it was drawn or read from a file. Seating the cars relies on that.
pub data Edge { points: List<Point> } where find_flaw(points) is none

pub Edge is Json

pub table Flaw | message: Str {
  too_few      | "An edge needs at least two points."
  too_many     | "An edge can have at most 12 points."
  crowded      | "Each point has to be at least 8 m east of the one before."
  too_short    | "The platform has to run at least 30 m from west to east."
  too_long     | "The platform can run at most 250 m from west to east."
  too_steep    | "The edge can't turn more than 45° from due east."
  too_tight    | "That bend is too tight for a train. The least radius is 60 m."
}

pub fn Edge.through(points: [Point]) -> Edge {
  if find_flaw(points) is some(flaw) { fail flaw }
  Edge { points }
}

fn find_flaw(points: [Point]) -> Flaw? {
  if points.size < 2 { return :too_few }
  if points.size > most_points { return :too_many }
  for i in 1..points.size {
    if points[i].x - points[i - 1].x < least_spacing { return :crowded }
  }

  span = points[points.size - 1].x - points[0].x
  if span < least_span { return :too_short }
  if span > most_span { return :too_long }

  samples = sample(points)
  if samples.any(it => it.radius() < least_radius) { return :too_tight }
  if samples.any(it => it.slope.abs() > 1.0) { return :too_steep }
  none
}

fn spline_through(points: [Point]) -> Spline { Spline(points.map(point => point.vector())) }

// The curve at each point, which is where its bend peaks, and at every half meter between them.
fn sample(points: [Point]) -> List<spline.Sample> {
  curve = spline_through(points)
  var samples = points.map(point => curve.at(to_meters(point.x)))
  for x in points[0].x..points[points.size - 1].x by 500 { samples.push(curve.at(to_meters(x))) }
  samples
}

pub fn Edge.spline(self) -> Spline { spline_through(@points) }

pub fn Edge.west_end(self) -> Vector { @points[0].vector() }

pub fn Edge.east_end(self) -> Vector { @points[@points.size - 1].vector() }

// In meters. It's none if the edge is as good as straight.
pub fn Edge.tightest_radius(self) -> Int? {
  radius = try sample(@points).map(it => it.radius()).min()
  radius.round().to_int(0, 20_000)
}
