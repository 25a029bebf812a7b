// The edge as a ruler. It converts between the plan's x and y, and places that are measured along
// the edge and across it. All lengths here are in meters.
import ./edge { Edge }
import ./spline { Spline }
import ./vector { Vector }

// A straight line between stations this close strays under 0.15 mm from the tightest curve.
const spacing = 0.25

// Past each end of the platform the track keeps bending for a car's length, and then runs straight.
const run_out_stations = 104

// `along` is measured from the west end. `across` is positive on the platform, which is to the
// north, and negative over the track.
pub data Place { along: F64, across: F64 = 0.0 }

// A point on the edge, and the way that the edge runs there.
pub data Station { point: Vector, heading: Vector }

// An edge runs at most 250 m east, at no more than 45°, so it's never over 354 m long.
pub type Curve { pub readonly length: F64, stations: List<Station> } where 0.0 <= length <= 400.0
  claim @stations.size >= 2

pub fn Curve.new(edge: Edge) -> Curve {
  spline = edge.spline()
  var stations = [station_at(spline, edge.west_end().x)] + List<Station>()
  walk(spline, edit stations, -spacing, run_out_stations)
  stations.reverse()

  east_end = edge.east_end()
  while stations[stations.size - 1].point.x < east_end.x { walk(spline, edit stations, spacing, 1) }
  overshoot = (stations[stations.size - 1].point - east_end).length()
  length = F64(stations.size - 1 - run_out_stations) * spacing - overshoot
  walk(spline, edit stations, spacing, run_out_stations)
  Curve { length, stations }
}

fn station_at(spline: Spline, x: F64) -> Station {
  sample = spline.at(x)
  Station { point: Vector { x, y: sample.y }, heading: Vector { x: 1.0, y: sample.slope }.unit() }
}

// Adds stations that are each `step` further along the curve than the last.
fn walk(spline: Spline, edit stations: List<Station>, step: F64, count: Size) {
  claim stations.size == old stations.size + count

  for _ in 0..count {
    last = stations[stations.size - 1]
    halfway = station_at(spline, last.point.x + last.heading.x * step / 2.0)
    stations.push(station_at(spline, last.point.x + halfway.heading.x * step))
  }
}

pub fn Curve.station(self, along: F64) -> Station {
  position = along / spacing + F64(run_out_stations)
  index = position.floor().to_int_clamped(0, @stations.size - 2)
  (before, after) = (@stations[index], @stations[index + 1])
  share = position - F64(index)
  Station {
    point: before.point + (after.point - before.point) * share,
    heading: before.heading + (after.heading - before.heading) * share.clamp(0.0, 1.0),
  }
}

pub fn Curve.point(self, along: F64, across: F64 = 0.0) -> Vector {
  station = @station(along)
  station.point + station.heading.turned_left() * across
}

// The place of a point, given a guess at how far along it is. Each round shrinks the guess's error
// by the ratio of the point's distance from the edge to the radius, so a car's side needs few.
pub fn Curve.locate(self, point: Vector, guess: F64) -> Place {
  var place = Place { along: guess }
  for _ in 0..50 {
    station = @station(place.along)
    offset = point - station.point
    error = offset.reach(station.heading)
    place = Place {
      along: place.along + error,
      across: offset.reach(station.heading.turned_left()),
    }

    if error.abs() < 0.01 { break }
  }

  place
}
