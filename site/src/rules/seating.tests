import random
import ./edge { Edge, Point }
import ./examples { circular_edge, mixed_train, plain_train, straight_edge, track_along }
import ./generated { any_plan, winding_edge }
import ./plan { lay_track }
import ./slow_geometry { Ground }
import ./train { Door }

fn read_all(track: Track, train: Train, direction: Direction, nose: F64) -> List<Reading> {
  seats = track.seat_train(train, direction, nose)
  train.platform_doors(direction).map(id => track.read_door(train, direction, seats[id.car], id))
}

test "on a straight, doors are measured back from the nose, and every gap is the same" {
  track = track_along(straight_edge(100))
  east = read_all(track, plain_train(2), :east, 60.0)
  expect east.map(it => it.from) == [57_300, 50_300, 44_300, 39_300, 32_300, 26_300]
  west = read_all(track, plain_train(2), :west, 60.0)
  expect west.map(it => it.from) == [61_300, 68_300, 74_300, 79_300, 86_300, 92_300]
  expect (east + west).all(
    it => it.to - it.from == 1400 and it.narrowest == 150 and it.widest == 150
  )
}

test "each doorway has the place and the width that its own car gives it" {
  track = track_along(straight_edge(100))
  expect read_all(track, mixed_train(), :east, 60.0).map(it => (Int(it.from), Int(it.to)))
    == [(53_600, 54_400), (49_600, 50_400), (42_800, 45_200), (34_800, 37_200), (26_800, 29_200)]
  expect read_all(track, mixed_train(), :west, 60.0).map(it => (Int(it.from), Int(it.to)))
    == [(61_600, 62_400), (65_600, 66_400), (82_800, 85_200), (90_800, 93_200)]
}

// The gap in millimeters by Pythagoras, for a point on the side of a plain car `east` of its
// middle.
fn gap_on_circle(radius: F64, east: F64) -> F64 {
  side = radius.sign()
  to_axis = ((radius.abs() + side * 1.55).powi(2) - 36.0).sqrt()
  side * ((to_axis - side * 1.4).hypot(east) - radius.abs()) * 1000.0
}

test "on a circle, the gaps are those that Pythagoras gives" {
  for radius in [140.0, 400.0, -140.0, -400.0] {
    readings = read_all(track_along(circular_edge(radius)), plain_train(4), :east, 91.0)
    for i, reading in readings {
      at = [7.0, 0.0, -6.0][i % 3]
      gaps = [at - 0.7, at, at + 0.7].map(east => gap_on_circle(radius, east))
      expect F64(reading.narrowest).is_near(gaps.min() else 0.0, 1.5)
      expect F64(reading.widest).is_near(gaps.max() else 0.0, 1.5)
    }
  }
}

test "the widest gap is found when it's between a doorway's middle and its side" {
  // The car's middle is 0.6 m from the door's, and the gap there is 2 mm wider than at either.
  car = Car { ..plain_train(1).cars[0], door_width: 2400, doors: [Door { at: 8400 }] }
  train = Train { width: 2800, cars: [car] }
  hollow = read_all(track_along(circular_edge(-80.0)), train, :east, 64.0)[0]
  bulging = read_all(track_along(circular_edge(80.0)), train, :east, 64.0)[0]
  expect F64(hollow.widest).is_near(gap_on_circle(-80.0, 0.0), 1.0)
  expect F64(bulging.narrowest).is_near(gap_on_circle(80.0, 0.0), 1.0)
}

test "a bulging platform is far from the end doors, and a hollow one from the middle door" {
  bulging = read_all(track_along(circular_edge(200.0)), plain_train(1), :east, 64.0)
  hollow = read_all(track_along(circular_edge(-200.0)), plain_train(1), :east, 64.0)
  expect bulging[0].widest is 207..=210 and bulging[1].widest is 61..=63
  expect hollow[0].widest is 140..=143 and hollow[1].widest is 240..=242
}

test "on any edge, bogies are on the track and cars meet" (
  heights: [i8; 5],
  nose: u8,
  direction: Direction,
) {
  points = List.filled_by(5, i => Point { x: i * 25_000, y: Int(heights[i]) * 20 })
  track = track_along(Edge.through(points) catch _ { return })
  var front = F64(nose) / 2.0
  for seat in track.seat_train(plain_train(5), direction, front) {
    for bogie in [-6.0, 6.0] {
      expect track.locate(seat, bogie).across.is_near(-1.55, 0.0002)
    }

    expect track.locate(seat, F64(direction.sign) * 9.0).along.is_near(front, 0.0002)
    front = track.locate(seat, F64(direction.sign) * -9.0).along
  }
}

test "a train that's reversed and sent the other way stands just where it did" {
  track = track_along(circular_edge(-120.0))
  train = plain_train(3)
  tail = track.locate(track.seat_train(train, :east, 80.0)[2], -9.0).along
  back = read_all(track, train.reversed(), :west, tail).reversed()
  for i, reading in read_all(track, train, :east, 80.0) {
    expect (reading.from - back[i].from).abs() <= 1 and (reading.widest - back[i].widest).abs() <= 1
  }
}

test "the closest approach is at a car's middle on a bulge, and at its corner in a hollow" {
  expect track_along(straight_edge(100)).closest_approach(plain_train(1)).gap == 150

  // The ends of these edges aren't quite circles, which is worth a few millimeters.
  bulging = track_along(circular_edge(300.0)).closest_approach(plain_train(1))
  expect F64(bulging.gap).is_near(gap_on_circle(300.0, 0.0), 3.0)
  hollow = track_along(circular_edge(-300.0)).closest_approach(plain_train(1))
  expect F64(hollow.gap).is_near(gap_on_circle(-300.0, 9.0), 3.0)
  expect track_along(circular_edge(90.0)).closest_approach(plain_train(1)).gap < 0
}

test "one long car strikes the edge, wherever it is in the train" {
  // A car's middle swings in by wheelbase² / (8 × 201.55 m). That's 40 mm for the short car and 201
  // mm for the long one, and there are 150 to spare.
  track = track_along(circular_edge(200.0))
  [short, long] = mixed_train().cars else panic("it has two cars")
  cars = List.filled_by(3, id => Car { ..short, id })
  expect F64(track.closest_approach(Train { width: 2800, cars }).gap).is_near(110.0, 3.0)

  for place in 0..=3 {
    approach =
      track.closest_approach(Train { width: 2800, cars: cars[..place] + [long] + cars[place..] })
    expect approach.is_strike() and F64(approach.gap).is_near(-51.0, 3.0)
  }
}

test "a car is tried even if it differs from the one ahead only in its bogies" {
  // With its bogies 16 m apart, its middle swings in by 159 mm. At 12 m it's 89 mm.
  var train = plain_train(2)
  train.cars[1].wheelbase = 16_000
  expect F64(track_along(circular_edge(200.0)).closest_approach(train).gap).is_near(-9.0, 3.0)
}

test "a car that just touches the edge strikes it" {
  track = track_along(straight_edge(100))
  expect track.closest_approach(Train { ..plain_train(1), width: 3100 }).is_strike()
  expect not track.closest_approach(Train { ..plain_train(1), width: 3098 }).is_strike()
}

test "a car that only catches the platform's very end strikes it" {
  surveyed = [
    (0, 24_110), (16_215, 16_576), (31_654, 6528), (44_561, -361), (69_213, -13_170),
    (84_843, -24_401),
  ]
  track = lay_track(Edge { points: surveyed.map(((x, y)) => Point { x, y }) }, 1689)
  car = Car { id: 0, length: 24_721, wheelbase: 18_985, door_width: 1400, doors: [] }
  approach = track.closest_approach(Train { width: 2080, cars: [car] })
  expect approach.is_strike() and approach.at == 0

  mirrored =
    lay_track(Edge { points: surveyed.reversed().map(((x, y)) => Point { x: -x, y }) }, 1689)
  at_east_end = mirrored.closest_approach(Train { width: 2080, cars: [car] })
  expect at_east_end == Approach { gap: approach.gap, at: from_meters(mirrored.curve.length) }
}

test "a long car that only grazes the tip of a short bulge strikes it" {
  // By the slow geometry, it overlaps the edge by 2.6 mm.
  surveyed = [(96, 172), (8836, -198), (17_318, 64), (25_677, -146), (34_001, 96)]
  track = lay_track(Edge { points: surveyed.map(((x, y)) => Point { x, y }) }, 1600)
  car = Car { id: 0, length: 23_934, wheelbase: 23_139, door_width: 1400, doors: [] }
  expect track.closest_approach(Train { width: 2748, cars: [car] }).is_strike()
}

test "on any plan, each doorway is where the slow geometry puts it" (
  seed: u32,
  direction: Direction,
) {
  var rng = random.new(seed)
  it = any_plan(edit rng)
  (track, ground) = (lay_track(it.edge, it.track_offset), Ground(it.edge, it.track_offset))
  expect track.curve.length.is_near(ground.along(ground.east), 0.002)

  (train, nose) = (it.train_types[0].train, rng.float() * track.curve.length)
  var readings = read_all(track, train, direction, nose).reversed(), front = ground.x_at(nose)
  for car in train.cars {
    if not (ground.west <= front <= ground.east) { break }
    body = ground.body(car, direction == :east, front)
    front = ground.foot(if direction == :east { body.west } else { body.east })

    for door in car.doors.filter(
      each => each.sides is :both or each.sides == direction.platform_side
    ) {
      reading = readings.pop() else panic("a door wasn't read")
      middle = if direction == :east { car.length - door.at } else { door.at }
      sill =
        body.side(F64(middle) - F64(car.door_width) / 2.0, car.door_width, train.width, pieces: 24)
      (west, east) = (ground.foot(sill[0]), ground.foot(sill[24]))
      if west < ground.west or east > ground.east {
        expect reading.from < 2 or reading.to > from_meters(track.curve.length) - 2
        continue
      }

      gaps = sill.map(point => ground.gap(point)).sorted()
      expect to_meters(reading.from).is_near(ground.along(west), 0.002)
      expect to_meters(reading.to).is_near(ground.along(east), 0.002)
      expect F64(reading.narrowest).is_near(gaps[0], 1.0)
        and F64(reading.widest).is_near(gaps[24], 1.0)
    }
  }

  // The rest of the train is past the end.
  expect readings.all(each => each.from < 2 or each.to > from_meters(track.curve.length) - 2)
}

// In millimeters, by the slow geometry.
fn least_gap(ground: Ground, train: Train) -> F64 {
  var least = ground.offset * 1000.0
  for car in train.cars {
    var bogie = ground.west - 25.0
    while bogie < ground.east + 8.0 {
      for point in ground.body_on_west_bogie(car, bogie)
          .side(0.0, car.length, train.width, pieces: 40) {
        if ground.west <= ground.foot(point) <= ground.east {
          least = min(least, ground.gap(point))
        }
      }

      bogie += 0.3
    }
  }

  least
}

test "on any plan, no car comes closer to the edge than its closest approach says" (seed: u32) {
  set_time_limit(120s)
  var rng = random.new(seed)
  it = any_plan(edit rng)
  train = it.train_types[0].train
  for edge in [it.edge, winding_edge(edit rng)] {
    approach = lay_track(edge, it.track_offset).closest_approach(train)
    least = least_gap(Ground(edge, it.track_offset), train)

    // The slow search can pass over the platform's very end, so it may find a little more room.
    expect least - 15.0 <= F64(approach.gap) <= least + 1.0
  }
}
