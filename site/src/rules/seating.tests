import ./edge { Edge, Point }
import ./examples { circular_edge, mixed_train, plain_train, straight_edge, track_along }

fn read_all(track: Track, train: Train, direction: Direction, nose: F64) -> List<Reading> {
  seats = track.seat_train(train, direction, nose)
  train.platform_doors(direction).map(id => track.read_door(train, direction, seats[id.car], id))
}

test "on a straight, doors are measured back from the nose, and every gap is the same" {
  track = track_along(straight_edge(100))
  east = read_all(track, plain_train(2), :east, 60.0)
  expect east.map(it => it.from) == [57_300, 50_300, 44_300, 39_300, 32_300, 26_300]
  west = read_all(track, plain_train(2), :west, 60.0)
  expect west.map(it => it.from) == [61_300, 68_300, 74_300, 79_300, 86_300, 92_300]
  expect (east + west).all(
    it => it.to - it.from == 1400 and it.narrowest == 150 and it.widest == 150
  )
}

test "each doorway has the place and the width that its own car gives it" {
  track = track_along(straight_edge(100))
  expect read_all(track, mixed_train(), :east, 60.0).map(it => (Int(it.from), Int(it.to)))
    == [(53_600, 54_400), (49_600, 50_400), (42_800, 45_200), (34_800, 37_200), (26_800, 29_200)]
  expect read_all(track, mixed_train(), :west, 60.0).map(it => (Int(it.from), Int(it.to)))
    == [(61_600, 62_400), (65_600, 66_400), (82_800, 85_200), (90_800, 93_200)]
}

// The gap in millimeters by Pythagoras, for a point on the side of a plain car `east` of its
// middle.
fn gap_on_circle(radius: F64, east: F64) -> F64 {
  side = radius.sign()
  to_axis = ((radius.abs() + side * 1.55).powi(2) - 36.0).sqrt()
  side * ((to_axis - side * 1.4).hypot(east) - radius.abs()) * 1000.0
}

test "on a circle, the gaps are those that Pythagoras gives" {
  for radius in [140.0, 400.0, -140.0, -400.0] {
    readings = read_all(track_along(circular_edge(radius)), plain_train(4), :east, 91.0)
    for i, reading in readings {
      at = [7.0, 0.0, -6.0][i % 3]
      gaps = [at - 0.7, at, at + 0.7].map(east => gap_on_circle(radius, east))
      expect F64(reading.narrowest).is_near(gaps.min() else 0.0, 1.5)
      expect F64(reading.widest).is_near(gaps.max() else 0.0, 1.5)
    }
  }
}

test "a bulging platform is far from the end doors, and a hollow one from the middle door" {
  bulging = read_all(track_along(circular_edge(200.0)), plain_train(1), :east, 64.0)
  hollow = read_all(track_along(circular_edge(-200.0)), plain_train(1), :east, 64.0)
  expect bulging[0].widest is 207..=210 and bulging[1].widest is 61..=63
  expect hollow[0].widest is 140..=143 and hollow[1].widest is 240..=242
}

test "on any edge, bogies are on the track and cars meet" (
  heights: [i8; 5],
  nose: u8,
  direction: Direction,
) {
  points = List.filled_by(5, i => Point { x: i * 25_000, y: Int(heights[i]) * 20 })
  track = track_along(Edge.through(points) catch _ { return })
  var front = F64(nose) / 2.0
  for seat in track.seat_train(plain_train(5), direction, front) {
    for bogie in [-6.0, 6.0] {
      expect track.locate(seat, bogie).across.is_near(-1.55, 0.0002)
    }

    expect track.locate(seat, F64(direction.sign) * 9.0).along.is_near(front, 0.0002)
    front = track.locate(seat, F64(direction.sign) * -9.0).along
  }
}

test "a train that's reversed and sent the other way stands just where it did" {
  track = track_along(circular_edge(-120.0))
  train = plain_train(3)
  tail = track.locate(track.seat_train(train, :east, 80.0)[2], -9.0).along
  back = read_all(track, train.reversed(), :west, tail).reversed()
  for i, reading in read_all(track, train, :east, 80.0) {
    expect (reading.from - back[i].from).abs() <= 1 and (reading.widest - back[i].widest).abs() <= 1
  }
}

test "the pinch is at a car's middle on a bulge, and at its corner in a hollow" {
  expect track_along(straight_edge(100)).find_pinch(plain_train(1)).gap == 150

  // The ends of these edges aren't quite circles, which is worth a few millimeters.
  bulging = track_along(circular_edge(300.0)).find_pinch(plain_train(1))
  expect F64(bulging.gap).is_near(gap_on_circle(300.0, 0.0), 3.0)
  hollow = track_along(circular_edge(-300.0)).find_pinch(plain_train(1))
  expect F64(hollow.gap).is_near(gap_on_circle(-300.0, 9.0), 3.0)
  expect track_along(circular_edge(90.0)).find_pinch(plain_train(1)).gap < 0
}

test "one long car strikes the edge, wherever it is in the train" {
  // A car's middle swings in by wheelbase² / (8 × 201.55 m). That's 40 mm for the short car and 201
  // mm for the long one, and there are 150 to spare.
  track = track_along(circular_edge(200.0))
  [short, long] = mixed_train().cars else panic("it has two cars")
  cars = List.filled_by(3, id => Car { ..short, id })
  expect F64(track.find_pinch(Train { width: 2800, cars }).gap).is_near(110.0, 3.0)

  for place in 0..=3 {
    pinch = track.find_pinch(Train { width: 2800, cars: cars[..place] + [long] + cars[place..] })
    expect pinch.is_strike() and F64(pinch.gap).is_near(-51.0, 3.0)
  }
}

test "a car that just touches the edge strikes it" {
  track = track_along(straight_edge(100))
  expect track.find_pinch(Train { ..plain_train(1), width: 3100 }).is_strike()
  expect not track.find_pinch(Train { ..plain_train(1), width: 3098 }).is_strike()
}
