// Seats rigid cars on the curved track, and measures from their sides to the platform's edge.
import ./curve { Curve, Place }
import ./train { Car, CarWidth, Direction, DoorId, Train }
import ./units { Millimeters, from_meters, to_meters }
import ./vector { Vector }

// The track's center line runs `offset` meters from the edge, all the way along.
pub data Track { curve: Curve, offset: F64 }

pub fn Track.point(self, along: F64) -> Vector { @curve.point(along, across: -@offset) }

// Where a car stands. `eastward` is its axis, and `along` is roughly how far along its middle is.
pub data Seat { center: Vector, eastward: Vector, along: F64 }

// A point on the car, so many meters east of its middle and toward the platform.
pub fn Seat.point(self, east: F64, out: F64 = 0.0) -> Vector {
  @center + @eastward * east + @eastward.turned_left() * out
}

fn Track.locate(self, seat: Seat, east: F64, out: F64 = 0.0) -> Place {
  @curve.locate(seat.point(east, out), seat.along + east)
}

// Stands a car with both bogies on the track, and its front end level with `front`. Each round
// corrects the bogies by what the last one missed, and leaves about a twentieth of the error.
pub fn Track.seat_car(self, car: Car, direction: Direction, front: F64) -> Seat {
  (wheelbase, reach) = (to_meters(car.wheelbase), F64(direction.sign) * to_meters(car.length) / 2.0)
  var middle = front - reach, spread = wheelbase, rounds = 0
  loop {
    (west, east) = (@point(middle - spread / 2.0), @point(middle + spread / 2.0))
    seat = Seat { center: (west + east) / 2.0, eastward: (east - west).unit(), along: middle }
    stretch = (east - west).length() - wheelbase
    overshoot = @locate(seat, reach).along - front
    rounds += 1
    if stretch.abs() + overshoot.abs() < 0.0002 or rounds == 20 { return seat }
    spread -= stretch
    middle -= overshoot
  }
}

// Each car begins where the one ahead of it ends.
pub fn Track.seat_train(self, train: Train, direction: Direction, nose: F64) -> List<Seat> {
  claim never panics
  claim terminates
  claim result.size == train.cars.size
  claim every i, seat in result {
    front = if i == 0 { nose } else { @back_of(train.cars[i - 1], direction, result[i - 1]) }
    identical(seat, @seat_car(train.cars[i], direction, front))
  }

  var seats = List<Seat>(), front = nose
  for car in train.cars {
    seat = @seat_car(car, direction, front)
    front = @back_of(car, direction, seat)
    seats.push(seat)
  }

  seats
}

// Which doors are out of use makes no difference to where any car stands.
pub proof fn like_trains_are_seated_alike(
  track: Track,
  train: Train,
  other: Train,
  direction: Direction,
  nose: F64,
  car: Int,
) {
  require train.is_built_like(other) and 0 <= car < train.cars.size
  claim identical(
    track.seat_train(train, direction, nose)[car],
    track.seat_train(other, direction, nose)[car],
  )

  if car > 0 {
    like_trains_are_seated_alike(track, train, other, direction, nose, car - 1)
  }
}

fn Track.back_of(self, car: Car, direction: Direction, seat: Seat) -> F64 {
  @locate(seat, -F64(direction.sign) * to_meters(car.length) / 2.0).along
}

// How many meters east of its car's middle a door is.
pub fn door_offset(car: Car, door: train.Door, direction: Direction) -> F64 {
  F64(direction.sign) * (to_meters(car.length) / 2.0 - to_meters(door.at))
}

// The stretch of edge that a doorway faces, and the least and the greatest gap along its sill. A
// door that's out of use is measured like any other.
pub data Reading {
  from: Millimeters,
  to: Millimeters,
  narrowest: Millimeters,
  widest: Millimeters,
  is_out_of_use: Bool = false,
}

pub fn Track.read_door(
  self,
  train: Train,
  direction: Direction,
  seat: Seat,
  id: DoorId,
) -> Reading {
  require id.car < train.cars.size and id.door < train.cars[id.car].doors.size
  claim never panics
  claim terminates
  claim result.is_out_of_use == train.is_out_of_use(id, direction)

  car = train.cars[id.car]
  at = door_offset(car, car.doors[id.door], direction)
  (half_door, side) = (to_meters(car.door_width) / 2.0, to_meters(train.width) / 2.0)
  west = @locate(seat, at - half_door, out: side)
  middle = @locate(seat, at, out: side)
  east = @locate(seat, at + half_door, out: side)
  inside = turning_point(west.across, middle.across, east.across)
  Reading {
    from: from_meters(west.along),
    to: from_meters(east.along),
    narrowest: from_meters(-max(inside, max(west.across, east.across))),
    widest: from_meters(-min(inside, min(west.across, east.across))),
    is_out_of_use: train.is_out_of_use(id, direction),
  }
}

// On a bend, the gap may peak or dip partway along a sill. This is its value there, by the parabola
// through the sill's ends and its middle. If there's no such place, it's the value at the middle.
fn turning_point(west: F64, middle: F64, east: F64) -> F64 {
  (slope, bend) = ((east - west) / 2.0, (west + east) / 2.0 - middle)
  if slope.abs() < 2.0 * bend.abs() { middle - slope * slope / (4.0 * bend) } else { middle }
}

// No figure of another car goes into a door's reading, wherever in whichever train its car is.
pub proof fn a_door_is_read_by_its_own_car(
  track: Track,
  direction: Direction,
  seat: Seat,
  train: Train,
  id: DoorId,
  other_train: Train,
  other_id: DoorId,
) {
  require train.has_door(id) and other_train.has_door(other_id)
  require train.width == other_train.width
  require train.cars[id.car] == other_train.cars[other_id.car] and id.door == other_id.door

  claim track.read_door(train, direction, seat, id)
    == track.read_door(other_train, direction, seat, other_id)
}

// The closest that a train's side comes to the edge, and where.
pub data Approach { gap: Millimeters, at: Millimeters }

pub fn Approach.is_strike(self) -> Bool { @gap <= 0 }

// Every car has to get past the whole platform, wherever the train is going to stop.
pub fn Track.closest_approach(self, train: Train) -> Approach {
  claim never panics
  claim every car in train.cars { result.gap <= @run_past(bare(car), train.width).gap }
  claim any car in train.cars { result == @run_past(bare(car), train.width) }

  var closest = @run_past(bare(train.cars[0]), train.width)
  for at in 1..train.cars.size {
    (ahead, body) = (train.cars[..at], bare(train.cars[at]))
    if ahead.any(it => bare(it) == body) { continue }
    approach = @run_past(body, train.width)
    if approach.gap < closest.gap { closest = approach }
  }

  closest
}

// Only a car's length and its bogies decide how close it comes, so like cars are tried once.
fn bare(car: Car) -> Car {
  claim (result.length, result.wheelbase) == (car.length, car.wheelbase)

  Car { ..car, id: 0, doors: [] }
}

// Whether a train can run through the platform without striking it.
pub spec fn Track.clears(self, train: Train) -> Bool { @closest_approach(train).gap > 0 }

// Which doors are out of use makes no difference to whether a train strikes.
pub proof fn like_trains_come_as_close(track: Track, train: Train, other: Train) {
  require train.is_built_like(other)
  claim track.closest_approach(train).gap == track.closest_approach(other).gap

  prove every i, car in train.cars { bare(car) == bare(other.cars[i]) }
}

// Watches a car's side, as it's moved past the platform a quarter of a meter at a time.
fn Track.run_past(self, car: Car, width: CarWidth) -> Approach {
  claim never panics

  (length, side) = (to_meters(car.length), to_meters(width) / 2.0)
  var approach = Approach { gap: from_meters(@offset), at: 0 }
  for quarters in 0..=((@curve.length + length) * 4.0).to_int_clamped(0, 4000) {
    for place in @trace_side(@seat_car(car, :east, F64(quarters) / 4.0), length, side) {
      if 0.0 <= place.along <= @curve.length { approach.narrow_to(place) }
    }
  }

  // The gap may still be closing where the platform ends, so the side is also tried right there.
  for end in [0.0, @curve.length] {
    for i in -32..=32 {
      approach.narrow_to(@bring_level(car, length * F64(i) / 64.0, side, end))
    }
  }

  approach
}

// The places of 17 points down a car's side, and of the tip of any bulge between them. That's found
// by the parabola through the nearest three.
fn Track.trace_side(self, seat: Seat, length: F64, out: F64) -> List<Place> {
  spacing = length / 16.0
  var places = List.filled_by(17, i => @locate(seat, F64(i - 8) * spacing, out))
  for i in 1..16 {
    (rise, fall) =
      (places[i].across - places[i - 1].across, places[i].across - places[i + 1].across)
    if rise > 0.0 and fall >= 0.0 {
      tip = F64(i - 8) + (rise - fall) / (rise + fall) / 2.0
      places.push(@locate(seat, tip * spacing, out))
    }
  }

  places
}

fn Approach.narrow_to(edit self, place: Place) {
  gap = from_meters(-place.across)
  if gap < @gap { self = Approach { gap, at: from_meters(place.along) } }
}

// The place of a point on a car, when the car stands so that the point is level with `along`.
fn Track.bring_level(self, car: Car, east: F64, out: F64, along: F64) -> Place {
  front = along + to_meters(car.length) / 2.0 - east
  miss = @locate(@seat_car(car, :east, front), east, out).along - along
  Place { along, across: @locate(@seat_car(car, :east, front - miss), east, out).across }
}
